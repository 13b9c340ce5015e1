// The player: a queue and a playback clock. Its rules are given the time, and use no port.
import random
import ./catalog
import ./queue { Edit, Entry, Person, Queue }
import ./refusal { Refusal }
import ./shuffle { History }
import ./spacing

// Playback holds its own copy of the entry, so a track plays on even if it leaves the queue.
pub type Playback =
  | stopped
  | playing(entry: Entry, since: MonotonicTime)
  | paused(entry: Entry, elapsed: Duration)

pub type Command =
  | change_queue(Edit)
  | play
  | pause
  | skip(only_id: Int?)  // With an id, two people who skip the same track don't skip two.
  | set_shuffle(is_on: Bool)

pub type Player {
  pub readonly queue: Queue = queue.new(),
  pub readonly playback: Playback = :stopped,
  pub readonly is_shuffled: Bool = false,
  pub readonly history: History = shuffle.new_history(),
  rng: random.Rng,
}

pub fn new(seed: u64) -> Player { Player { rng: random.new(seed) } }

pub fn Playback.current(self) -> Entry? {
  match self {
    :stopped => none
    :playing(entry, _) | :paused(entry, _) => entry
  }
}

// When the current track will end, unless the clock isn't running.
pub fn Playback.ends_at(self) -> MonotonicTime? {
  :playing(entry, since) = self else return none
  since + catalog.track(entry.track).length
}

// Returns the id of the entry that was added, if any. Call `catch_up` first.
pub fn Player.apply(edit self, command: Command, caller: Person?, now: MonotonicTime) -> Int? {
  // Editing the queue leaves the current track, and its clock, exactly as they were.
  claim if command is :change_queue(_) { @playback == old @playback }

  // Nothing but a skip takes the current track off.
  claim if command is not :skip(_) and (old @playback) is not :stopped {
    @playback.current() == (old @playback).current()
  }

  // Neither an edit nor switching shuffle off and on makes the player forget what has played.
  claim if command is :change_queue(_) | :set_shuffle(_) | :pause {
    identical(@history, old @history)
  }

  // Nothing but an edit changes the entries.
  claim if command is not :change_queue(_) { @queue.entries == (old @queue).entries }

  match command {
    :change_queue(change) => return @queue.apply(change, caller)
    :play => @play(now)
    :pause => if @playback is :playing(entry, since) { @playback = :paused(entry, now - since) }
    :skip(only_id) => @skip(only_id, now)
    :set_shuffle(is_on) => @is_shuffled = is_on
  }

  none
}

// Plays on through every track that has ended. Each starts as the last one ends, and not when
// that's noticed, so the clock doesn't drift.
pub fn Player.catch_up(edit self, now: MonotonicTime) {
  // A track that still has time to run is left alone.
  claim if not (old self).has_track_ended(now) { identical(self, old self) }
  claim not @has_track_ended(now)

  while @playback.ends_at() is some(end) and end <= now { @start_next(end) }
}

pub fn Player.has_track_ended(self, now: MonotonicTime) -> Bool {
  @playback.ends_at() is some(end) and end <= now
}

fn Player.play(edit self, now: MonotonicTime) {
  match @playback {
    :stopped if @queue.entries.is_empty() => fail Refusal.queue_empty
    :stopped => @start_next(now)
    :paused(entry, elapsed) => @playback = :playing(entry, now - elapsed)
    :playing(_, _) => {}
  }
}

fn Player.skip(edit self, only_id: Int?, now: MonotonicTime) {
  current = @playback.current() else fail Refusal.not_playing
  if only_id is some(id) and id != current.id { fail Refusal.not_playing }
  @start_next(now)
}

// Every track that plays is chosen here. A paused player stays paused.
fn Player.start_next(edit self, now: MonotonicTime) {
  spec queued = (old @queue).entries
  claim (@playback is :stopped) == queued.is_empty()
  claim @queue.entries == queued
  claim if @playback.current() is some(entry) { @history.is_after(old @history, queued, entry) }
  claim if old @is_shuffled and @playback.current() is some(entry) {
    (old @history).is_fair(queued, entry)
  }

  if @queue.entries.is_empty() {
    @playback = :stopped
    return
  }

  position = if @is_shuffled { @next_shuffled() } else { @queue.next_in_order() }
  entry = @queue.start(position)
  @history.record(@queue.entries, entry)
  @playback = if @playback is :paused(_, _) { :paused(entry, 0s) } else { :playing(entry, now) }
}

fn Player.next_shuffled(edit self) -> Size {
  var choices = @history.choices(@queue.entries)
  @rng.shuffle(edit choices)
  choice = spacing.best_choice(@history, @queue.entries, choices)
  @queue.entries.find(choice) else panic("shuffle only chooses what's queued")
}
