// The player: a queue and a playback clock. Its rules are given the time, and use no port.
import random
import ./catalog
import ./queue { Edit, Entry, Person, Queue }
import ./refusal { Refusal }
import ./shuffle { History }

// Playback holds its own copy of the entry, so a track plays on even if it leaves the queue.
pub type Playback =
  | stopped
  | playing(entry: Entry, since: MonotonicTime)
  | paused(entry: Entry, elapsed: Duration)

pub type Command =
  | change_queue(Edit)
  | play
  | pause
  | skip(only_id: Int?)  // With an id, two people who skip the same track don't skip two.
  | set_shuffle(is_on: Bool)

pub type Player {
  pub readonly queue: Queue = queue.new(),
  pub readonly playback: Playback = :stopped,
  pub readonly is_shuffled: Bool = false,
  pub readonly history: History = shuffle.new_history(),
  rng: random.Rng,
}
  claim if @playback.current() is some(entry) { @queue.started_id == entry.id }

  // Whatever is added hasn't played yet.
  claim every entry: Entry {
    if entry.id >= @queue.next_id { not @history.has_played(entry) }
  }

pub fn new(seed: u64) -> Player { Player { rng: random.new(seed) } }

// What's kept of a player through a restart. It has no clock readings, so no time passes for it.
pub data SavedPlayer { queue: Queue, playback: SavedPlayback, is_shuffled: Bool, history: History }

pub type SavedPlayback =
  | stopped
  | playing(entry: Entry, elapsed: Duration)
  | paused(entry: Entry, elapsed: Duration)

pub fn Player.to_saved(self, now: MonotonicTime) -> SavedPlayer {
  claim result.describes(self, now) and result.is_consistent()

  playback: SavedPlayback = match @playback {
    :stopped => :stopped
    :playing(entry, since) => :playing(entry, now - since)
    :paused(entry, elapsed) => :paused(entry, elapsed)
  }

  SavedPlayer { queue: @queue, playback, is_shuffled: @is_shuffled, history: @history }
}

// Whether the parts agree with each other, as they do in whatever a player has saved.
pub fn SavedPlayer.is_consistent(self) -> Bool {
  @history.has_played_only_ids_below(@queue.next_id) and match @playback {
    :stopped => true
    :playing(entry, _) | :paused(entry, _) => @queue.started_id == entry.id
  }
}

pub fn restore(saved: SavedPlayer, seed: u64, now: MonotonicTime) -> Player {
  proved require saved.is_consistent()

  playback: Playback = match saved.playback {
    :stopped => :stopped
    :playing(entry, elapsed) => :playing(entry, now - elapsed)
    :paused(entry, elapsed) => :paused(entry, elapsed)
  }

  Player {
    queue: saved.queue,
    playback,
    is_shuffled: saved.is_shuffled,
    history: saved.history,
    rng: random.new(seed),
  }
}

pub fn Playback.current(self) -> Entry? {
  match self {
    :stopped => none
    :playing(entry, _) | :paused(entry, _) => entry
  }
}

// When the current track will end, unless the clock isn't running.
pub fn Playback.ends_at(self) -> MonotonicTime? {
  :playing(entry, since) = self else return none
  since + catalog.track(entry.track).length
}

// Returns the id of the entry that was added, if any. Call `catch_up` first.
pub fn Player.apply(edit self, command: Command, caller: Person?, now: MonotonicTime) -> Int? {
  claim if (old self).refusal(command, caller) is some(reason) {
    fails actual and actual == reason and identical(self, old self)
  } else {
    succeeds and @is_after(old self, command, caller, now, result)
  }

  // Editing the queue leaves the current track, and its clock, exactly as they were.
  claim if command is :change_queue(_) { @playback == old @playback }

  // Nothing but a skip takes the current track off.
  claim if command is not :skip(_) and (old @playback) is not :stopped {
    @playback.current() == (old @playback).current()
  }

  // Neither an edit nor switching shuffle off and on makes the player forget what has played.
  claim if command is :change_queue(_) | :set_shuffle(_) | :pause {
    identical(@history, old @history)
  }

  // When play begins from stopped, every queued song but the one that starts is still to come in
  // the round, whatever played before.
  claim if command is :play and (old @playback) is :stopped and succeeds {
    @playback.current() is some(first) and every entry in @queue.entries {
      @history.heard.has(entry.track) == (entry.track == first.track)
    }
  }

  // Nothing but an edit changes the entries.
  claim if command is not :change_queue(_) { @queue.entries == (old @queue).entries }

  match command {
    :change_queue(change) => return @queue.apply(change, caller)
    :play => @play(now)
    :pause => if @playback is :playing(entry, since) { @playback = :paused(entry, now - since) }
    :skip(only_id) => @skip(only_id, now)
    :set_shuffle(is_on) => @is_shuffled = is_on
  }

  none
}

// Plays on through every track that has ended. Each starts as the last one ends, and not when
// that's noticed, so the clock doesn't drift.
pub fn Player.catch_up(edit self, now: MonotonicTime) {
  // A track that still has time to run is left alone.
  claim if not (old self).has_track_ended(now) { identical(self, old self) }
  claim not @has_track_ended(now)
  claim @has_played_on(old self, now)

  spec var played = Playthrough { states: [self] }
  while @playback.ends_at() is some(end) and end <= now {
    invariant played.leads(old self, self, now)

    @start_next(end)
    spec played = Playthrough { states: played.states + [self] }
  }
}

pub fn Player.has_track_ended(self, now: MonotonicTime) -> Bool {
  claim result == (@playback is :playing(entry, since) and end_of(entry, since) <= now)

  @playback.ends_at() is some(end) and end <= now
}

fn Player.play(edit self, now: MonotonicTime) {
  match @playback {
    :stopped if @queue.entries.is_empty() => fail Refusal.queue_empty
    :stopped => {
      @history = @history.with_new_round()
      @start_next(now)
    }
    :paused(entry, elapsed) => @playback = :playing(entry, now - elapsed)
    :playing(_, _) => {}
  }
}

fn Player.skip(edit self, only_id: Int?, now: MonotonicTime) {
  current = @playback.current() else fail Refusal.not_playing
  if only_id is some(id) and id != current.id { fail Refusal.not_playing }
  @start_next(now)
}

// Every track starts here. A paused player stays paused.
fn Player.start_next(edit self, now: MonotonicTime) {
  claim @has_moved_on(old self, now)

  // No pick outlasts the start of its song, whoever's copy that is.
  claim if @playback.current() is some(entry) {
    every other in @queue.entries {
      if @queue.picked_ids.has(other.id) { other.track != entry.track }
    }
  }

  // A pick has no say in whose turn it is. It only takes the place of a song of its owner's.
  claim if @is_shuffled and @playback.current() is some(entry) {
    shuffle.usual_choice.calls.size == 1
      and last shuffle.usual_choice returned usual
      and entry.owner == usual.owner
      and (entry == usual or (old @queue).picked_ids.has(entry.id))
  }

  if @queue.entries.is_empty() {
    @playback = :stopped
    return
  }

  position = if @is_shuffled {
    chosen = shuffle.next_entry(@history, @queue, edit @rng)
    @queue.entries.find(chosen) else panic("shuffle only chooses what's queued")
  } else {
    @queue.next_in_order()
  }

  entry = @queue.start(position)
  @history.record(@queue.entries, entry)
  @playback = if @playback is :paused(_, _) { :paused(entry, 0s) } else { :playing(entry, now) }
}

// Whether this is all that has to be kept of the player, as it is at this time.
pub spec fn SavedPlayer.describes(self, player: Player, now: MonotonicTime) -> Bool {
  identical(@queue, player.queue)
    and identical(@history, player.history)
    and @is_shuffled == player.is_shuffled
    and match player.playback {
      :stopped => @playback == :stopped
      :playing(entry, since) => @playback == :playing(entry, now - since)
      :paused(entry, elapsed) => @playback == :paused(entry, elapsed)
    }
}

// Why this command has to be refused, or none if it has to be carried out.
pub spec fn Player.refusal(self, command: Command, caller: Person?) -> Refusal? {
  match (command, @playback) {
    (:change_queue(change), _) => @queue.refusal(change, caller)
    (:play, :stopped) if @queue.entries.is_empty() => :queue_empty
    (:skip(_), :stopped) => :not_playing
    (:skip(some(id)), :playing(entry, _) | :paused(entry, _)) if entry.id != id => :not_playing
    else => none
  }
}

// Whether this is what `before` should become by this command, which returned `added_id`.
pub spec fn Player.is_after(
  self,
  before: Player,
  command: Command,
  caller: Person?,
  now: MonotonicTime,
  added_id: Int?,
) -> Bool {
  (added_id is none or command is :change_queue(_)) and match (command, before.playback) {
    (:change_queue(change), _) => @queue.is_after(before.queue, change, caller, added_id)
      and identical(self, Player { ..before, queue: @queue })
    (:skip(_), _) => @has_moved_on(before, now)
    (:play, :stopped) =>
      @has_moved_on(Player { ..before, history: before.history.with_new_round() }, now)
    (:play, :paused(entry, elapsed)) =>
      identical(self, Player { ..before, playback: :playing(entry, now - elapsed) })
    (:pause, :playing(entry, since)) =>
      identical(self, Player { ..before, playback: :paused(entry, now - since) })
    (:play, :playing(_, _)) | (:pause, _) => identical(self, before)
    (:set_shuffle(is_on), _) => identical(self, Player { ..before, is_shuffled: is_on })
  }
}

// Whether `before` has gone on to just one more track, from its start, or stopped for want of one.
spec fn Player.has_moved_on(self, before: Player, now: MonotonicTime) -> Bool {
  queued = before.queue.entries
  if queued.is_empty() {
    return identical(self, Player { ..before, playback: :stopped })
  }

  entry = match (before.playback, @playback) {
    (:paused(_, _), :paused(entry, elapsed)) if elapsed == 0s => entry
    (:stopped | :playing(_, _), :playing(entry, since)) if since == now => entry
    else => return false
  }

  @queue.is_after_start(before.queue, entry)
    and @history.is_after(before.history, queued, entry)
    and @is_shuffled == before.is_shuffled
    and if before.is_shuffled {
      before.history.is_fair(queued, entry) and before.honors_pick(entry)
    } else {
      before.is_next_in_order(entry)
    }
}

// Whether this entry is its owner's pick, if they have one that shuffle's rules allow.
spec fn Player.honors_pick(self, next: Entry) -> Bool {
  every pick in @queue.entries {
    if @queue.picked_ids.has(pick.id)
        and pick.owner == next.owner
        and @history.is_fair(@queue.entries, pick) {
      next == pick
    }
  }
}

// Whether this entry follows the current one in the queue, if the current one is still there.
spec fn Player.is_next_in_order(self, next: Entry) -> Bool {
  queued = @queue.entries
  every i, entry in queued {
    if @playback.current()?.id == entry.id { next == queued[(i + 1) % queued.size] }
  }
}

// Whether `before` has become this by playing on until `now`, however many tracks that took.
pub spec fn Player.has_played_on(self, before: Player, now: MonotonicTime) -> Bool {
  not @has_track_ended(now) and any played: Playthrough { played.leads(before, self, now) }
}

// The states that a player went through while it was left alone.
spec data Playthrough { states: List<Player> }

// Whether it leads from `first` to `last`, and each step is a track that ran for its whole length
// and gave way to the next.
spec fn Playthrough.leads(self, first: Player, last: Player, now: MonotonicTime) -> Bool {
  not @states.is_empty()
    and identical(@states[0], first)
    and identical(@states[@states.size - 1], last)
    and every i in 1..@states.size {
      @states[i - 1].playback is :playing(entry, since)
        and end_of(entry, since) <= now
        and @states[i].has_moved_on(@states[i - 1], end_of(entry, since))
    }
}

spec fn end_of(entry: Entry, since: MonotonicTime) -> MonotonicTime {
  since + catalog.track(entry.track).length
}
