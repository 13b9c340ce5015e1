// The one way in to the player. Commands come in lists, which happen whole or not at all.
import bytes { Bytes }
import ./changes { ChangeLog, Topic }
import ./player { Command, Playback, Player, SavedPlayer }
import ./queue { Person }
import ./refusal { Refusal }

pub type Jukebox { pub readonly player: Player, pub readonly log: ChangeLog }
  // Whatever changes is given a version newer than any that a caller has seen, and whatever doesn't
  // keeps the version that it had.
  claim every method {
    @log.follows(old @log) and every topic: Topic {
      if differs(topic, old @player, @player) {
        @log.changed_at(topic) > (old @log).version
      } else {
        @log.changed_at(topic) == (old @log).changed_at(topic)
      }
    }
  }

spec fn differs(topic: Topic, before: Player, after: Player) -> Bool {
  match topic {
    :queue => before.queue.entries != after.queue.entries
    :player => before.playback != after.playback
    :shuffle =>
      before.is_shuffled != after.is_shuffled or before.queue.picked_ids != after.queue.picked_ids
  }
}

// `index` is the place in its list of the command that was refused, from 0.
pub data Refused { index: Size, reason: Refusal }

pub fn new(seed: u64, first_version: Size) -> Jukebox {
  Jukebox { player: player.new(seed), log: changes.new_log(first_version) }
}

// All that's kept through a restart. A start changes every topic, so one version is enough.
pub data Snapshot { player: SavedPlayer, version: Size }

pub Snapshot is Bytes { is_saved = true }

pub fn Jukebox.snapshot(self, now: MonotonicTime) -> Snapshot {
  claim result.describes(self, now)

  Snapshot { player: @player.to_saved(now), version: @log.version }
}

pub fn restore(snapshot: Snapshot, seed: u64, now: MonotonicTime) -> Jukebox {
  proved require snapshot.player.is_consistent()

  restored = player.restore(snapshot.player, seed, now)
  Jukebox { player: restored, log: changes.new_log(snapshot.version) }
}

// What the next run starts from. Its version is above all of this run's, whatever the date.
pub fn Snapshot.for_next_run(self, min_version: Size) -> Snapshot {
  Snapshot { ..self, version: max(@version + 1, min_version) }
}

// Runs the commands in order, and returns the ids of the entries that they added.
pub fn Jukebox.run(edit self, commands: [Command], caller: Person?, now: MonotonicTime) -> List<Int>
    fails Refused {
  // A list does just what its commands would do one by one, and only fails if one of them would.
  claim match one_by_one(old @player, commands, caller, now) {
    :done(player, ids) => succeeds and identical(@player, player) and result == ids
    :refused(at, why) => fails Refused { index, reason } and index == at and reason == why
    :broken => false
  }

  // A list that fails changes nothing.
  claim if fails { identical(self, old self) }

  // No list of edits restarts or interrupts the current track.
  claim if commands.all(command => command is :change_queue(_)) {
    @player.playback == (old @player).playback
  }

  // Only a skip cuts a track short.
  claim if commands.all(command => command is not :skip(_))
      and (old @player).playback is not :stopped {
    @player.playback.current() == (old @player).playback.current()
  }

  // Nobody can make shuffle forget what has played, or whose turn it is, without starting a track.
  claim if commands.all(command => command is not (:skip(_) | :play)) {
    identical(@player.history, (old @player).history)
  }

  var draft = @player, added = List<Int>()
  for index, command in commands {
    invariant one_by_one(old @player, commands[..index], caller, now) is :done(player, ids)
      and identical(draft, player)
      and added == ids

    added_id = draft.apply(command, caller, now) catch reason { fail Refused { index, reason } }
    if added_id is some(id) { added.push(id) }
  }

  @replace_player(draft)
  added
}

pub fn Jukebox.catch_up(edit self, now: MonotonicTime) {
  claim @player.has_played_on(old @player, now)

  var draft = @player
  draft.catch_up(now)
  @replace_player(draft)
}

// Gives a new version to each topic in which the draft differs.
fn Jukebox.replace_player(edit self, take draft: Player) {
  var topics = List<Topic>()
  if draft.queue.entries != @player.queue.entries { topics.push(:queue) }
  if draft.playback != @player.playback { topics.push(:player) }
  have_picks_changed = draft.queue.picked_ids != @player.queue.picked_ids
  if draft.is_shuffled != @player.is_shuffled or have_picks_changed { topics.push(:shuffle) }
  @log.record(topics)
  @player = draft
}

pub spec fn Snapshot.describes(self, jukebox: Jukebox, now: MonotonicTime) -> Bool {
  @player.describes(jukebox.player, now) and @version == jukebox.log.version
}

// This is only here to be proved. A jukebox is saved, and the next run starts from that, whatever
// its date and its clock say.
pub fn after_restart(
  before: Jukebox,
  saved_at: MonotonicTime,
  min_version: Size,
  seed: u64,
  now: MonotonicTime,
) -> Jukebox {
  // Shuffle has forgotten nothing, and play goes on from the same place in the same queue. That
  // has the same next id, so none that anybody holds is given out again.
  claim identical(result.player.queue, before.player.queue)
  claim identical(result.player.history, before.player.history)
  claim result.player.is_shuffled == before.player.is_shuffled

  // No time has passed for the current track.
  claim result.player.playback == match before.player.playback {
    :playing(entry, since) => Playback.playing(entry, now - (saved_at - since))
    else => before.player.playback
  }

  // Every topic is news to every caller.
  claim every topic: Topic { result.log.changed_at(topic) > before.log.version }

  restore(before.snapshot(saved_at).for_next_run(min_version), seed, now)
}

spec type Outcome =
  | done(player: Player, added: List<Int>)
  | refused(index: Int, reason: Refusal)
  | broken  // A command didn't do what `Player.is_after` says that it should.

// What comes of giving the player each command by itself, up to the first that has to be refused.
spec fn one_by_one(
  first: Player,
  commands: [Command],
  caller: Person?,
  now: MonotonicTime,
) -> Outcome {
  command = commands.last() else return :done(first, [])
  earlier = one_by_one(first, commands[..commands.size - 1], caller, now)
  :done(player, added) = earlier else return earlier
  if player.refusal(command, caller) is some(reason) { return :refused(commands.size - 1, reason) }

  (next, added_id) = applied(player, command, caller, now) else return :broken
  if not next.is_after(player, command, caller, now, added_id) { return :broken }
  :done(next, if added_id is some(id) { added + [id] } else { added })
}

// `Player.apply`, in a form that a claim can call.
fn applied(
  player: Player,
  command: Command,
  caller: Person?,
  now: MonotonicTime,
) -> (Player, Int?)? {
  var next = player
  added_id = next.apply(command, caller, now) catch _ { return none }
  (next, added_id)
}
