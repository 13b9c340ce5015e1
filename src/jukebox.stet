// The one way in to the player. Commands come in lists, which happen whole or not at all.
import ./changes { ChangeLog, Topic }
import ./player { Command, Player }
import ./queue { Person }
import ./refusal { Refusal }

pub type Jukebox { pub readonly player: Player, pub readonly log: ChangeLog = changes.new_log() }
  // Whatever changes is given a version newer than any that a caller has seen, and whatever doesn't
  // keeps the version that it had.
  claim every method {
    @log.version >= (old @log).version and every topic: Topic {
      if differs(topic, old @player, @player) {
        @log.changed_at(topic) > (old @log).version
      } else {
        @log.changed_at(topic) == (old @log).changed_at(topic)
      }
    }
  }

spec fn differs(topic: Topic, before: Player, after: Player) -> Bool {
  match topic {
    :queue => before.queue.entries != after.queue.entries
    :player => before.playback != after.playback
    :shuffle => before.is_shuffled != after.is_shuffled
  }
}

// `index` is the place in its list of the command that was refused, from 0.
pub data Refused { index: Size, reason: Refusal }

pub fn new(seed: u64) -> Jukebox { Jukebox { player: player.new(seed) } }

// Runs the commands in order, and returns the ids of the entries that they added.
pub fn Jukebox.run(edit self, commands: [Command], caller: Person?, now: MonotonicTime) -> List<Int>
    fails Refused {
  // A list that fails changes nothing.
  claim if fails { identical(self, old self) }

  // No list of edits restarts or interrupts the current track.
  claim if commands.all(command => command is :change_queue(_)) {
    @player.playback == (old @player).playback
  }

  var draft = @player, added = List<Int>()
  for index, command in commands {
    added_id = draft.apply(command, caller, now) catch reason { fail Refused { index, reason } }
    if added_id is some(id) { added.push(id) }
  }

  @commit(draft)
  added
}

pub fn Jukebox.catch_up(edit self, now: MonotonicTime) {
  claim @player.has_played_on(old @player, now)

  var draft = @player
  draft.catch_up(now)
  @commit(draft)
}

fn Jukebox.commit(edit self, take draft: Player) {
  var topics = List<Topic>()
  if draft.queue.entries != @player.queue.entries { topics.push(:queue) }
  if draft.playback != @player.playback { topics.push(:player) }
  if draft.is_shuffled != @player.is_shuffled { topics.push(:shuffle) }
  @log.record(topics)
  @player = draft
}
