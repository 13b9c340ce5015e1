// The one way in to the player. Commands come in lists, which happen whole or not at all.
import ./player { Command, Player }
import ./queue { Person }
import ./refusal { Refusal }

pub type Jukebox { pub readonly player: Player = player.new() }

// `index` is the place in its list of the command that was refused, from 0.
pub data Refused { index: Size, reason: Refusal }

pub fn new() -> Jukebox { Jukebox {} }

// Runs the commands in order, and returns the ids of the entries that they added.
pub fn Jukebox.run(edit self, commands: [Command], caller: Person?, now: MonotonicTime) -> List<Int>
    fails Refused {
  // A list that fails changes nothing.
  claim if fails { identical(self, old self) }

  // No list of edits restarts or interrupts the current track.
  claim if commands.all(command => command is :change_queue(_)) {
    @player.playback == (old @player).playback
  }

  var draft = @player, added = List<Int>()
  for index, command in commands {
    added_id = draft.apply(command, caller, now) catch reason { fail Refused { index, reason } }
    if added_id is some(id) { added.push(id) }
  }

  @player = draft
  added
}

pub fn Jukebox.catch_up(edit self, now: MonotonicTime) { @player.catch_up(now) }
