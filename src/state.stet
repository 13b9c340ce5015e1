// The jukebox that all connections share, and the real clock that drives it.
import shared_state { SharedState }
import ./jukebox { Jukebox }
import ./player { Command, Player }
import ./queue { Person }

pub shared port Shared = SharedState<Jukebox>

pub fn new() -> SharedState<Jukebox> { shared_state.new(jukebox.new()) }

pub fn run(commands: [Command], caller: Person?) -> List<Int> {
  now = catch_up()
  shared_state.change(Shared, (shared, _) => shared.run(commands, caller, now))
}

// Calls `view` with the player as it is now, and the time.
pub fn look<R: Owned>(view: pure fn(Player, MonotonicTime) -> R) -> R {
  now = catch_up()
  shared_state.read(Shared, shared => view(shared.player, now))
}

// Brings the player up to the present, and returns that time. The server has one core and nothing
// here waits, so no other task runs before the caller has used it.
fn catch_up() -> MonotonicTime {
  now = Clock.monotonic()
  if shared_state.read(Shared, shared => shared.player.has_track_ended(now)) {
    shared_state.change(Shared, (shared, _) => shared.catch_up(now))
  }

  now
}
