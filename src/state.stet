// The jukebox that all connections share, and the real clock that drives it.
import shared_state { SharedState }
import tasks
import ./changes { ChangeLog }
import ./jukebox { Jukebox }
import ./player { Command }
import ./queue { Person }

// The queue is a plain List, which each change copies, because edits go by position. At its limit
// that takes microseconds.
pub shared port Shared = SharedState<Jukebox>

// Every change wakes this.
pub const changed: tasks.Notify = tasks.Notify.new()

// Versions start from the time in microseconds. A change takes longer than one, so that's above
// every version of an earlier run.
pub fn new() -> SharedState<Jukebox> {
  first_version = Size.of(Clock.now().micros()) else panic("the date is out of range")
  shared_state.new(jukebox.new(Random.bytes(8).load_le64(0), first_version))
}

pub fn run(commands: [Command], caller: Person?) -> List<Int> {
  // The jukebox is given the whole list as it was sent, once the player has caught up.
  claim before Jukebox.run(_, list, person, time) {
    list == commands
      and person == caller
      and last catch_up returned caught_up_to
      and time == caught_up_to
  }

  claim if succeeds { last Jukebox.run returned ids and ids == result }

  now = catch_up()
  shared_state.change(Shared, (shared, tx) => {
    tx.wake_all(changed)
    shared.run(commands, caller, now)
  })
}

// Calls `view` with the jukebox as it is now, and the time.
pub fn look<R: Owned>(view: pure fn(Jukebox, MonotonicTime) -> R) -> R {
  now = catch_up()
  shared_state.read(Shared, shared => view(shared, now))
}

// This changes nothing, so the test of a wait may call it.
pub fn change_log() -> ChangeLog { shared_state.read(Shared, shared => shared.log) }

// Starts each track on time, for the callers who are waiting to hear of it. Runs until it's
// canceled.
pub fn run_clock() {
  while not tasks.is_canceled() {
    now = catch_up()
    end = track_end()
    time_left = end.map(time => time - now) else forever
    _ = changed.wait_until(time_left, () => track_end() != end)
  }
}

fn track_end() -> MonotonicTime? {
  shared_state.read(Shared, shared => shared.player.playback.ends_at())
}

// Brings the player up to the present, and returns that time. The server has one core and nothing
// here waits, so no other task runs before the caller has used it.
fn catch_up() -> MonotonicTime {
  now = Clock.monotonic()
  if shared_state.read(Shared, shared => shared.player.has_track_ended(now)) {
    shared_state.change(Shared, (shared, tx) => {
      tx.wake_all(changed)
      shared.catch_up(now)
    })
  }

  now
}
