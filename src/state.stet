// The jukebox that all connections share, and the real clock that drives it. A change is made on a
// draft, which is saved before it's shared, so no caller can learn of one that a crash would lose.
import net { Signal }
import semaphore { Semaphore }
import shared_state { SharedState }
import tasks
import ./changes { ChangeLog }
import ./data_folder { DataFolder, Unusable }
import ./jukebox { Jukebox }
import ./play_clock { PlayClock }
import ./player { Command }
import ./queue { Person }
import ./storage { Storage }

// The jukebox as callers may see it. A change replaces it whole, so nobody sees half of one.
pub shared port Shared = SharedState<Frozen<Jukebox>>

// Other tasks run during a save, so this is held from `catch_up` until its time has been used.
pub shared port Lock = Semaphore

pub fn new_lock() -> Semaphore { Semaphore.new(1) }

// Every change wakes this.
pub const changed: tasks.Notify = tasks.Notify.new()

// Versions start from the time in microseconds. A change takes longer than one, so that's above
// every version of an earlier run, unless the date has been set back. Only a folder can tell that.
pub fn new(folder: read DataFolder? = none) -> SharedState<Frozen<Jukebox>> {
  first_version = Size.of(Clock.now().micros()) else panic("the date is out of range")
  seed = Random.bytes(8).load_le64(0)
  first = match folder {
    some(opened) => resume(opened, seed, first_version)
    none => jukebox.new(seed, first_version)
  }

  shared_state.new(Frozen.of(first))
}

// A greeting gives out the run's first version, so that has to be saved like any change.
fn resume(folder: DataFolder, seed: u64, min_version: Size) -> Jukebox {
  // What couldn't be loaded is never overwritten.
  claim before DataFolder.save(_, next) {
    last DataFolder.load returned found
      and if found is some(saved) {
        identical(next.player, saved.player) and next.version > saved.version
      }
  }

  claim before jukebox.restore(restored, _, _) {
    last DataFolder.save(_, saved) returned _ and identical(saved, restored)
  }

  loaded = folder.load() else jukebox.new(seed, 0).snapshot(Clock.monotonic())
  snapshot = loaded.for_next_run(min_version)
  if not snapshot.player.is_consistent() { fail Unusable.damaged }
  folder.save(snapshot)
  jukebox.restore(snapshot, seed, Clock.monotonic())  // The clock doesn't run during that save.
}

pub fn run(commands: [Command], caller: Person?) -> List<Int> {
  // The jukebox is given the whole list as it was sent, once the player has caught up.
  claim before Jukebox.run(_, list, person, time) {
    list == commands
      and person == caller
      and last catch_up returned caught_up_to
      and time == caught_up_to
  }

  claim if succeeds { last Jukebox.run returned ids and ids == result }

  // A list that's refused isn't saved or shared, and any other is.
  claim before save_and_share(_, _) { Jukebox.run never failed }
  claim after Jukebox.run(_, _, _, _) returned _ { save_and_share called }

  semaphore.with_permit(Lock, () => {
    now = catch_up()
    var draft = copy current().value
    added = draft.run(commands, caller, now)
    save_and_share(draft, now)
    added
  })
}

// Calls `view` with the jukebox as it is now, and the time.
pub fn look<R: Owned>(view: pure fn(Jukebox, MonotonicTime) -> R) -> R {
  semaphore.with_permit(Lock, () => {
    now = catch_up()
    view(current().value, now)
  })
}

// This changes nothing, so the test of a wait may call it.
pub fn change_log() -> ChangeLog { shared_state.read(Shared, shared => shared.log) }

// With a data folder, the clock stops as soon as a shutdown begins. That can spend seconds on its
// last callers, and no song may be used up meanwhile.
pub fn run_clock() {
  if not Storage.is_on() { return keep_up() }

  tasks.cancel_when(keep_up, () => {
    _ = Signal.wait_for_term()
    PlayClock.stop(Clock.monotonic())
  })

  tasks.uncanceled(forever, tick)
}

// Starts each track on time, and saves its place, even if no caller asks. Runs until it's canceled.
fn keep_up() {
  while not tasks.is_canceled() {
    tick()
    due = next_due()
    time_left = due.map(time => time - Clock.monotonic()) else forever
    _ = changed.wait_until(time_left, () => next_due() != due)
  }
}

fn tick() {
  _ = semaphore.with_permit(Lock, () => catch_up()) catch tasks.CancelReason(_) { return }
}

// When `catch_up` will next have something to do, unless nothing is playing.
fn next_due() -> MonotonicTime? {
  end = try current().player.playback.ends_at()
  if Storage.is_on() { min(end, PlayClock.next_save()) } else { end }
}

fn current() -> Frozen<Jukebox> { shared_state.read(Shared, shared => shared) }

// Brings the player up to the present, and returns that time. The caller has to hold the Lock.
fn catch_up() -> MonotonicTime {
  now = PlayClock.time_at(Clock.monotonic())
  if next_due() is some(due) and due <= now {
    var draft = copy current().value
    draft.catch_up(now)
    save_and_share(draft, now)
  }

  now
}

fn save_and_share(take draft: Jukebox, now: MonotonicTime) {
  // With a folder, nothing is shared until all of it has been saved, in one piece.
  claim storage.save_or_exit.calls.size <= 1
  claim before share(next) {
    Storage.is_on returned false
      or (last storage.save_or_exit(saved) returned _ and saved.describes(next.value, now))
  }

  if Storage.is_on() {
    storage.save_or_exit(draft.snapshot(now))
    PlayClock.note_save(now)
  }

  share(Frozen.of(draft))
}

fn share(next: Frozen<Jukebox>) {
  shared_state.change(Shared, (shared, tx) => {
    tx.wake_all(changed)
    shared = next
  })
}
