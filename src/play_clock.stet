// The time that the player goes by, and when a playing track's place next has to be saved.

// A crash may lose 5 seconds of a track. The rest of that is for a long list, and for the saves.
const save_interval = 2s

pub shared port PlayClock = Times { time_at, stop, note_save, next_save }

pub type Times { saved_at: MonotonicTime, stopped_at: MonotonicTime? = none }

pub fn new() -> Times { Times { saved_at: Clock.monotonic() } }

fn Times.time_at(self, real_time: MonotonicTime) -> MonotonicTime { @stopped_at else real_time }

fn Times.stop(edit self, now: MonotonicTime) { @stopped_at = now }

fn Times.note_save(edit self, now: MonotonicTime) { @saved_at = now }

fn Times.next_save(self) -> MonotonicTime {
  if @stopped_at is some(end) and @saved_at < end { end } else { @saved_at + save_interval }
}
