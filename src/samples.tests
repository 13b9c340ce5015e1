// Queues and players for the tests of the player, shuffle, spacing and picks.
//
// A song here is an owner and a track. Tracks 1 to 5 are by one artist, 6 to 10 by the next, and so
// on. Entries are numbered from 1, in the order of their songs.
import ./player { Command, Player }
import ./queue { Entry }

pub fn anns(track_ids: [Int]) -> List<(Str, Int)> { track_ids.map(track => ("ann", track)) }

pub fn entries_of(songs: [(Str, Int)]) -> List<Entry> {
  List.filled_by(songs.size, i => Entry { id: i + 1, owner: songs[i].0, track: songs[i].1 })
}

pub fn at(elapsed: Duration) -> MonotonicTime { MonotonicTime.distant_past() + elapsed }

// ann sends this command, this long after the test began.
pub fn run(edit sample: Player, command: Command, elapsed: Duration = 0s) {
  sample.catch_up(at(elapsed))
  _ = sample.apply(command, "ann", at(elapsed))
}

pub fn add_songs(edit sample: Player, songs: [(Str, Int)]) {
  for (owner, track) in songs {
    _ = sample.apply(:change_queue(:add(track, none)), owner, at(0s))
  }
}

// Plays or skips until this many entries have started, and returns those.
pub fn start_tracks(edit sample: Player, count: Int) -> List<Entry> {
  List.filled_by(count, _ => {
    run(edit sample, if sample.playback is :stopped { :play } else { :skip(none) })
    sample.playback.current() else panic("the player stopped")
  })
}

pub fn ids(entries: [Entry]) -> List<Int> { entries.map(entry => entry.id) }

pub fn tracks(entries: [Entry]) -> List<Int> { entries.map(entry => entry.track) }

// The first `played_count` of these have started in order, and then shuffle has been switched on.
pub fn shuffled_after(songs: [(Str, Int)], played_count: Int, seed: u64) -> Player {
  var sample = player.new(seed)
  add_songs(edit sample, songs)
  _ = start_tracks(edit sample, played_count)
  run(edit sample, :set_shuffle(true))
  sample
}
