fn at(elapsed: Duration) -> MonotonicTime { MonotonicTime.distant_past() + elapsed }

fn Player.run(edit self, command: Command, elapsed: Duration = 0s) {
  @catch_up(at(elapsed))
  _ = @apply(command, "ann", at(elapsed))
}

fn Player.current_id(self) -> Int? { @playback.current()?.id }

fn Player.current_track(self) -> Int { @playback.current()?.track else panic("the player stopped") }

// Entries 1 to 4 last 2, 5, 8 and 20 seconds, and the first has just started.
fn playing_jingles() -> Player {
  var player = new(1)
  for track in 56..=59 { player.run(:change_queue(:add(track, none))) }
  player.run(:play)
  player
}

test "tracks follow one another without a gap, and the queue goes round again" {
  (elapsed, id, end) = each((1.999s, 1, 2s), (2s, 2, 7s), (16s, 4, 35s), (3503s, 2, 3507s))
  var player = playing_jingles()
  player.catch_up(at(elapsed))
  expect player.current_id() == id
  expect player.playback.ends_at() == at(end)
}

test "a pause holds the clock, and a skip doesn't end the pause" {
  var player = playing_jingles()
  player.run(:pause, 500ms)
  player.run(:pause, 50s)
  player.run(:play, 100s)
  player.run(:play, 101s)
  expect player.playback.ends_at() == at(101.5s)

  player.run(:pause, 101s)
  player.run(:skip(none), 200s)
  expect player.playback is :paused(Entry { id: 2, .. }, elapsed) and elapsed == 0s
}

test "an edit leaves the current track alone, and decides what follows it" {
  cases: List<(Edit, Int?)> = [
    (:add(1, 0), 3),
    (:add(1, 2), 5),
    (:remove(1), 3),
    (:remove(2), 3),
    (:remove(3), 4),
    (:move(2, 0), 1),
    (:move(2, 3), 1),
    (:move(1, 1), 1),
    (:move(3, 1), 4),
    (:move(4, 2), 4),
    (:clear, none),
  ]
  (change, next_id) = cases[each(0..cases.size)]

  var player = playing_jingles()
  player.run(:change_queue(change), 3s)
  expect player.current_id() == 2 and player.playback.ends_at() == at(7s)
  player.catch_up(at(7s))
  expect player.current_id() == next_id
}

test "a skip that names an entry only skips that one" {
  var player = playing_jingles()
  player.run(:skip(1))
  expect player.run(:skip(1)) fails Refusal.not_playing
  expect player.current_id() == 2
}

test "an empty player can't play or skip" {
  var player = new(1)
  expect player.run(:play) fails Refusal.queue_empty
  expect player.run(:skip(none)) fails Refusal.not_playing
}

test "shuffle finishes the round that was begun in order, even if a song is added again" (
  seed: u64,
) {
  var player = new(seed)
  for track in [1, 6, 11, 16] { player.run(:change_queue(:add(track, none))) }
  commands: List<Command> = [
    :play,
    :skip(none),
    :set_shuffle(true),
    :change_queue(:remove(1)),
    :change_queue(:add(1, none)),
  ]
  for command in commands { player.run(command) }

  var ids = List<Int>()
  for _ in 0..2 {
    player.run(:skip(none))
    ids.push(player.current_id() else panic("the player stopped"))
  }

  expect ids.sorted() == [3, 4]
}

// The tracks of the first round, for one person who adds these.
fn shuffled_round(tracks: [Int], seed: u64) -> List<Int> {
  var player = new(seed), played = List<Int>()
  for track in tracks { player.run(:change_queue(:add(track, none))) }
  player.run(:set_shuffle(true))
  for i in 0..tracks.size {
    player.run(if i == 0 { :play } else { :skip(none) })
    played.push(player.current_track())
  }

  played
}

test "the player looks ahead, and saves other artists to come between one artist's tracks" (
  seed: u64,
) {
  played = shuffled_round([1, 2, 3, 6, 11], seed)
  expect [played[0], played[2], played[4]].sorted() == [1, 2, 3]
}

test "shuffle can play tracks in any order" {
  expect Set.of(List.filled_by(100, seed => shuffled_round([1, 6, 11], u64(seed)))).size == 6
}

test "a song that's added in a later round plays before any is repeated" (seed: u64) {
  var player = new(seed)
  for track in [1, 6, 11, 16] { player.run(:change_queue(:add(track, none))) }
  player.run(:set_shuffle(true))
  player.run(:play)
  for _ in 0..4 { player.run(:skip(none)) }

  player.run(:change_queue(:add(21, none)))
  player.run(:skip(none))
  expect player.current_track() == 21
}

test "a new queue plays through before any repeat, though the last queue had its songs" (
  seed: u64,
) {
  var player = new(seed), played = List<Int>()
  for track in [1, 6] { player.run(:change_queue(:add(track, none))) }
  player.run(:play)
  player.run(:skip(none))
  player.run(:change_queue(:clear))

  for track in [1, 6, 11] { player.run(:change_queue(:add(track, none))) }
  player.run(:set_shuffle(true))
  for _ in 0..3 {
    player.run(:skip(none))
    played.push(player.current_track())
  }

  expect played.sorted() == [1, 6, 11]
}
