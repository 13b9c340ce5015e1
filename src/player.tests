fn at(elapsed: Duration) -> MonotonicTime { MonotonicTime.distant_past() + elapsed }

fn Player.run(edit self, command: Command, elapsed: Duration = 0s) {
  @catch_up(at(elapsed))
  _ = @apply(command, "ann", at(elapsed))
}

fn Player.current_id(self) -> Int? { @playback.current()?.id }

fn Player.current_track(self) -> Int { @playback.current()?.track else panic("the player stopped") }

// Entries 1 to 4 last 2, 5, 8 and 20 seconds, and the first has just started.
fn playing_jingles() -> Player {
  var player = new(1)
  for track in 56..=59 { player.run(:change_queue(:add(track, none))) }
  player.run(:play)
  player
}

test "tracks follow one another without a gap, and the queue goes round again" {
  (elapsed, id, end) = each((1.999s, 1, 2s), (2s, 2, 7s), (16s, 4, 35s), (3503s, 2, 3507s))
  var player = playing_jingles()
  player.catch_up(at(elapsed))
  expect player.current_id() == id
  expect player.playback.ends_at() == at(end)
}

test "a pause holds the clock, and a skip doesn't end the pause" {
  var player = playing_jingles()
  player.run(:pause, 500ms)
  player.run(:pause, 50s)
  player.run(:play, 100s)
  player.run(:play, 101s)
  expect player.playback.ends_at() == at(101.5s)

  player.run(:pause, 101s)
  player.run(:skip(none), 200s)
  expect player.playback is :paused(Entry { id: 2, .. }, elapsed) and elapsed == 0s
}

test "an edit leaves the current track alone, and decides what follows it" {
  cases: List<(Edit, Int?)> = [
    (:add(1, 0), 3),
    (:add(1, 2), 5),
    (:remove(1), 3),
    (:remove(2), 3),
    (:remove(3), 4),
    (:move(2, 0), 1),
    (:move(2, 3), 1),
    (:move(1, 1), 1),
    (:move(3, 1), 4),
    (:move(4, 2), 4),
    (:clear, none),
  ]
  (change, next_id) = cases[each(0..cases.size)]

  var player = playing_jingles()
  player.run(:change_queue(change), 3s)
  expect player.current_id() == 2 and player.playback.ends_at() == at(7s)
  player.catch_up(at(7s))
  expect player.current_id() == next_id
}

test "a skip that names an entry only skips that one" {
  var player = playing_jingles()
  player.run(:skip(1))
  expect player.run(:skip(1)) fails Refusal.not_playing
  expect player.current_id() == 2
}

test "an empty player can't play or skip" {
  var player = new(1)
  expect player.run(:play) fails Refusal.queue_empty
  expect player.run(:skip(none)) fails Refusal.not_playing
}

test "shuffle finishes the round that was begun in order, even if a song is added again" (
  seed: u64,
) {
  var player = new(seed)
  for track in [1, 6, 11, 16] { player.run(:change_queue(:add(track, none))) }
  commands: List<Command> = [
    :play,
    :skip(none),
    :set_shuffle(true),
    :change_queue(:remove(1)),
    :change_queue(:add(1, none)),
  ]
  for command in commands { player.run(command) }

  var ids = List<Int>()
  for _ in 0..2 {
    player.run(:skip(none))
    ids.push(player.current_id() else panic("the player stopped"))
  }

  expect ids.sorted() == [3, 4]
}

// The tracks of the first round, for one person who adds these.
fn shuffled_round(tracks: [Int], seed: u64) -> List<Int> {
  var player = new(seed), played = List<Int>()
  for track in tracks { player.run(:change_queue(:add(track, none))) }
  player.run(:set_shuffle(true))
  for i in 0..tracks.size {
    player.run(if i == 0 { :play } else { :skip(none) })
    played.push(player.current_track())
  }

  played
}

test "the player looks ahead, and saves other artists to come between one artist's tracks" (
  seed: u64,
) {
  played = shuffled_round([1, 2, 3, 6, 11], seed)
  expect [played[0], played[2], played[4]].sorted() == [1, 2, 3]
}

test "shuffle can play tracks in any order" {
  expect Set.of(List.filled_by(100, seed => shuffled_round([1, 6, 11], u64(seed)))).size == 6
}

test "a song that's added in a later round plays before any is repeated" (seed: u64) {
  var player = new(seed)
  for track in [1, 6, 11, 16] { player.run(:change_queue(:add(track, none))) }
  player.run(:set_shuffle(true))
  player.run(:play)
  for _ in 0..4 { player.run(:skip(none)) }

  player.run(:change_queue(:add(21, none)))
  player.run(:skip(none))
  expect player.current_track() == 21
}

test "a new queue plays through before any repeat, though the last queue had its songs" (
  seed: u64,
) {
  var player = new(seed), played = List<Int>()
  for track in [1, 6] { player.run(:change_queue(:add(track, none))) }
  player.run(:play)
  player.run(:skip(none))
  player.run(:change_queue(:clear))

  for track in [1, 6, 11] { player.run(:change_queue(:add(track, none))) }
  player.run(:set_shuffle(true))
  for _ in 0..3 {
    player.run(:skip(none))
    played.push(player.current_track())
  }

  expect played.sorted() == [1, 6, 11]
}

// The first `played_count` of these have started in order, and then shuffle has been switched on.
fn shuffled_after(songs: [(Str, Int)], played_count: Int, seed: u64) -> Player {
  var player = new(seed)
  for (owner, track) in songs {
    _ = player.apply(:change_queue(:add(track, none)), owner, at(0s))
  }

  for i in 0..played_count {
    player.run(if i == 0 { :play } else { :skip(none) })
  }

  player.run(:set_shuffle(true))
  player
}

fn Player.next_ids(edit self, count: Int) -> List<Int> {
  List.filled_by(count, _ => {
    @start_next(at(0s))
    @current_id() else panic("the player stopped")
  })
}

test "a pick that has played in this round waits for the next" (seed: u64) {
  var player = shuffled_after([("ann", 1), ("ann", 6), ("ann", 11), ("ann", 16)], 2, seed)
  player.run(:change_queue(:pick(1)))
  expect player.next_ids(3) is [3, 4, 1] | [4, 3, 1]
}

test "a pick that's a repeat waits for a song that hasn't played" (seed: u64) {
  var player = shuffled_after([("ann", 1), ("ann", 6), ("ann", 11)], 4, seed)
  player.run(:change_queue(:pick(3)))
  player.run(:change_queue(:add(16, none)))
  expect player.next_ids(3) == [4, 3, 2]
}

test "a pick by the artist who has just played waits, if the turn allows another" (seed: u64) {
  var player = shuffled_after([("ann", 1), ("bob", 2), ("bob", 6), ("bob", 11)], 1, seed)
  player.run(:change_queue(:pick(2)))
  expect player.next_ids(2) is [3 | 4, 2]
}

test "a pick plays if the turn has to repeat its artist, even if it closed the last round" (
  seed: u64,
) {
  var player = shuffled_after([("ann", 1), ("ann", 2), ("ann", 3)], each(1, 3), seed)
  player.run(:change_queue(:pick(3)))
  expect player.next_ids(1) == [3]
}

test "a song's start ends everyone's picks of it, and no others" (seed: u64) {
  songs = [("ann", 1), ("cat", 11), ("dan", 16), ("ann", 6), ("bob", 6), ("cat", 6), ("dan", 21)]
  var player = shuffled_after(songs, 3, seed)
  for id in [4, 6, 7] { player.run(:change_queue(:pick(id))) }
  expect player.next_ids(1) == [5] and player.queue.picks().map(pick => pick.id) == [7]
}

test "picking the current entry leaves it playing, and lasts until it starts again" {
  var player = playing_jingles()
  player.run(:change_queue(:pick(1)), 1s)
  player.run(:pause, 1s)
  player.run(:play, 1s)
  expect player.playback.ends_at() == at(2s)
  player.catch_up(at(34s))
  expect player.queue.pick_of("ann")?.id == 1
  player.catch_up(at(35s))
  expect player.queue.picks().is_empty()
}

test "picks never change whose turn it is, even among people who have waited as long" (seed: u64) {
  var rng = random.new(seed)
  songs = List.filled_by(12, _ => (["ann", "bob", "cat", "dan"][rng.below(4)], rng.between(1, 15)))
  var plain = shuffled_after(songs, each(0, 1, 3, 11, 12, 15), seed)
  var picky = copy plain
  for _ in 0..3 { picky.run(:change_queue(:pick(rng.between(1, 12)))) }
  picked_ids = picky.queue.picked_ids

  (usual, id) = (plain.next_ids(1)[0], picky.next_ids(1)[0])
  expect songs[id - 1].0 == songs[usual - 1].0
  expect id == usual or picked_ids.has(id)
}
