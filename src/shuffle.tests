import ./samples { add_songs, anns, entries_of, ids, run, shuffled_after, start_tracks, tracks }

// The ids that may play next, after the entries with these ids have played.
fn choices_after(songs: [(Str, Int)], played: [Int]) -> List<Int> {
  queued = entries_of(songs)
  var history = new_history()
  for id in played { history.record(queued, queued[id - 1]) }
  ids(history.avoid_last_track(history.fair_entries(queued)))
}

test "people take turns, and one who has run out waits for the next round" {
  songs = [("ann", 1), ("ann", 6), ("ann", 11), ("bob", 16)]
  expect choices_after(songs, []) == [1, 2, 3, 4]
  expect choices_after(songs, [1]) == [4]
  expect choices_after(songs, [1, 4, 2]) == [3]
  expect choices_after(songs, [1, 4, 2, 3]) == [4]
  expect choices_after(songs, [1, 4, 2, 3, 4]) == [1, 2, 3]
}

test "an artist is only repeated if the turn leaves no choice" {
  expect choices_after([("ann", 1), ("bob", 2), ("bob", 6)], [1]) == [3]
  expect choices_after([("ann", 1), ("bob", 2), ("cat", 6)], [1]) == [3]
  expect choices_after([("ann", 1), ("ann", 6), ("bob", 2)], [1]) == [3]
}

test "a new round opens with another track, if there is one" {
  expect choices_after([("ann", 1), ("ann", 2)], [1, 2]) == [1]
  expect choices_after([("ann", 1)], [1]) == [1]
  expect choices_after([], []).is_empty()
}

test "a song that's queued twice plays once in a round" {
  expect choices_after([("ann", 1), ("bob", 1), ("ann", 2)], [1]) == [3]
}

test "a song that hasn't played goes before repeats, whoever's turn it is" {
  queued = entries_of([("ann", 1), ("bob", 6), ("bob", 11), ("ann", 16), ("bob", 6)])
  var history = new_history()
  for played in [1, 2, 0, 2, 0] { history.record(queued[..3], queued[played]) }

  // It's bob's turn, and queuing his song again doesn't make it new.
  expect history.fair_entries(queued[..3]) == [queued[1]]
  expect history.fair_entries(queued) == [queued[3]]
}

test "only the last thousand turns are remembered" {
  var history = new_history()
  for i in 0..1001 { history.record([], Entry { id: i, track: 1, owner: "p{i}" }) }
  expect history.last_turns.size == 1000
  expect history.last_turn("p0") == 0 and history.last_turn("p1") == 2
}

test "shuffle finishes the round that was begun in order, even if a song is added again" (
  seed: u64,
) {
  var player = shuffled_after(anns([1, 6, 11, 16]), 2, seed)
  run(edit player, :change_queue(:remove(1)))
  add_songs(edit player, anns([1]))
  expect ids(start_tracks(edit player, 2)).sorted() == [3, 4]
}

test "the player looks ahead, and saves other artists to come between one artist's tracks" (
  seed: u64,
) {
  var player = shuffled_after(anns([1, 2, 3, 6, 11]), 0, seed)
  played = tracks(start_tracks(edit player, 5))
  expect [played[0], played[2], played[4]].sorted() == [1, 2, 3]
}

test "shuffle can play tracks in any order" {
  orders = List.filled_by(100, seed => {
    var player = shuffled_after(anns([1, 6, 11]), 0, u64(seed))
    tracks(start_tracks(edit player, 3))
  })

  expect Set.of(orders).size == 6
}

test "a song that's added in a later round plays before any is repeated" (seed: u64) {
  var player = shuffled_after(anns([1, 6, 11, 16]), 0, seed)
  _ = start_tracks(edit player, 5)
  add_songs(edit player, anns([21]))
  expect tracks(start_tracks(edit player, 1)) == [21]
}

test "a new queue plays through before any repeat, though the last queue had its songs" (
  seed: u64,
) {
  var player = shuffled_after(anns([1, 6]), 2, seed)
  run(edit player, :change_queue(:clear))
  add_songs(edit player, anns([1, 6, 11]))
  expect tracks(start_tracks(edit player, 3)).sorted() == [1, 6, 11]
}
