// When shuffle plays a pick, and when the pick has to wait.
import random
import ./samples { anns, ids, run, shuffled_after, start_tracks }

test "a pick that has played in this round waits for the next" (seed: u64) {
  var player = shuffled_after(anns([1, 6, 11, 16]), 2, seed)
  run(edit player, :change_queue(:pick(1)))
  expect ids(start_tracks(edit player, 3)) is [3, 4, 1] | [4, 3, 1]
}

test "a pick that's a repeat waits for a song that hasn't played" (seed: u64) {
  var player = shuffled_after(anns([1, 6, 11]), 4, seed)
  run(edit player, :change_queue(:pick(3)))
  run(edit player, :change_queue(:add(16, none)))
  expect ids(start_tracks(edit player, 3)) == [4, 3, 2]
}

test "a pick by the artist who has just played waits, if the turn allows another" (seed: u64) {
  var player = shuffled_after([("ann", 1), ("bob", 2), ("bob", 6), ("bob", 11)], 1, seed)
  run(edit player, :change_queue(:pick(2)))
  expect ids(start_tracks(edit player, 2)) is [3 | 4, 2]
}

test "a pick plays if the turn has to repeat its artist, even if it closed the last round" (
  seed: u64,
) {
  var player = shuffled_after(anns([1, 2, 3]), each(1, 3), seed)
  run(edit player, :change_queue(:pick(3)))
  expect ids(start_tracks(edit player, 1)) == [3]
}

test "a song's start ends everyone's picks of it, and no others" (seed: u64) {
  songs = [("ann", 1), ("cat", 11), ("dan", 16), ("ann", 6), ("bob", 6), ("cat", 6), ("dan", 21)]
  var player = shuffled_after(songs, 3, seed)
  for id in [4, 6, 7] { run(edit player, :change_queue(:pick(id))) }
  expect ids(start_tracks(edit player, 1)) == [5] and ids(player.queue.picks()) == [7]
}

test "picks never change whose turn it is, even among people who have waited as long" (seed: u64) {
  var rng = random.new(seed)
  songs = List.filled_by(12, _ => (["ann", "bob", "cat", "dan"][rng.below(4)], rng.between(1, 15)))
  var plain = shuffled_after(songs, each(0, 1, 3, 11, 12, 15), seed)
  var picky = copy plain
  for _ in 0..3 { run(edit picky, :change_queue(:pick(rng.between(1, 12)))) }
  picked_ids = picky.queue.picked_ids

  (usual, chosen) = (start_tracks(edit plain, 1)[0], start_tracks(edit picky, 1)[0])
  expect chosen.owner == usual.owner
  expect chosen == usual or picked_ids.has(chosen.id)
}
