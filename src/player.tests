import ./samples { add_songs, anns, at, run }

fn Player.current_id(self) -> Int? { @playback.current()?.id }

// Entries 1 to 4 last 2, 5, 8 and 20 seconds, and the first has just started.
fn playing_jingles() -> Player {
  var player = new(1)
  add_songs(edit player, anns([56, 57, 58, 59]))
  run(edit player, :play)
  player
}

test "tracks follow one another without a gap, and the queue goes round again" {
  (elapsed, id, end) = each((1.999s, 1, 2s), (2s, 2, 7s), (16s, 4, 35s), (3503s, 2, 3507s))
  var player = playing_jingles()
  player.catch_up(at(elapsed))
  expect player.current_id() == id
  expect player.playback.ends_at() == at(end)
}

test "a pause holds the clock, and a skip doesn't end the pause" {
  var player = playing_jingles()
  run(edit player, :pause, 500ms)
  run(edit player, :pause, 50s)
  run(edit player, :play, 100s)
  run(edit player, :play, 101s)
  expect player.playback.ends_at() == at(101.5s)

  run(edit player, :pause, 101s)
  run(edit player, :skip(none), 200s)
  expect player.playback is :paused(Entry { id: 2, .. }, elapsed) and elapsed == 0s
}

test "an edit leaves the current track alone, and decides what follows it" {
  cases: List<(Edit, Int?)> = [
    (:add(1, 0), 3),
    (:add(1, 2), 5),
    (:remove(1), 3),
    (:remove(2), 3),
    (:remove(3), 4),
    (:move(2, 0), 1),
    (:move(2, 3), 1),
    (:move(1, 1), 1),
    (:move(3, 1), 4),
    (:move(4, 2), 4),
    (:clear, none),
  ]
  (change, next_id) = cases[each(0..cases.size)]

  var player = playing_jingles()
  run(edit player, :change_queue(change), 3s)
  expect player.current_id() == 2 and player.playback.ends_at() == at(7s)
  player.catch_up(at(7s))
  expect player.current_id() == next_id
}

test "a skip that names an entry only skips that one" {
  var player = playing_jingles()
  run(edit player, :skip(1))
  expect run(edit player, :skip(1)) fails Refusal.not_playing
  expect player.current_id() == 2
}

test "an empty player can't play or skip" {
  var player = new(1)
  expect run(edit player, :play) fails Refusal.queue_empty
  expect run(edit player, :skip(none)) fails Refusal.not_playing
}

test "picking the current entry leaves it playing, and lasts until it starts again" {
  var player = playing_jingles()
  run(edit player, :change_queue(:pick(1)), 1s)
  run(edit player, :pause, 1s)
  run(edit player, :play, 1s)
  expect player.playback.ends_at() == at(2s)
  player.catch_up(at(34s))
  expect player.queue.pick_of("ann")?.id == 1
  player.catch_up(at(35s))
  expect player.queue.picks().is_empty()
}
