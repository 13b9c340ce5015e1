// Nothing runs the clock here, as if its task were late.

with Shared = new(),
  Lock = new_lock(),
  PlayClock = play_clock.new(),
  Storage = storage.FolderStorage { folder: none }

// Entry 1 lasts 2 seconds, and this returns a second after it has ended.
fn play_past_first_track() {
  _ = run([:change_queue(:add(56, none)), :change_queue(:add(1, none)), :play], "ann")
  _ = tasks.sleep(3s)
}

fn current_id() -> Int? { look((shared, _) => shared.player.playback.current()?.id) }

test "a look never shows a track that has ended" {
  play_past_first_track()
  expect current_id() == 2
}

test "a command never acts on a track that has ended" {
  play_past_first_track()
  expect run([:skip(1)], none) fails jukebox.Refused { reason: :not_playing, .. }
  expect current_id() == 2
}

test "each start of the server shuffles differently" {
  var openers = Set<Int?>()
  for _ in 0..20 {
    with Shared = new() {
      adds: List<Command> = List.filled_by(12, i => :change_queue(:add(5 * i + 1, none)))
      _ = run(adds + [:set_shuffle(true), :play], "ann")
      openers.add(current_id())
    }
  }

  expect openers.size > 1
}
