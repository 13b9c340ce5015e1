import system { FakeDisk }

with Fs, Disk, FileInfo, FileControl = FakeDisk.new()

// A player that has just started the first of this many entries.
fn snapshot_with(entry_count: Size) -> Snapshot {
  now = MonotonicTime.distant_past()
  var playing = jukebox.new(1, 0)
  for _ in 0..entry_count {
    _ = playing.run([:change_queue(:add(1, none)), :play], "ann", now)
  }

  playing.snapshot(now)
}

fn saved_entry_count() -> Int? { open("data").load()?.player.queue.entries.size }

test "a new folder has no snapshot, and then has the last that was saved" {
  expect saved_entry_count() is none
  open("data").save(snapshot_with(3))
  open("data").save(snapshot_with(2))
  expect saved_entry_count() == 2
  expect io.list_names("data") == ["state"]
}

test "a folder can't be opened while it's open" {
  first = open("data")
  expect open("data") fails Unusable.in_use
  _ = take first
  _ = open("data")
}

test "a file with any bit flipped, or of any other length, is damaged" {
  folder = open("data")
  good = encode(snapshot_with(2))
  var spoiled: List<List<u8>> = [good + [0]]
  for at, byte in good {
    spoiled.push(good[..at])
    spoiled.push(List.filled(at + 1, u8(0)))
    for bit in 0..8 {
      spoiled.push(good[..at] + [byte ^ u8(1 << bit)] + good[at + 1..])
    }
  }

  for contents in spoiled {
    Fs.files["data/state"] = contents
    expect folder.load() fails Unusable.damaged
  }
}

test "a file that can't be read isn't taken for a missing one" {
  open("data").save(snapshot_with(1))
  Fs.denied = ["data/state"]
  expect open("data").load() fails io.Error { reason: :denied, .. }
}

test "a power loss during a save leaves the old snapshot or the new, and nothing to clean up" {
  open("data").save(snapshot_with(1))
  Disk.power_loss_after = each(0..12)
  var is_saved = true
  open("data").save(snapshot_with(2)) catch _ { is_saved = false }
  Disk.restart(each(0..10))
  expect saved_entry_count() == 2 or (not is_saved and saved_entry_count() == 1)

  open("data").save(snapshot_with(3))
  expect io.list_names("data") == ["state"]
}
