// Where the running server saves its jukebox: in the data folder, or without `--data`, nowhere.
import io
import tasks
import ./data_folder { DataFolder }
import ./jukebox { Snapshot }

pub port Storage {
  is_on() readonly -> Bool
  save(snapshot: Snapshot) keeps within forever -> saved | failed(io.Error)
}

pub data FolderStorage { folder: DataFolder? }

pub FolderStorage is Storage {
  fn is_on(self) -> Bool { @folder is not none }

  fn save(self, snapshot: Snapshot) -> Storage.save {
    claim if result is :saved {
      last DataFolder.save(_, saved) returned _ and identical(saved, snapshot)
    }

    folder = @folder else panic("nothing is saved without a folder")
    folder.save(snapshot) catch e { return :failed(e) }
    :saved
  }
}

// Only returns once the snapshot is safe, which a shutdown waits for. After a failed save there's
// no telling which snapshot a restart would find, so the server can't go on.
pub fn save_or_exit(snapshot: Snapshot) {
  claim last Storage.save(saved) returned :saved and identical(saved, snapshot)

  match tasks.uncanceled(forever, () => Storage.save(snapshot)) {
    :saved => return
    :failed(e) => Log.line("error: couldn't save {e}")
    :timed_out | :canceled | :malformed => Log.line("error: a save was interrupted")
  }

  tasks.quit(1)
}
