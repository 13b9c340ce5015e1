// The folder that `--data` names. It has one file, which holds a snapshot and its checksum. Each
// save replaces that file whole, so a crash leaves the old snapshot or the new, and nothing grows.
import bytes
import crc
import io
import ./jukebox { Snapshot }

const file_name = "state"
const checksum_size = 4

// A server that has just been killed may take a moment to let go of the folder.
const lock_timeout = 1s

// No other server can open the folder until this is dropped, or the process ends.
pub type DataFolder { folder: io.Folder, _lock: io.Lock }

pub type Unusable = in_use | damaged

pub Unusable is Shown {
  fn text(self) -> LogLine {
    match self {
      :in_use => "the data folder is in use by another server"
      :damaged => "the data folder's {file_name} file is damaged"
    }
  }
}

pub fn open(path: Path) -> DataFolder {
  folder = io.Folder.open_or_create(path)
  lock = folder.lock(lock_timeout) catch io.Error { reason: :busy, .. } { fail Unusable.in_use }
  DataFolder { folder, _lock: lock }
}

// Returns none if nothing has ever been saved here.
pub fn DataFolder.load(self) -> Snapshot? {
  claim if succeeds and result is none { io.Folder.read failed io.Error { reason: :missing, .. } }

  contents = @folder.read(file_name) catch io.Error { reason: :missing, .. } { return none }
  snapshot = decode(contents) else fail Unusable.damaged
  snapshot
}

// Once this has returned, the snapshot survives a power loss.
pub fn DataFolder.save(self, snapshot: Snapshot) {
  claim if succeeds {
    last encode(encoded) returned contents
      and identical(encoded, snapshot)
      and io.Folder.save(data: contents, durable: true) returned _
  }

  @folder.save(file_name, encode(snapshot))
}

fn encode(snapshot: Snapshot) -> List<u8> {
  var contents = bytes.encode(snapshot)
  contents.put_le32(crc.crc32(0, contents))
  contents
}

fn decode(contents: [u8]) -> Snapshot? {
  body = try contents.slice(0, contents.size - checksum_size)
  if contents.le32(body.size) != crc.crc32(0, body) { return none }
  bytes.try_decode<Snapshot>(body)
}

pub proof fn snapshot_reads_back(snapshot: Snapshot) { claim decode(encode(snapshot)) == snapshot }
