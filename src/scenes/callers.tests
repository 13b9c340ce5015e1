// What the scenes in this folder share. A scene runs the real main on a simulated network, clock
// and disk, so a wait takes no time and a race can be repeated.
import server/scenarios { write_bytes }
import /src/main

pub fn with_server(scenario: fn()) {
  scenarios.run(main.main, settings: ["--listen", "127.0.0.1:8090"], scenario)
}

// Sends text on the named connection, which stays open, and returns what arrives within a second,
// apart from a greeting. A reply takes 100 ms of the simulated time.
pub fn send(connection: Str, text: Str) -> Text {
  arrived = write_bytes(connection, text, 1s).bytes().utf8_lossy()
  if arrived.starts_with("music-queue\t") { arrived.cut('\n').1 else "" } else { arrived }
}

pub fn receive(connection: Str) -> Text { send(connection, "") }

pub fn is_closed(connection: Str) -> Bool { write_bytes(connection, "", 1s).is_closed() }

// An entry as a caller is shown it, in a row of `queue` or `status`.
pub data ShownEntry { id: Text, owner: Text, track: Text, length: Duration }

fn parse_entry(fields: Str) -> ShownEntry? {
  [id, owner, track, seconds, ..] = fields.split('\t').list() else return none
  ShownEntry { id, owner, track, length: 1s * (try seconds.to_int()) }
}

// The entries in a reply to `queue`.
pub fn entries_in(reply: Str) -> List<ShownEntry> {
  reply.lines().filter_map(row => {
    (_position, fields) = (try row.strip_prefix("entry\t")).cut('\t')
    parse_entry(try fields)
  })
}

pub fn queued() -> List<ShownEntry> { entries_in(send("observer", "queue\n")) }

// The ids of the queue's entries, as in "e2 e1".
pub fn queued_ids() -> Text { queued().map(entry => entry.id).join(" ") }

// The ids of the picks, as in "e3 e5".
pub fn picked_ids() -> Text {
  rows = send("observer", "picks\n")
  expect rows.ends_with("ok\n")
  rows.lines().filter_map(row => row.split('\t').get(1)).join(" ")
}

// Queues six artists' tracks: e1 to e3 for ann, and e4 to e6 for bob.
pub fn add_three_each() {
  _ = send("a", "name ann\nlist\nadd t1\nadd t6\nadd t11\nend\n")
  _ = send("b", "name bob\nlist\nadd t16\nadd t21\nadd t26\nend\n")
}

// One row of the status, without its label.
pub fn status(label: Str) -> Text? {
  rows = send("observer", "status\n")
  Text(try rows.lines().filter_map(row => row.strip_prefix("{label}\t")).first())
}

pub fn version_in(reply: Str) -> Int {
  reply.lines().filter_map(row => row.strip_prefix("version\t")?.to_int()).first()
    else panic("the reply has no version")
}

pub fn current_version() -> Int { version_in(send("observer", "status\n")) }

pub fn current() -> ShownEntry {
  row = status("current") else panic("the player stopped")
  parse_entry(row) else panic("the row isn't an entry")
}

// Sends `first` and then skips, until this many entries have started, and returns those.
pub fn start_tracks(first: Str, count: Int) -> List<ShownEntry> {
  List.filled_by(count, i => {
    expect send("a", if i == 0 { "{first}\n" } else { "skip\n" }) == "ok\n"
    current()
  })
}

// cy plays a whole round and clears the queue, with `is_stopped` saying whether the player then
// stops. ann queues three other songs, and bob queues cy's three.
pub fn replace_finished_queue(is_stopped: Bool) {
  _ = send("a", "name cy\nadd t1\nadd t6\nadd t11\nshuffle on\nplay\nskip\nskip\nclear\n")
  if is_stopped { _ = send("a", "skip\n") }
  expect (status("state") == "stopped") == is_stopped
  _ = send("a", "name ann\nadd t16\nadd t21\nadd t26\nname bob\nadd t1\nadd t6\nadd t11\n")
}

pub fn expect_six_in_turn(played: [ShownEntry]) {
  expect played.map(play => play.id).sorted().join(" ") == "e4 e5 e6 e7 e8 e9"
  for i in 1..played.size { expect played[i].owner != played[i - 1].owner }
}

// Queues ten artists' tracks, five for ann and five for bob, and switches shuffle on.
pub fn shuffle_five_each() {
  _ = send("a", "name ann\nlist\nadd t1\nadd t6\nadd t11\nadd t16\nadd t21\nend\n")
  _ = send("b", "name bob\nlist\nadd t26\nadd t31\nadd t36\nadd t41\nadd t46\nshuffle on\nend\n")
}

// Each round of ten has every song, the owners alternate, and no song comes back with fewer than
// five others in between.
pub fn expect_spread_out(played: [ShownEntry]) {
  tracks = played.map(play => play.track)
  for round in tracks.chunks(10) { expect Set.of(round).size == 10 }
  for i in 1..played.size {
    expect played[i].owner != played[i - 1].owner
    expect not tracks[..i].last_items(5).has(tracks[i])
  }
}
