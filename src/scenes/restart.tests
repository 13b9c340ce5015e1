// With `--data`: what a restart keeps, and what happens when the disk fails.
import codec
import net
import tasks
import server/scenarios {
  checkpoint, close, kill, move_clock, power_loss, read_file, read_file_bytes, run_command,
  send_sigterm, set_disk_fault, start, wait, write_bytes, write_file,
}
import ./callers {
  ShownEntry, add_three_each, current, current_version, entries_in, expect_six_in_turn,
  expect_spread_out, picked_ids, queued, queued_ids, receive, replace_finished_queue, send,
  shuffle_five_each, start_tracks, status, version_in,
}
import /src/main

with scenarios

fn with_saving_server(scenario: fn()) {
  scenarios.run(
    main.main,
    settings: ["--listen", "127.0.0.1:8090", "--data", "var/music"],
    scenario,
  )
}

// Runs a server on another port, until it exits.
fn run_other_server(folder: Str) -> scenarios.CommandResult {
  run_command("--listen 127.0.0.1:8091 --data {folder}")
}

type Stop = sigterm | kill | power_loss

fn stop(how: Stop) {
  match how {
    :sigterm => send_sigterm()
    :kill => kill()
    :power_loss => power_loss()
  }
}

fn start_again() {
  for name in ["a", "b", "w", "observer"] {
    _ = write_bytes(name, "", 1ms)  // Only a connection that has been used can be closed.
    close(name)
  }

  start([])
}

fn restart(how: Stop) {
  stop(how)
  start_again()
}

test "the queue, the player and the ids are kept through restarts" {
  how = each(Stop.all)
  with_saving_server(() => {
    _ = send("a", "name ann\nadd t1\nadd t6\n")
    _ = send("b", "name bob\nadd t11 1\nplay\n")
    wait(7s)
    _ = send("b", "pause\n")
    expect status("elapsed") == "7"
    restart(how)
    expect send("a", "queue\n")
      == "entry\t1\te3\tbob\tt11\t254\tMira Okafor\tWindow Seat\n"
        + "entry\t2\te1\tann\tt1\t187\tPaper Jam\tTray Two Is Empty\n"
        + "entry\t3\te2\tann\tt6\t132\tThe Standups\tNo Blockers\nok\n"
    expect status("state") == "paused" and current().id == "e3"
    expect status("elapsed") == "7" and status("shuffle") == "off"

    expect send("a", "skip\nremove e1\n") == "ok\nok\n"
    restart(how)
    expect queued_ids() == "e3 e2"
    expect status("state") == "paused"
    expect current() is ShownEntry { id: "e1", owner: "ann", track: "t1", .. }
    expect send("a", "skip\n") == "ok\n" and current().id == "e2"

    expect send("a", "name ann\nclear\n") == "ok\nok\n"
    restart(how)
    expect send("a", "add t16\n").starts_with("error no-name")
    expect send("a", "name cy\nadd t16\n") == "ok\nadded\te4\nok\n"
    expect send("a", "remove e1\n").starts_with("error no-such-entry")

    saved = read_file_bytes("var/music/state")
    expect send("a", "list\nremove e4\nremove e9\nend\n").starts_with("error no-such-entry")
    expect send("a", "list\nclear\n") == ""
    expect read_file_bytes("var/music/state") == saved
    restart(how)
    expect send("a", "queue\n")
      == "entry\t1\te4\tcy\tt16\t149\tCafé Électrique\tDouble Espresso\nok\n"

    version = current_version()
    stop(how)
    move_clock(-24h)
    start_again()
    news = send("w", "wait since {version}\n")
    expect news.starts_with("changed\tqueue\nchanged\tplayer\nchanged\tshuffle\nversion\t")
    expect version_in(news) > version
  })
}

test "a run that changes nothing still uses up its version" {
  with_saving_server(() => {
    for _ in 0..3 {
      version = current_version()
      move_clock(-24h)
      restart(:power_loss)
      expect current_version() > version
    }
  })
}

test "an id is used up even by a list that leaves the queue as it was" {
  with_saving_server(() => {
    expect send("a", "name ann\nlist\nadd t1\nremove e1\nend\n") == "ok\nadded\te1\nok\n"
    restart(:power_loss)
    expect send("b", "name bob\nadd t2\n") == "ok\nadded\te2\nok\n"
  })
}

test "shuffle keeps its round and its turns through restarts" {
  how = each(Stop.all)
  with_saving_server(() => {
    _ = send("a", "name ann\nadd t1\nadd t6\n")
    _ = send("b", "name bob\nadd t11\nadd t16\nshuffle on\nplay\n")
    var played: List<ShownEntry> = [current()]
    for i in 0..3 {
      restart(how)
      expect send("a", "skip\n") == "ok\n"
      played.push(current())
      expect played[i + 1].owner != played[i].owner
    }

    expect Set.of(played.map(play => play.track)).size == 4
  })
}

test "play from stopped begins a new round after a restart too" {
  how = each(Stop.all)
  with_saving_server(() => {
    replace_finished_queue(is_stopped: true)
    restart(how)
    expect_six_in_turn(start_tracks("play", 6))
  })
}

test "a song doesn't come back soon after a restart between rounds" {
  with_saving_server(() => {
    shuffle_five_each()
    var played = start_tracks("play", 10)
    for _ in 1..20 {
      restart(:kill)
      played += start_tracks("skip", 10)
    }

    expect_spread_out(played)
  })
}

test "a pick is kept through a restart, and so is its end" {
  how = each(Stop.all)
  with_saving_server(() => {
    add_three_each()
    expect send("a", "play\nshuffle on\npick e6\n") == "ok\nok\nok\n"
    restart(how)
    expect send("a", "picks\n") == "pick\te6\tbob\nok\n"
    expect send("a", "skip\n") == "ok\n" and current().id == "e6"
    restart(how)
    expect picked_ids() == ""
  })
}

// The last server that had no picks saved this, after `add_three_each`, `play`, `pause` and
// `shuffle on`.
const state_before_picks =
  "gubome8erjGEmWhkBoRnTGaMrstm7oQLPPWj48+r7QcBAaYDARfYXbO5AQFDYW5uBgJDYW5uCwNDYW5uEARDYm9i"
    + "FQVDYm9iGBoGQ2JvYsLSnYMBF9hds7kBAUNhbm4AhXMRMDEJx4bfGfIBYkNhbm4BYgEGAWEBAQj+WvA="

fn restart_from(base64_state: Str) {
  send_sigterm()
  write_file("var/music/state", codec.from_base64(base64_state) else panic("it's base64"))
  start_again()
}

test "a folder that was saved before there were picks opens with none" {
  with_saving_server(() => {
    restart_from(state_before_picks)
    expect queued_ids() == "e1 e2 e3 e4 e5 e6" and current().id == "e1" and picked_ids() == ""
    expect send("a", "list\npick e3\npick e6\nskip\nend\n") == "ok\n" and current().id == "e6"
  })
}

// The first server that kept the last five songs saved this. ann had added t1, t6, t11, t16, t21
// and t26, and sent `play`, five skips, `pause`, `shuffle on` and `pick e2`.
const state_with_last_five =
  "gubome8e8A15KnZkBoRnTGaMrstm7oUcJQs89aPjz6vtYQIHBgamAwEX2F2zuQEBQ2FubgYCQ2FubgsDQ2FubhAE"
    + "Q2FubhUFQ2FubhgaBkNhbm7C0p2DARfYXbO5GBoGQ2Fubhn0AYZzEcgsMDEJx4bfGfIYGkQGCxAVYkNhbm4GbAEG"
    + "BgYLBhAGFQYYGgYGZgEGCxAVGBoBIbhRww=="

test "a folder that an earlier server saved keeps its pick and its last five songs" {
  with_saving_server(() => {
    restart_from(state_with_last_five)
    expect status("state") == "paused" and current().id == "e6" and picked_ids() == "e2"
    expect start_tracks("skip", 6).map(play => play.id).join(" ") == "e2 e1 e3 e4 e5 e6"
  })
}

fn elapsed() -> Int { status("elapsed")?.to_int() else panic("the player stopped") }

test "the clock stands still while the server is down" {
  how = each(Stop.all)
  with_saving_server(() => {
    _ = send("a", "name ann\nadd t59\nadd t1\nplay\n")
    wait(8s)
    stop(how)
    wait(1m)
    start_again()
    resumed = checkpoint()
    place = elapsed()
    expect if how == :sigterm { place == 8 } else { 3 <= place <= 8 }
    expect status("state") == "playing" and current().id == "e1"

    _ = send("w", "wait\n")
    expect write_bytes("w", "", 1m).bytes().starts_with("changed\tplayer\nversion")
    expect (checkpoint().at - resumed.at - (20 - place) * 1000).abs() <= 300
    expect current().id == "e2"
  })
}

test "a crash never puts a track forward, or back by more than 5 seconds" {
  played = each(500ms, 1.8s, 5.2s, 7.7s, 61s)
  with_saving_server(() => {
    _ = send("a", "name ann\nadd t1\nplay\n")
    close("a")
    wait(played)
    restart(:power_loss)
    expect played - 5s <= 1s * elapsed() <= played
  })
}

test "a paused track keeps its place to a fraction of a second" {
  with_saving_server(() => {
    _ = send("a", "name ann\nadd t57\nadd t1\nplay\n")
    wait(3.5s)
    _ = send("a", "pause\n")  // With the time for a reply, 1.4 of its 5 seconds are left.
    wait(1m)
    restart(:power_loss)
    resumed = checkpoint()
    _ = send("a", "play\n")
    _ = send("w", "wait\n")
    expect write_bytes("w", "", 1m).bytes().starts_with("changed\tplayer\n")
    expect 1400 <= checkpoint().at - resumed.at <= 1600
  })
}

test "a track that starts with nobody connected is saved at once" {
  with_saving_server(() => {
    _ = send("a", "name ann\nadd t56\nadd t57\nadd t1\nplay\n")
    close("a")
    wait(7s)
    restart(:power_loss)
    expect current().id == "e3"
  })
}

test "no song is used up while the server is slow to stop or to start" {
  with_saving_server(() => {
    _ = send("a", "name ann\nadd t59\nplay\n")
    wait(8s)
    set_disk_fault(:slow(100ms))
    since = checkpoint()
    _ = tasks.all(
      () => send("a", "add t1\n".repeat(100)),
      () => {
        wait(100ms)
        send_sigterm()
      },
    )
    expect since.exit_codes() == [0] and 3000 <= checkpoint().at - since.at <= 5000

    set_disk_fault(:slow(1s))
    start_again()
    set_disk_fault(:ok)
    expect elapsed() == 8
  })
}

test "a script that has hung up takes turns with other callers, and a shutdown stops it" {
  with_saving_server(() => {
    set_disk_fault(:slow(100ms))
    script = net.connect("127.0.0.1", 8090)
    _ = script.next()
    script.add("name ann\n{"add t1\n".repeat(100)}")
    Net.close(script)
    wait(1s)
    expect send("b", "name bob\n") == "ok\n" and send("b", "add t6\n").starts_with("added")

    since = checkpoint()
    send_sigterm()
    expect since.exit_codes() == [0] and checkpoint().at - since.at <= 5000
    set_disk_fault(:ok)
    start_again()
    owners = queued().map(entry => entry.owner)
    expect owners.count(owner => owner == "bob") == 1
    expect owners.last() == "ann" and owners.size < 100
  })
}

test "saving a track's place isn't a change, but failing to ends the server" {
  with_saving_server(() => {
    _ = send("a", "name ann\nadd t1\nplay\n")
    version = current_version()
    _ = send("w", "wait\n")
    wait(30s)
    expect receive("w") == "" and current_version() == version

    since = checkpoint()
    set_disk_fault(:full)
    wait(5s)
    expect since.exit_codes() == [1] and since.was_logged("couldn't save")
  })
}

test "a second server can't use the folder, and the first goes on" {
  with_saving_server(() => {
    second = run_other_server("var/music")
    expect second.exit_code == 1 and second.stdout == ""
    expect second.stderr.contains("the data folder is in use by another server")

    expect send("a", "name ann\nadd t1\n") == "ok\nadded\te1\nok\n"
    restart(:kill)
    expect queued_ids() == "e1"
  })
}

test "a plain file isn't used as the folder" {
  with_saving_server(() => {
    write_file("notes", "milk")
    other = run_other_server("notes")
    expect other.exit_code == 1 and other.stdout == "" and other.stderr.contains("notes")
    expect read_file("notes") == "milk"
  })
}

test "damaged data stops the server, and is left as it was" {
  with_saving_server(() => {
    _ = send("a", "name ann\nadd t1\n")
    send_sigterm()
    saved = read_file_bytes("var/music/state") else panic("nothing was saved")
    for damaged in [saved.replace("ann", "bob"), copy saved[..saved.size / 2], []] {
      write_file("var/music/state", damaged)
      next = run_other_server("var/music")
      expect next.exit_code == 1 and next.stdout == "" and next.stderr.contains("is damaged")
      expect read_file_bytes("var/music/state") == damaged
    }
  })
}

test "the server doesn't start on a full disk, and leaves all of the folder's files alone" {
  with_saving_server(() => {
    _ = send("a", "name ann\nadd t1\n")
    write_file("var/music/notes", "milk")
    send_sigterm()
    set_disk_fault(:full)
    next = run_other_server("var/music")
    expect next.exit_code == 1 and next.stdout == "" and next.stderr.contains("var/music")

    set_disk_fault(:ok)
    start_again()
    expect queued_ids() == "e1" and read_file("var/music/notes") == "milk"
  })
}

test "a save that fails ends the server, and nobody is told of its change" {
  fault: scenarios.DiskFault = each(:full, :error)
  with_saving_server(() => {
    _ = send("a", "name ann\nadd t1\n")
    _ = send("w", "wait\n")
    since = checkpoint()
    set_disk_fault(fault)
    expect send("a", "list\nadd t2\nadd t3\nend\n") == "" and receive("w") == ""
    expect since.exit_codes() == [1] and since.was_logged("couldn't save")

    set_disk_fault(:ok)
    start_again()
    expect queued_ids() == "e1"
  })
}

test "nobody learns of a change while it's being saved" {
  request = each("queue\n", "status\n", "wait\n", "remove e1\n")
  with_saving_server(() => {
    _ = send("a", "name ann\nadd t1\n")
    version = current_version()
    set_disk_fault(:slow(5s))
    expect send("a", "clear\n") == ""
    expect send("observer", request) == ""
    expect write_bytes("w", "", 1s).bytes() == "music-queue\t{version}\n"

    set_disk_fault(:ok)
    wait(10s)
    expect receive("a") == "ok\n" and receive("observer") != ""
  })
}

test "callers who act at once during slow saves lose none of each other's changes" {
  with_saving_server(() => {
    _ = send("a", "name ann\nadd t56\nplay\n")
    set_disk_fault(:slow(400ms))
    simulate(only: [], () => {
      _ = tasks.map_index(4, i => send("caller-{i}", "name p{i}\nadd t1\n"))
      wait(10s)
    })

    set_disk_fault(:ok)
    restart(:power_loss)
    expect queued_ids() == "e1 e2 e3 e4 e5"
  })
}

// The ids of this person's entries in a reply to `queue`.
fn ids_of(owner: Str, rows: Str) -> List<Text> {
  entries_in(rows).filter(entry => entry.owner == owner).map(entry => entry.id)
}

test "whatever fails, what anyone was told of is kept, and a list is kept whole or not at all" {
  with_saving_server(() => {
    _ = send("a", "name ann\nadd t1\nplay\n")
    _ = send("b", "name bob\n")
    list = "list\nadd t2\nadd t3\nend\n"
    (to_ann, to_bob, seen) = simulate(
      () => tasks.all(
        () => send("a", list),
        () => send("b", list),
        () => send("w", "wait\n") + send("w", "queue\nstatus\n"),
      )
    )

    restart(:power_loss)
    kept = send("observer", "queue\n")
    for (owner, answer) in [("ann", to_ann), ("bob", to_bob)] {
      ids = ids_of(owner, kept).filter(id => id != "e1")
      expect ids.size is 0 | 2
      expect ids_of(owner, seen).all(id => ids_of(owner, kept).has(id))
      if answer.ends_with("ok\n") { expect answer == "added\t{ids[0]}\nadded\t{ids[1]}\nok\n" }
    }

    if seen.contains("version\t") { expect current_version() > version_in(seen) }
    expect send("a", "name cy\nadd t4\n") == "ok\nadded\te{kept.lines().size}\nok\n"
    expect current() is ShownEntry { id: "e1", owner: "ann", track: "t1", .. }
  })
}

test "whatever fails while the server stops and starts, nothing is lost" {
  with_saving_server(() => {
    _ = send("a", "name ann\nadd t1\nadd t2\nplay\n")
    version = current_version()
    move_clock(-24h)
    simulate(() => start([]))

    restart(:power_loss)
    expect queued_ids() == "e1 e2" and current().id == "e1" and current_version() > version
  })
}
