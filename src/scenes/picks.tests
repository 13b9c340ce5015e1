// Making and ending picks, and when they play.
import tasks
import server/scenarios { write_bytes }
import ./callers {
  add_three_each, current, current_version, picked_ids, queued_ids, receive, send, start_tracks,
  status, with_server,
}

with scenarios

test "each person's latest pick is listed, in the queue's order" {
  with_server(() => {
    add_three_each()
    expect send("c", "pick e5\npick e1\npick e3\n") == "ok\nok\nok\n"
    expect send("c", "picks\n") == "pick\te3\tann\npick\te5\tbob\nok\n"
    expect queued_ids() == "e1 e2 e3 e4 e5 e6"
    expect send("c", "move e5 1\npicks\n") == "ok\npick\te5\tbob\npick\te3\tann\nok\n"
  })
}

test "shuffle plays each person's pick on their turn" {
  with_server(() => {
    add_three_each()
    expect send("a", "pick e3\npick e5\nshuffle on\nplay\n") == "ok\n".repeat(4)
    first = current().id
    expect send("a", "skip\n") == "ok\n"
    expect [first, current().id].sorted() == ["e3", "e5"] and picked_ids() == ""
  })
}

test "a pick waits for its owner's turn" {
  with_server(() => {
    add_three_each()
    expect send("a", "play\nshuffle on\npick e3\n") == "ok\nok\nok\n" and current().id == "e1"
    expect send("a", "skip\n") == "ok\n" and picked_ids() == "e3"
    expect current().id is "e4" | "e5" | "e6"
    expect send("a", "skip\n") == "ok\n" and current().id == "e3"
  })
}

test "a skip to a pick ends it, even while the player is paused" {
  with_server(() => {
    _ = send("a", "name ann\nadd t1\nadd t6\nadd t11\n")
    expect send("a", "play\npause\nshuffle on\npick e3\nskip\n") == "ok\n".repeat(5)
    expect status("state") == "paused" and current().id == "e3" and status("elapsed") == "0"
    expect picked_ids() == ""
  })
}

test "a pick that starts as a track ends wakes a waiter" {
  with_server(() => {
    add_three_each()
    _ = send("a", "play\nshuffle on\npick e6\n")
    version = current_version()
    expect write_bytes("w", "", 1s).bytes() == "music-queue\t{version}\n"
    expect write_bytes("w", "wait shuffle\n", 4m).bytes()
      == "changed\tshuffle\nversion\t{version + 1}\nok\n"
    expect current().id == "e6" and picked_ids() == ""
  })
}

test "with shuffle off, a pick is kept until play reaches it" {
  with_server(() => {
    add_three_each()
    expect send("a", "pick e3\nplay\n") == "ok\nok\n" and current().id == "e1"
    expect send("a", "skip\n") == "ok\n" and current().id == "e2" and picked_ids() == "e3"
    expect send("a", "skip\n") == "ok\n" and current().id == "e3" and picked_ids() == ""
  })
}

// e1 is bob's copy of the song that ann has as e2.
fn add_shared_song() {
  _ = send("a", "name bob\nadd t1\nname ann\nadd t1\nadd t6\nadd t11\n")
}

test "a pick ends when someone else's copy of its song starts, which wakes a waiter" {
  with_server(() => {
    add_shared_song()
    expect send("a", "play\nshuffle on\npick e2\n") == "ok\nok\nok\n"
    expect start_tracks("skip", 2).map(play => play.id).sorted() == ["e3", "e4"]
    expect picked_ids() == "e2"

    version = current_version()
    expect send("w", "wait shuffle\n") == ""
    expect send("a", "skip\n") == "ok\n" and current().id == "e1"
    expect receive("w") == "changed\tshuffle\nversion\t{version + 1}\nok\n"
    expect picked_ids() == ""
  })
}

test "with shuffle off, a pick ends at the next start of its song too" {
  with_server(() => {
    add_shared_song()
    expect send("a", "pick e2\nplay\n") == "ok\nok\n" and current().id == "e1"
    expect picked_ids() == ""
    expect send("a", "pick e2\n") == "ok\n" and picked_ids() == "e2"
    expect send("a", "skip\n") == "ok\n" and current().id == "e2" and picked_ids() == ""
  })
}

test "a pick of the song that's playing outlasts the removal of the copy that started" {
  with_server(() => {
    _ = send("a", "name ann\nadd t1\nname bob\nadd t1\n")
    expect send("a", "play\npick e2\nremove e1\n") == "ok\nok\nok\n"
    expect current().id == "e1" and picked_ids() == "e2"
    expect send("a", "skip\n") == "ok\n" and current().id == "e2" and picked_ids() == ""
  })
}

test "a pick leaves the queue with its entry, and a failed list makes none" {
  with_server(() => {
    add_three_each()
    expect send("a", "pick e2\npick e5\nremove e2\n") == "ok\nok\nok\n" and picked_ids() == "e5"
    expect send("a", "pick e2\n") == "error no-such-entry: that entry isn't in the queue\n"
    expect send("a", "list\npick e6\nremove e9\nend\n")
      == "error no-such-entry: command 2: that entry isn't in the queue\n"
    expect picked_ids() == "e5"
    expect send("a", "clear\npicks\n") == "ok\nok\n"
  })
}

test "a pick wakes a waiter, and picking it again changes nothing" {
  with_server(() => {
    add_three_each()
    first = current_version()
    expect send("w", "wait shuffle\n") == ""
    expect send("c", "pick e2\n") == "ok\n"
    expect receive("w") == "changed\tshuffle\nversion\t{first + 1}\nok\n"
    expect send("c", "pick e2\n") == "ok\n" and current_version() == first + 1
  })
}

test "replacing or ending a pick is a change to shuffle, and keeping it isn't" {
  (request, topics) = each(
    ("pick e2", "shuffle"),
    ("play", "player shuffle"),
    ("remove e1", "queue shuffle"),
    ("clear", "queue shuffle"),
    ("move e1 6", "queue"),
    ("remove e2", "queue"),
    ("pick e1", ""),
    ("list\npick e2\npick e1\nend", ""),
  )
  with_server(() => {
    add_three_each()
    _ = send("a", "pick e1\npick e5\n")
    rows = send("w", "{request}\nwait\nping\n")
    expect rows.lines().filter_map(row => row.strip_prefix("changed\t")).join(" ") == topics
  })
}

test "a list that makes a pick and then plays it isn't a change to shuffle" {
  with_server(() => {
    _ = send("a", "name ann\nadd t1\nadd t6\n")
    first = current_version()
    expect send("w", "list\npick e1\nplay\nend\nwait\n")
      == "ok\nchanged\tplayer\nversion\t{first + 1}\nok\n"
    expect picked_ids() == ""
  })
}

test "callers who pick and remove at once leave one pick, which is in the queue" {
  with_server(() => {
    add_three_each()
    requests = ["pick e1\n", "pick e2\n", "pick e5\n", "remove e5\n"]
    _ = simulate(only: [], () => tasks.map_index(4, i => send("caller-{i}", requests[i])))
    expect picked_ids() is "e1" | "e2"
  })
}
