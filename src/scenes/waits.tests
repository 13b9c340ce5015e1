// Wait mode.
import tasks
import server/scenarios { checkpoint, close, wait, write_bytes }
import ./callers { current_version, receive, send, with_server }

with scenarios

test "a wait sleeps for as long as it takes, and reports what changed" {
  with_server(() => {
    first = current_version()
    expect send("w", "wait\n") == ""
    wait(1h, jumps: 10)
    expect receive("w") == ""
    _ = send("a", "name ann\nlist\nadd t1\nplay\nend\n")
    expect receive("w") == "changed\tqueue\nchanged\tplayer\nversion\t{first + 1}\nok\n"
    expect send("w", "ping\n") == "ok\n"  // The sleep didn't count as idle time.
  })
}

test "a change made before a wait is reported, and only once" {
  with_server(() => {
    first = current_version()
    _ = send("w", "ping\n")
    _ = send("a", "name ann\nadd t1\n")
    expect send("w", "status\nwait\n").ends_with("ok\nchanged\tqueue\nversion\t{first + 1}\nok\n")
    expect send("w", "wait\n") == ""
  })
}

test "a wait for one topic keeps the others for later" {
  with_server(() => {
    first = current_version()
    _ = send("w", "wait player\n")
    _ = send("a", "name ann\nadd t1\n")
    expect receive("w") == ""
    _ = send("a", "play\n")
    expect receive("w") == "changed\tplayer\nversion\t{first + 2}\nok\n"
    expect send("w", "wait\n") == "changed\tqueue\nversion\t{first + 2}\nok\n"
  })
}

test "a caller that reconnects can wait from the version that it last saw" {
  with_server(() => {
    first = current_version()
    _ = send("a", "name ann\nadd t1\nplay\n")
    expect send("w", "wait since {first + 1}\n") == "changed\tplayer\nversion\t{first + 2}\nok\n"
    expect send("x", "wait since {first + 2}\n") == "" and send("y", "wait\n") == ""
    expect send("z", "wait since {first + 3}\n")
      == "error no-such-version: this server hasn't reached that version\n"
  })
}

test "a reply's version only covers the topics that its wait named" {
  with_server(() => {
    first = current_version()
    _ = send("w", "ping\n")
    _ = send("a", "name ann\nadd t1\nplay\n")
    expect send("w", "wait player\n") == "changed\tplayer\nversion\t{first + 2}\nok\n"
    close("w")

    // The queue changed before the player, so it's asked for from the old connection's greeting.
    expect send("w", "wait player queue since {first + 2}\n") == ""
    expect send("x", "wait queue since {first}\n") == "changed\tqueue\nversion\t{first + 2}\nok\n"
  })
}

test "since leaves other topics alone, and one that's refused changes nothing" {
  with_server(() => {
    first = current_version()
    _ = send("w", "ping\n")
    _ = send("a", "name ann\nadd t1\nplay\nshuffle on\n")
    expect send("w", "wait since {first + 4}\n").starts_with("error no-such-version")
    expect send("w", "wait queue since {first + 3}\nping\n") == "version\t{first + 3}\nok\nok\n"
    expect send("w", "wait\n") == "changed\tplayer\nchanged\tshuffle\nversion\t{first + 3}\nok\n"
  })
}

test "the end of a track wakes a waiter, even one that followed a pause" {
  with_server(() => {
    first = current_version()
    _ = send("a", "name ann\nadd t59\nplay\npause\n")
    wait(1m)
    resumed = checkpoint()
    _ = send("a", "play\n")
    _ = send("w", "wait\n")
    expect write_bytes("w", "", 1m).bytes() == "changed\tplayer\nversion\t{first + 5}\nok\n"
    expect 20_000 <= checkpoint().at - resumed.at <= 20_200
  })
}

test "a skip to a shorter track brings the next wake forward" {
  with_server(() => {
    first = current_version()
    _ = send("a", "name ann\nadd t10\nadd t57\nplay\n")
    skipped = checkpoint()
    _ = send("a", "skip\n")
    _ = send("w", "wait\n")
    expect write_bytes("w", "", 1m).bytes() == "changed\tplayer\nversion\t{first + 5}\nok\n"
    expect 5000 <= checkpoint().at - skipped.at <= 5200
  })
}

test "a failed list wakes nobody, and another command ends a wait" {
  with_server(() => {
    first = current_version()
    _ = send("w", "wait\n")
    _ = send("a", "name ann\nlist\nadd t1\nremove e9\nend\nclear\npause\n")
    expect receive("w") == ""
    expect send("w", "ping\n") == "version\t{first}\nok\nok\n"
  })
}

test "a blank line doesn't end a wait, however it arrives" {
  pieces: List<Text> =
    each(["wait\n\n"], ["wait\n", " \t\r\n\n"], ["wait\r\n\r", "\n"], ["wait\n "])
  with_server(() => {
    first = current_version()
    for piece in pieces { expect send("w", piece) == "" }
    wait(1h, jumps: 10)
    expect receive("w") == ""
    _ = send("a", "shuffle on\n")
    expect receive("w") == "changed\tshuffle\nversion\t{first + 1}\nok\n"
    expect send("w", "ping\n") == "ok\n"
  })
}

test "a line that follows blank ones ends a wait, and is answered after it" {
  (line, answer) = each(("  ping", "ok\n"), ("dance", "error bad-request: unknown command\n"))
  with_server(() => {
    first = current_version()
    expect send("w", "wait\n\n") == ""
    expect send("w", "\n{line}\n") == "version\t{first}\nok\n{answer}"
  })
}

test "a change that races with the start of a wait is reported to every waiter" {
  with_server(() => {
    first = current_version()
    for i in 0..4 { _ = send("caller-{i}", "name p{i}\n") }
    answers = simulate(only: [], () => tasks.map_index(4, i => {
      send("caller-{i}", if i == 1 { "add t1\n" } else { "wait\n" })
    }))

    for i in [0, 2, 3] {
      expect answers[i] == "changed\tqueue\nversion\t{first + 1}\nok\n"
    }
  })
}
