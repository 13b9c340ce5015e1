// Editing the shared queue, and playing it with shuffle off.
import tasks
import server/scenarios { wait }
import ./callers { current_version, queued_ids, send, status, with_server }

with scenarios

test "callers share one queue, which shows who added each entry" {
  with_server(() => {
    expect send("a", "name Ann\nadd t2\n") == "ok\nadded\te1\nok\n"
    expect send("b", "name bob\nadd t56 1\n") == "ok\nadded\te2\nok\n"
    expect send("c", "queue\n")
      == "entry\t1\te2\tbob\tt56\t2\tFront Desk\tDoorbell\n"
        + "entry\t2\te1\tann\tt2\t214\tPaper Jam\tToner Low\nok\n"
    expect send("c", "move e1 1\n") == "ok\n"
    expect queued_ids() == "e1 e2"
    expect send("c", "remove e1\n") == "ok\n"
    expect queued_ids() == "e2"
    expect send("c", "clear\nqueue\n") == "ok\nok\n"
  })
}

test "a refusal says why, and leaves the connection open" {
  with_server(() => {
    expect send("a", "add t1\n") == "error no-name: say who you are first, with name NAME\n"
    expect send("a", "remove e1\n") == "error no-such-entry: that entry isn't in the queue\n"
    expect send("a", "play\n") == "error queue-empty: the queue has nothing to play\n"
    expect send("a", "skip\n") == "error not-playing: that track isn't playing\n"
    expect send("a", "name ann\nadd t1 2\n")
      == "ok\nerror no-such-position: that position is past the end of the queue\n"
  })
}

test "of the callers who remove an entry at once, just one succeeds" {
  with_server(() => {
    _ = send("a", "name ann\nadd t1\nadd t2\n")
    answers = simulate(only: [], () => tasks.map_index(3, i => send("caller-{i}", "remove e1\n")))
    expect answers.count(answer => answer == "ok\n") == 1
    expect queued_ids() == "e2"
  })
}

test "the clock runs through the queue, and edits don't restart the current track" {
  with_server(() => {
    first = current_version()
    expect status("state") == "stopped"
    _ = send("a", "name ann\nadd t2\nadd t1\nplay\n")
    wait(100s)
    expect send("a", "add t3 1\nmove e1 1\nremove e1\nstatus\n")
      == "added\te3\nok\nok\nok\n"
        + "state\tplaying\ncurrent\te1\tann\tt2\t214\tPaper Jam\tToner Low\nelapsed\t100\n"
        + "shuffle\toff\nversion\t{first + 6}\nok\n"

    wait(120s)
    expect status("current") == "e3\tann\tt3\t243\tPaper Jam\tDuplex Heart"
    expect send("a", "pause\n") == "ok\n"
    wait(60s)
    expect status("state") == "paused" and status("elapsed") == "6"

    expect send("a", "clear\nskip\n") == "ok\nok\n"
    expect status("state") == "stopped"
  })
}

test "callers who skip the same entry at once skip just one track" {
  with_server(() => {
    _ = send("a", "name ann\nadd t1\nadd t2\nadd t3\nplay\n")
    answers = simulate(only: [], () => tasks.map_index(3, i => send("caller-{i}", "skip e1\n")))
    expect answers.count(answer => answer == "ok\n") == 1
    expect status("current") == "e2\tann\tt2\t214\tPaper Jam\tToner Low"
  })
}
