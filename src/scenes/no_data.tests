// Without `--data`, nothing outlasts the server.
import server/scenarios { close, kill, send_sigterm, start, wait }
import ./callers { send, with_server }

with scenarios

test "a restart empties the queue, and entry ids start again from e1" {
  with_server(() => {
    expect send("a", "name ann\nadd t1\n") == "ok\nadded\te1\nok\n"
    close("a")
    kill()
    start([])

    expect send("b", "queue\nname bob\nadd t2\n") == "ok\nok\nadded\te1\nok\n"
    expect send("a", "queue\n") == "entry\t1\te1\tbob\tt2\t214\tPaper Jam\tToner Low\nok\n"
  })
}

test "without --data, nothing is written" {
  with_server(() => {
    _ = send("a", "name annabel\nadd t56\nplay\n")
    wait(10s)
    send_sigterm()
    expect scenarios.count_writes_containing("annabel") == 0
  })
}
