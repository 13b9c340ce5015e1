// The ways that a connection ends.
import net
import server/scenarios { checkpoint, send_sigterm, wait, write_bytes }
import ./callers { current_version, is_closed, queued_ids, receive, send, with_server }

with scenarios

test "a bad line closes the connection, and what follows it isn't run" {
  with_server(() => {
    first = current_version()
    answer = write_bytes("a", "dance\nping\n", 1s)
    expect answer.bytes() == "music-queue\t{first}\nerror bad-request: unknown command\n"
    expect answer.is_closed()

    expect send("b", "search {"x".repeat(1017)}\n") == "ok\n"
    expect send("b", "search {"x".repeat(1018)}\n")
      == "error bad-request: a line may have at most 1024 bytes\n"
  })
}

test "a caller who never reads has every line run, and is then dropped" {
  last_line = each("", "wait shuffle\n")
  with_server(() => {
    script = net.connect("127.0.0.1", 8090)
    script.add("name ann\n{"search\n".repeat(1000)}add t1\nlist\nadd t2\nend\n{last_line}")
    wait(59s)
    expect queued_ids() == ""  // There's no room for more replies, and it may yet read them.
    wait(5s)
    expect queued_ids() == "e1 e2"
    expect Net.write(script, "clear\n") is :closed
  })
}

test "a silent caller is dropped after ten minutes" {
  with_server(() => {
    expect send("a", "ping\n") == "ok\n"
    wait(9m)
    expect not is_closed("a")
    wait(1m)
    expect receive("a") == "error idle: the connection was silent for too long\n"
  })
}

test "a shutdown doesn't wait for a caller that's idle, waiting or partway through a list" {
  with_server(() => {
    expect send("b", "wait\n") == "" and send("c", "list\nclear\n") == ""
    expect send("a", "ping\n") == "ok\n"
    expect send("d", "wait\n") == "" and send("d", "\n") == ""
    since = checkpoint()
    send_sigterm()
    expect since.exit_codes() == [0]
    expect checkpoint().at - since.at < 1000
    for name in ["a", "b", "c", "d"] {
      expect receive(name) == "error stopping: the server is shutting down\n"
    }
  })
}
