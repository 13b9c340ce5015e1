// Runs the built server, for what a simulation can't show: real sockets, speed and memory.
import exec
import net
import settings
import tasks

fn main() {
  program = Env.get("PROGRAM") else panic("PROGRAM isn't set")
  port = settings.port("PORT") else panic("PORT isn't set")
  command = exec.any_program(program, ["--listen", "127.0.0.1:{port}"])
  :started(server) = exec.start(command, exec.Start { output: :pipe, error: :inherit })
    else panic("the server didn't start")
  if Exec.stream(server, :output)?.next() is none { panic("the server didn't start") }

  track_end_reaches_half_closed_waiter(port)

  // A shutdown ends that kind of wait too.
  sleeper = half_closed(port, "wait queue\n")
  _ = tasks.sleep(200ms)
  if exec.stop(server, :term, 10s) is not :exited(0) { panic("the server didn't stop cleanly") }
  check(read_reply(sleeper), "error stopping: the server is shutting down\n")
}

fn track_end_reaches_half_closed_waiter(port: net.Port) {
  client = connect(port)
  check(ask(client, "name ann\n"), "ok\n")
  began = Clock.monotonic()
  check(ask(client, "list\nadd t56\nadd t1\nplay\nend\n"), "added\te1\nadded\te2\nok\n")
  check(read_reply(half_closed(port, "wait since 1\n")), "changed\tplayer\nversion\t2\nok\n")
  if Clock.monotonic() - began < 2s { panic("a track of two seconds ended early") }
}

// Sends a request and then closes the sending side, as `echo wait | nc -N` does.
fn half_closed(port: net.Port, request: Str) -> net.Conn {
  client = connect(port)
  client.add(request.bytes)
  Net.shutdown(client)
  client
}

fn connect(port: net.Port) -> net.Conn {
  client = net.connect("127.0.0.1", port)
  if not (client.next() else []).starts_with("music-queue\t") { panic("no greeting") }
  client
}

fn ask(client: net.Conn, request: Str) -> Text {
  client.add(request.bytes)
  read_reply(client)
}

fn read_reply(client: net.Conn) -> Text {
  var reply = List<u8>()
  while not is_whole(reply) {
    piece = tasks.limit_waits(60s, () => client.next()) else panic("the connection was closed")
    reply.extend(piece)
  }

  reply.utf8_lossy()
}

fn is_whole(reply: [u8]) -> Bool {
  reply.ends_with("\n")
    and (reply == "ok\n" or reply.ends_with("\nok\n") or reply.starts_with("error"))
}

fn check(actual: Str, expected: Str) {
  if actual != expected {
    Log.line("expected {expected}, but got {actual}")
    panic("wrong reply")
  }
}
