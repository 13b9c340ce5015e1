// Runs the built server, for what a simulation can't show: real sockets, speed and memory.
import exec
import net
import settings
import tasks

fn main() {
  program = Env.get("PROGRAM") else panic("PROGRAM isn't set")
  port = settings.port("PORT") else panic("PORT isn't set")
  command = exec.any_program(program, ["--listen", "127.0.0.1:{port}"])
  :started(server) = exec.start(command, exec.Start { output: :pipe, error: :inherit })
    else panic("the server didn't start")
  if Exec.stream(server, :output)?.next() is none { panic("the server didn't start") }

  first = read_greeting(net.connect("127.0.0.1", port))
  track_end_reaches_half_closed_waiter(port, first)
  one_change_wakes_many_waiters(port, first)
  largest_requests(port)

  // A shutdown ends that kind of wait too.
  sleeper = half_closed(port, "wait queue\n")
  _ = tasks.sleep(200ms)
  if exec.stop(server, :term, 10s) is not :exited(0) { panic("the server didn't stop cleanly") }
  check(read_reply(sleeper), "error stopping: the server is shutting down\n")
}

fn track_end_reaches_half_closed_waiter(port: net.Port, first: Int) {
  client = connect(port)
  check(ask(client, "name ann\n"), "ok\n")
  began = Clock.monotonic()
  check(ask(client, "list\nadd t56\nadd t1\nplay\nend\n"), "added\te1\nadded\te2\nok\n")
  request = "wait since {first + 1}\n"
  waiters = [half_closed(port, request), half_closed(port, "{request}\n")]
  for waiter in waiters {
    check(read_reply(waiter), "changed\tplayer\nversion\t{first + 2}\nok\n")
  }

  if Clock.monotonic() - began < 2s { panic("a track of two seconds ended early") }
}

fn one_change_wakes_many_waiters(port: net.Port, first: Int) {
  var waiters = List<net.Conn>()
  for _ in 0..300 { waiters.push(connect(port)) }
  for waiter in waiters { waiter.add("wait shuffle\n".bytes) }
  check(ask(connect(port), "shuffle on\n"), "ok\n")
  for waiter in waiters {
    check(read_reply(waiter), "changed\tshuffle\nversion\t{first + 3}\nok\n")
  }
}

// A full queue with an owner for each entry, and mostly one artist, is the most work for shuffle.
fn largest_requests(port: net.Port) {
  client = connect(port)
  check(ask(client, "clear\n"), "ok\n")
  for i in 0..1000 {
    check(ask(client, "name {i.zero_pad(64)}\n"), "ok\n")
    track = if i < 60 { i + 1 } else { i % 5 + 1 }
    check(ask(client, "add t{track}\n"), "added\te{i + 3}\nok\n")
  }

  check(ask(client, "add t1\n"), "error queue-full: the queue holds at most 1000 entries\n")
  if ask(client, "queue\n").lines().size != 1001 { panic("the queue isn't all there") }
  if ask(client, "search{" e".repeat(509)}\n").lines().size < 2 { panic("nothing was found") }
  time_list(client, "moves", "move e1002 1\nmove e1002 1000\n".repeat(1000))
  time_list(client, "skips", "skip\n".repeat(2000))

  time_list(client, "picks", List.filled_by(1000, i => "pick e{i + 3}\n").join("").repeat(2))
  rows = List.filled_by(1000, i => "pick\te{i + 3}\t{i.zero_pad(64)}\n")
  check(ask(client, "picks\n"), "{rows.join("")}ok\n")
  time_list(client, "skips through picks", "skip\n".repeat(2000))
}

fn time_list(client: net.Conn, label: Str, commands: Str) {
  began = Clock.monotonic()
  check(ask(client, "list\n{commands}end\n"), "ok\n")
  Log.line("the longest list of {label} took {Clock.monotonic() - began}")
}

// Sends a request and then closes the sending side, as `echo wait | nc -N` does.
fn half_closed(port: net.Port, request: Str) -> net.Conn {
  client = connect(port)
  client.add(request.bytes)
  Net.shutdown(client)
  client
}

fn connect(port: net.Port) -> net.Conn {
  client = net.connect("127.0.0.1", port)
  _ = read_greeting(client)
  client
}

// Returns the greeting's version.
fn read_greeting(client: net.Conn) -> Int {
  greeting = client.next() else panic("the connection was closed")
  greeting.strip_prefix("music-queue\t")?.trim_end().to_int() else panic("no greeting")
}

fn ask(client: net.Conn, request: Str) -> Text {
  client.add(request.bytes)
  read_reply(client)
}

fn read_reply(client: net.Conn) -> Text {
  var reply = List<u8>()
  while not is_whole(reply) {
    piece = tasks.limit_waits(60s, () => client.next()) else panic("the connection was closed")
    reply.extend(piece)
  }

  reply.utf8_lossy()
}

fn is_whole(reply: [u8]) -> Bool {
  reply.ends_with("\n")
    and (reply == "ok\n" or reply.ends_with("\nok\n") or reply.starts_with("error"))
}

fn check(actual: Str, expected: Str) {
  if actual != expected {
    Log.line("expected {expected}, but got {actual}")
    panic("wrong reply")
  }
}
