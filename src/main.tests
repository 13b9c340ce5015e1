// These tests run the real main on a simulated network and clock, so a wait takes no time and a
// race can be repeated.
import server/scenarios { checkpoint, send_sigterm, wait, write_bytes }

with scenarios

fn with_server(scenario: fn()) {
  scenarios.run(main, settings: ["--listen", "127.0.0.1:8090"], scenario)
}

// Sends text on the named connection, which stays open, and returns what arrives within a second.
// A reply takes 100 ms of the simulated time.
fn send(connection: Str, text: Str) -> Text {
  write_bytes(connection, text, 1s).bytes().utf8_lossy()
}

fn receive(connection: Str) -> Text { send(connection, "") }

fn is_closed(connection: Str) -> Bool { write_bytes(connection, "", 1s).is_closed() }

test "a search lists the tracks that match" {
  with_server(() => {
    expect send("a", "search toner\r\n") == "track\tt2\t214\tPaper Jam\tToner Low\nok\n"
    expect send("a", "\nsearch polka\nping\n") == "ok\nok\n"
  })
}

test "a bad line closes the connection, and what follows it isn't run" {
  with_server(() => {
    answer = write_bytes("a", "dance\nping\n", 1s)
    expect answer.bytes() == "error bad-request: unknown command\n"
    expect answer.is_closed()

    expect send("b", "search {"x".repeat(1017)}\n") == "ok\n"
    expect send("b", "search {"x".repeat(1018)}\n")
      == "error bad-request: a line may have at most 1024 bytes\n"
  })
}

test "a silent caller is dropped after ten minutes" {
  with_server(() => {
    expect send("a", "ping\n") == "ok\n"
    wait(9m)
    expect not is_closed("a")
    wait(1m)
    expect receive("a") == "error idle: the connection was silent for too long\n"
  })
}

test "a shutdown doesn't wait for an idle caller" {
  with_server(() => {
    expect send("a", "ping\n") == "ok\n"
    since = checkpoint()
    send_sigterm()
    expect since.exit_codes() == [0]
    expect checkpoint().at - since.at < 1000
  })
}
