// Sends a connection's replies, and waits for its input. Sending never fails, so the requests
// behind a reply are run even if the caller has gone.
import net
import tasks
import server/listener { Connection }

const write_timeout = 60s
const max_unsent_size = 64 << 10

// Once a reply has been lost, a connection only stays open for the requests that are on their way.
const last_requests_timeout = 1s

// Each connection's task provides its own. It's a port because a record can't hold the listener's
// `Connection`, so the two would otherwise have to be passed everywhere as a pair.
pub port Outbox = Replies { add, take_unsent, note_loss, has_lost_reply }

// Once a reply has been lost, so are all the later ones.
pub type Replies { unsent: Text = "", is_lost: Bool = false }

pub fn new_outbox() -> Replies { Replies {} }

// Returns how many bytes are now waiting to be sent.
fn Replies.add(edit self, reply: Str) -> Size {
  @unsent.add(reply)
  @unsent.size
}

fn Replies.take_unsent(edit self) -> Text { replace(edit @unsent, "") }

fn Replies.note_loss(edit self) { @is_lost = true }

fn Replies.has_lost_reply(self) -> Bool { @is_lost }

// This may hold the reply back, to share a write with the next, but not past a wait for input.
pub fn send(edit connection: Connection, reply: Str) {
  if Outbox.add(reply) >= max_unsent_size { flush(edit connection) }
}

// This writes straight to the socket, because a `Connection` refuses to read once a write of its
// own has failed.
pub fn flush(edit connection: Connection) {
  text = Outbox.take_unsent()
  if text.is_empty() or Outbox.has_lost_reply() { return }
  outcome = tasks.idle_write_timeout(write_timeout, () => Net.write(connection.socket, text))
  if outcome is not :sent {
    Outbox.note_loss()
    connection.idle_timeout = last_requests_timeout
  }
}

pub fn read_line(edit connection: Connection, max_size: Int) -> List<u8> {
  if not connection.buffered().has('\n') { flush(edit connection) }
  connection.mark_idle()  // A shutdown doesn't wait for a connection that is between requests.
  connection.read_line(max_size)
}

// Sleeps until there's input, or `is_ready` is true after a wake of `key`. If a reply has been
// lost, nobody would hear what comes of it, so this returns at once.
pub fn wait_for_input_or(
  edit connection: Connection,
  key: tasks.Notify,
  is_ready: concurrent nonblocking fn() -> Bool,
) {
  flush(edit connection)
  if Outbox.has_lost_reply() { return }
  connection.mark_idle()  // Nor does a shutdown wait for a sleeper.
  _ = connection.wait_for_input_or(key, forever, is_ready)
}
