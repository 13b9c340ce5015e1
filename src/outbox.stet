// A connection's replies. Sending one never fails, so the requests behind it are run even if the
// caller has gone. They're written straight to the socket, because a `Connection` refuses to read
// once a write of its own has failed.
import net
import tasks

const write_timeout = 60s
const max_unsent_size = 64 << 10

// Once a reply has been lost, so are all the later ones.
pub type Outbox { socket: net.ConnId, unsent: Text = "", pub readonly has_lost_reply: Bool = false }

pub fn new(socket: net.ConnId) -> Outbox { Outbox { socket } }

// This may hold the reply back, to share a write with the next. So flush before waiting.
pub fn Outbox.send(edit self, reply: Str) {
  @unsent.add(reply)
  if @unsent.size >= max_unsent_size { @flush() }
}

pub fn Outbox.flush(edit self) {
  text = replace(edit @unsent, "")
  if text.is_empty() or @has_lost_reply { return }
  outcome = tasks.idle_write_timeout(write_timeout, () => Net.write(@socket, text))
  @has_lost_reply = outcome is not :sent
}
