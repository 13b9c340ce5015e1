// Handles one connection: it reads each request, and sends the reply.
import net
import tasks
import server/listener { Connection }
import ./catalog
import ./player { Command }
import ./queue { Person }
import ./reply
import ./request { BadRequest, Request }
import ./state

const max_line_size = 1024

pub const options: listener.Options = listener.Options {
  idle_timeout: 10m,
  shutdown_timeout: 4s,
  files_per_connection: 0,
  limits: tasks.Limits { cpu: :per_slice(10s), memory: 16 << 20 },
}

pub fn handle_connection(edit connection: Connection) {
  answer_requests(edit connection) catch BadRequest(bad) {
    connection.send(reply.error("bad-request", bad.message))
  }
}

fn answer_requests(edit connection: Connection) {
  var caller: Person? = none
  loop {
    answer = match read_request(edit connection) {
      :ping => reply.ok()
      :search(words) => reply.tracks(catalog.search(words))
      :name(name) => {
        caller = name
        reply.ok()
      }
      :show_queue => state.look((shared, _) => reply.entries(shared.queue.entries))
      :status => state.look(reply.status)
      :command(command) => run(command, caller)
    }

    connection.send(answer)
  }
}

fn run(command: Command, caller: Person?) -> Text {
  added = state.run(command, caller) catch refusal { return reply.refused(refusal) }
  reply.added(if added is some(id) { [id] } else { [] })
}

fn read_request(edit connection: Connection) -> Request {
  loop {
    connection.mark_idle()  // A shutdown doesn't wait for a connection that is between requests.
    if request.parse(connection.read_line(max_line_size)) is some(next) { return next }
  }
}

// The listener calls this whenever a connection ends, unless handle_connection returned normally.
pub fn send_goodbye(socket: net.Conn, reason: listener.EndReason) {
  goodbye = match reason {
    :full => reply.error("busy", "the server has no room for this connection")
    :idle => reply.error("idle", "the connection was silent for too long")
    :draining => reply.error("stopping", "the server is shutting down")
    :too_long => reply.error("bad-request", "a line may have at most {max_line_size} bytes")
    :stopped(_) | :closed | :aborted => return
  }

  _ = Net.write(socket, goodbye)
}
