// Handles one connection: it reads each request, and sends the reply.
import net
import tasks
import server/listener { Connection, EndReason }
import ./catalog
import ./changes
import ./jukebox { Refused }
import ./player { Command }
import ./queue { Person }
import ./reply
import ./request { BadRequest, Request }
import ./state
import ./storage { Storage }
import ./waiting
import ./wire { Outbox }

const max_line_size = 1024
const max_list_size = 2 * queue.max_entries  // room to replace a whole queue, entry by entry

// A save opens a file. If a crowd of callers could leave no room for that, it would end the server.
pub fn options(has_folder: Bool) -> listener.Options {
  listener.Options {
    idle_timeout: 10m,
    shutdown_timeout: 4s,
    files_per_connection: if has_folder { 1 } else { 0 },
    memory_per_connection: 128 << 10,
    limits: tasks.Limits { cpu: :per_slice(10s), memory: 16 << 20 },
  }
}

// Returning closes the connection, and failing has the listener call `send_goodbye`.
pub fn handle_connection(edit connection: Connection) {
  with Outbox = wire.new_outbox() {
    ending = answer_until_end(edit connection)

    // The last replies go out before any goodbye, and may themselves be lost.
    wire.flush(edit connection)

    // A loss outranks any other ending. It resets the connection, since a goodbye or a normal close
    // would tell the caller that it had been sent every reply.
    if Outbox.has_lost_reply() { fail EndReason.aborted }
    if ending is :goodbye(reason) { fail reason }
  }
}

// After a bad request, the error is the last reply, so there's no goodbye to send.
type Ending = bad_request | goodbye(EndReason)

fn answer_until_end(edit connection: Connection) -> Ending {
  answer_requests(edit connection) catch e {
    match e {
      BadRequest(bad) => {
        wire.send(edit connection, reply.error("bad-request", bad.message))
        :bad_request
      }
      tasks.CancelReason(_) => :goodbye(:draining)  // It was waiting behind a save.
      EndReason(reason) => :goodbye(reason)
    }
  }
}

fn answer_requests(edit connection: Connection) -> never {
  // The watcher starts before the greeting, so it covers whatever the caller could see afterward.
  version = state.change_log().version
  var watcher = changes.new_watcher(version), caller: Person? = none
  wire.send(edit connection, reply.greeting(version))

  loop {
    answer = match read_request(edit connection) {
      :ping => reply.ok()
      :search(words) => reply.tracks(catalog.search(words))
      :name(name) => {
        caller = name
        reply.ok()
      }
      :show_queue => state.look((shared, _) => reply.entries(shared.player.queue.entries))
      :show_picks => state.look((shared, _) => reply.picks(shared.player.queue.picks()))
      :status => state.look(reply.status)
      :command(command) => run_one(command, caller)
      :begin_list => run_list(edit connection, caller)
      :end_list | :cancel_list => fail BadRequest { message: "no list has begun" }
      :wait(topics, since) => waiting.wait(edit connection, edit watcher, topics, since)
    }

    wire.send(edit connection, answer)

    // Otherwise a reply would be held back until the requests that came with it had been saved.
    if Storage.is_on() { wire.flush(edit connection) }
  }
}

fn run_one(command: Command, caller: Person?) -> Text {
  reply.added(state.run([command], caller)) catch Refused(refused) { reply.refused(refused.reason) }
}

// List mode. Nothing is run until `end`, so a list holds nobody up while it arrives, and one that's
// cut off is just forgotten.
fn run_list(edit connection: Connection, caller: Person?) -> Text {
  // A list is run in one piece, with none left out, and only once its `end` has arrived.
  claim state.run.calls.size <= 1
  claim before state.run(list, person) {
    person == caller
      and last read_request returned :end_list
      and list.size == read_request.calls.size - 1
  }

  var commands = List<Command>()
  loop {
    invariant commands.size == read_request.calls.size

    match read_request(edit connection) {
      :command(command) if commands.size < max_list_size => commands.push(command)
      :command(_) => fail BadRequest { message: "a list holds at most {max_list_size} commands" }
      :end_list => break
      :cancel_list => return reply.ok()
      else => fail BadRequest { message: "that command can't be in a list" }
    }
  }

  reply.added(state.run(commands, caller)) catch Refused(refused) { reply.list_refused(refused) }
}

fn read_request(edit connection: Connection) -> Request {
  loop {
    if request.parse(wire.read_line(edit connection, max_line_size)) is some(next) { return next }
  }
}

// The listener calls this whenever a connection ends, unless handle_connection returned normally.
pub fn send_goodbye(socket: net.Conn, reason: EndReason) {
  goodbye = match reason {
    :full => reply.error("busy", "the server has no room for this connection")
    :idle => reply.error("idle", "the connection was silent for too long")
    :draining => reply.error("stopping", "the server is shutting down")
    :too_long => reply.error("bad-request", "a line may have at most {max_line_size} bytes")
    :stopped(_) | :closed | :aborted => return
  }

  _ = Net.write(socket, goodbye)
}
