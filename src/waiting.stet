// Wait mode, in which a connection sleeps until something changes.
import server/listener { Connection, EndReason }
import ./changes { Topic, Watcher }
import ./reply
import ./state
import ./wire { Outbox }

// A caller that has closed its sending side may be listening, as nc and socat do, or may be gone.
// Only a write can tell, so after this long it's sent a reply with no news.
const half_closed_timeout = 10m

// Such a wait also ends once `limit` newer ones have begun, so that callers who have gone can't
// fill the server.
pub shared port HalfClosed = Tickets { take_next, has_expired }

pub type Tickets { limit: Int, issued: Int = 0 }

pub fn new_tickets(limit: Int) -> Tickets { Tickets { limit } }

fn Tickets.take_next(edit self) -> Int {
  @issued += 1
  @issued
}

fn Tickets.has_expired(self, ticket: Int) -> Bool { @issued - ticket >= @limit }

// Sleeps until one of the topics has news or the caller begins a request, and returns the reply.
pub fn wait(
  edit connection: Connection,
  edit watcher: Watcher,
  topics: [Topic],
  since: Size?,
) -> Text {
  // Any `since` is applied first, as the caller gave it.
  claim before Watcher.resume(_, _, named, version) { named == topics and since == version }
  claim before Watcher.take_news(_, log, named) {
    named == topics
      and (since is none or Watcher.resume returned _)
      and last state.change_log returned latest
      and identical(latest, log)
  }

  // Whatever is counted as told is in the reply.
  claim Watcher.take_news.calls.size <= 1
  claim every Watcher.take_news(_, _, _) returned told { succeeds and result == reply.news(told) }
  claim if succeeds { Watcher.take_news called or Watcher.resume failed _ }

  if since is some(version) {
    watcher.resume(state.change_log(), topics, version) catch reason {
      return reply.refused(reason)
    }
  }

  sleep(edit connection, watcher, topics) catch :closed {
    wait_half_closed(edit connection, watcher, topics)
  }

  reply.news(watcher.take_news(state.change_log(), topics))
}

fn sleep(edit connection: Connection, watcher: Watcher, topics: [Topic]) {
  loop {
    skip_whitespace(edit connection)
    if connection.buffered_size() > 0 or has_news(watcher, topics) { return }
    wire.wait_for_input_or(edit connection, state.changed, () => has_news(watcher, topics))
    if Outbox.has_lost_reply() { return }
  }
}

// Drops blank lines, or as much of one as has arrived. Unlike `skip`, a read lets other tasks run,
// so a flood of them holds nobody up.
fn skip_whitespace(edit connection: Connection) {
  size = connection.buffered_size() - connection.buffered().trim_start().size
  _ = connection.read_exact(size)
}

// This kind of wait doesn't notice a shutdown, or its ticket expiring, so it looks every second.
fn wait_half_closed(edit connection: Connection, watcher: Watcher, topics: [Topic]) {
  deadline = Clock.monotonic() + half_closed_timeout
  ticket = HalfClosed.take_next()
  while not has_news(watcher, topics) and Clock.monotonic() < deadline {
    if HalfClosed.has_expired(ticket) { return }
    if listener.is_draining() { fail EndReason.draining }
    _ = connection.wait_for(state.changed, 1s, () => has_news(watcher, topics))
  }
}

fn has_news(watcher: Watcher, topics: [Topic]) -> Bool {
  not watcher.news(state.change_log(), topics).is_empty()
}
