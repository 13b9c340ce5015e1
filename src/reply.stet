// The text that callers are sent. A reply is any number of rows, whose fields are separated by
// tabs, and then a line that's `ok` or begins with `error`.
import ./catalog { TrackId }
import ./changes { News }
import ./jukebox { Jukebox, Refused }
import ./queue { Entry }
import ./refusal { Refusal }

pub fn greeting(version: Size) -> Text { "music-queue\t{version}\n" }

pub fn ok(rows: [Text] = []) -> Text { rows.map(row => "{row}\n").join("") + "ok\n" }

pub fn error(code: Str, message: Str) -> Text { "error {code}: {message}\n" }

pub fn tracks(ids: [TrackId]) -> Text { ok(ids.map(id => "track\t{track_fields(id)}")) }

pub fn entries(queued: [Entry]) -> Text {
  ok(List.filled_by(queued.size, i => "entry\t{i + 1}\t{entry_fields(queued[i])}"))
}

pub fn picks(picked: [Entry]) -> Text {
  ok(picked.map(entry => "pick\te{entry.id}\t{entry.owner}"))
}

pub fn status(jukebox: Jukebox, now: MonotonicTime) -> Text {
  playback: List<Text> = match jukebox.player.playback {
    :stopped => ["state\tstopped"]
    :playing(entry, since) => track_status("playing", entry, now - since)
    :paused(entry, elapsed) => track_status("paused", entry, elapsed)
  }

  shuffle = if jukebox.player.is_shuffled { "on" } else { "off" }
  ok(playback + ["shuffle\t{shuffle}", "version\t{jukebox.log.version}"])
}

fn track_status(state: Str, entry: Entry, elapsed: Duration) -> List<Text> {
  ["state\t{state}", "current\t{entry_fields(entry)}", "elapsed\t{elapsed.seconds()}"]
}

pub fn news(told: News) -> Text {
  ok(told.topics.map(topic => "changed\t{topic.name}") + ["version\t{told.version}"])
}

pub fn added(ids: [Int]) -> Text { ok(ids.map(id => "added\te{id}")) }

pub fn refused(refusal: Refusal) -> Text { error(code_of(refusal), explain(refusal)) }

pub fn list_refused(refused: Refused) -> Text {
  error(code_of(refused.reason), "command {refused.index + 1}: {explain(refused.reason)}")
}

fn code_of(refusal: Refusal) -> Text { refusal.name.replace("_", "-") }

fn explain(refusal: Refusal) -> Text {
  match refusal {
    :no_name => "say who you are first, with name NAME"
    :no_such_entry => "that entry isn't in the queue"
    :no_such_position => "that position is past the end of the queue"
    :queue_full => "the queue holds at most {queue.max_entries} entries"
    :queue_empty => "the queue has nothing to play"
    :not_playing => "that track isn't playing"
    :no_such_version => "this server hasn't reached that version"
  }
}

fn entry_fields(entry: Entry) -> Text { "e{entry.id}\t{entry.owner}\t{track_fields(entry.track)}" }

fn track_fields(id: TrackId) -> Text {
  track = catalog.track(id)
  "t{id}\t{track.length.seconds()}\t{track.artist.title}\t{track.title}"
}
