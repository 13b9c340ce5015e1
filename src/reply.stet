// The text that callers are sent. A reply is any number of rows, whose fields are separated by
// tabs, and then a line that's `ok` or begins with `error`.
import ./catalog { TrackId }

pub fn ok(rows: [Text] = []) -> Text { rows.map(row => "{row}\n").join("") + "ok\n" }

pub fn error(code: Str, message: Str) -> Text { "error {code}: {message}\n" }

pub fn tracks(ids: [TrackId]) -> Text { ok(ids.map(id => "track\t{track_fields(id)}")) }

fn track_fields(id: TrackId) -> Text {
  track = catalog.track(id)
  "t{id}\t{track.length.seconds()}\t{track.artist.title}\t{track.title}"
}
