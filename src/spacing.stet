// Chooses among the entries that shuffle allows, by looking ahead through the round. Without that,
// tracks by A, A and B could start with B, and leave the two by A together. It only chooses among
// fair entries, so a mistake here can't break a rule of shuffle.stet.
//
// A "clash" is an artist playing twice running.
import ./catalog { Artist, TrackId }
import ./queue { Entry, Person }
import ./shuffle { History }

// The search is exponential, and other callers wait for it. So it stops trying alternatives once it
// has looked at this many songs, for one choice and for all of them.
const effort_per_choice = 2000
const total_effort = 30_000

// An entry that's still to play. A number stands for the owner, so that songs are cheap to copy.
data Song { track: TrackId, artist: Artist, owner: Int, last_turn: Int, is_repeat: Bool }

// Songs of one kind lead to the same clashes, so only one of each is tried. A track that someone
// else has queued too is a kind of its own, since playing it also takes it from them.
data Kind { owner: Int, artist: Artist, shared_track: TrackId? }

// Returns the first of `choices` that leads to the fewest clashes that the search can find.
pub fn best_choice(history: History, queued: [Entry], choices: [Entry]) -> Entry {
  require not choices.is_empty()
  claim choices.has(result)

  var owners = Map<Person, Int>()
  repeats = history.repeats(queued)
  unplayed = history.unplayed(queued)
  songs = Set.of(unplayed.map(entry => song_of(entry, history, repeats, edit owners))).keys()

  var best = 0, fewest = songs.size, spent = 0, tried = Set<Kind>()
  for index, choice in choices {
    song = song_of(choice, history, repeats, edit owners)
    if not tried.add(kind_of(song, songs)) { continue }

    var effort = 0
    clashes = fewest_clashes(songs_after(songs, song), song.artist, fewest, edit effort)
    if clashes < fewest {
      best = index
      fewest = clashes
    }

    spent += effort
    if fewest == 0 or spent >= total_effort { break }
  }

  choices[best]
}

fn song_of(
  entry: Entry,
  history: History,
  repeats: Set<TrackId>,
  edit owners: Map<Person, Int>,
) -> Song {
  next_number = owners.size
  Song {
    track: entry.track,
    artist: catalog.artist_of(entry.track),
    owner: owners.get_or_insert(entry.owner, next_number),
    last_turn: history.last_turn(entry.owner),
    is_repeat: repeats.has(entry.track),
  }
}

fn kind_of(song: Song, songs: [Song]) -> Kind {
  is_shared = songs.any(other => other.track == song.track and other.owner != song.owner)
  shared_track = if is_shared { song.track } else { none }
  Kind { owner: song.owner, artist: song.artist, shared_track }
}

// The fewest clashes that were found in any fair order of `songs`, or `to_beat` if that's no more.
// allow(may-not-terminate): each level removes a track, and the catalog only has so many.
fn fewest_clashes(songs: [Song], previous: Artist, to_beat: Int, edit effort: Int) -> Int {
  if songs.is_empty() { return 0 }
  effort += songs.size
  counts = tracks_by_artist(songs)
  unavoidable = unavoidable_clashes(counts, previous)
  if to_beat <= unavoidable { return to_beat }

  // The artist with the most tracks left is the hardest to separate, and is tried first.
  var next = next_songs(songs, previous)
  next.sort_by_int(song => -counts[Int(song.artist)])

  var fewest = to_beat, tried = Set<Kind>()
  for song in next {
    if not tried.add(kind_of(song, songs)) { continue }
    clash = if song.artist == previous { 1 } else { 0 }
    later = fewest_clashes(songs_after(songs, song), song.artist, fewest - clash, edit effort)
    fewest = min(fewest, clash + later)
    if fewest <= unavoidable or effort >= effort_per_choice { break }
  }

  fewest
}

// What `History.choices` would allow.
fn next_songs(songs: [Song], previous: Artist) -> List<Song> {
  turn = songs.map(song => (song.is_repeat, song.last_turn)).min()
  in_turn = songs.filter(song => turn == (song.is_repeat, song.last_turn))
  other_artists = in_turn.filter(song => song.artist != previous)
  if other_artists.is_empty() { in_turn } else { other_artists }
}

// What's left of the round once `played` has had its turn.
fn songs_after(songs: [Song], played: Song) -> List<Song> {
  latest_turn = songs.map(song => song.last_turn).max() else panic("`played` is among the songs")
  var rest = songs.filter(song => song.track != played.track)
  for edit song in rest {
    if song.owner == played.owner { song.last_turn = latest_turn + 1 }
  }

  rest
}

// How many different tracks each artist has, by the artist's position.
fn tracks_by_artist(songs: [Song]) -> List<Int> {
  var counts = List.filled(Artist.all.size, 0), is_counted = [false; catalog.track_count]
  for song in songs {
    if not is_counted[song.track - 1] { counts[Int(song.artist)] += 1 }
    is_counted[song.track - 1] = true
  }

  counts
}

// No order can do better than this, since it takes another artist's track to fill each gap between
// an artist's own.
fn unavoidable_clashes(counts: [Int], previous: Artist) -> Int {
  total = counts.sum()
  var clashes = 0
  for artist in Artist.all {
    own = counts[Int(artist)]
    gaps = if artist == previous { own } else { own - 1 }
    clashes = max(clashes, gaps - (total - own))
  }

  clashes
}
