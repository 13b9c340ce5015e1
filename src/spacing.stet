// Shuffle's look-ahead, which sees through the round and to the first track of the next. Without
// it, tracks by A, A and B could start with B, and leave the two by A together. It only chooses
// among fair entries, so a mistake here can't make shuffle unfair.
//
// A "clash" is an artist playing twice running.
import ./catalog { Artist, TrackId }
import ./queue { Entry, Person }
import ./shuffle { History }

// The search is exponential, and other callers wait for it. So it stops trying alternatives once it
// has looked at this many songs, for one choice and for all of them.
const effort_per_choice = 2000
const total_effort = 30_000

// A clash that opens the next round costs less, since the queue may have changed by then.
const clash_cost = 2
const opening_clash_cost = 1

// An entry that's still to play. A number stands for the owner, so that songs are cheap to copy.
data Song { track: TrackId, artist: Artist, owner: Int, is_repeat: Bool }

// Songs of one kind lead to the same clashes, so only one of each is tried. A track that someone
// else has queued too is a kind of its own, since playing it also takes it from them.
data Kind { owner: Int, artist: Artist, shared_track: TrackId? }

type Search {
  next_round: List<Song>,
  last_turns: List<Int>,  // by owner, in the order of play that's being tried
  latest_turn: Int,
  effort: Int = 0,
}

// Returns the choice that leads to the fewest clashes that the search can find. `choices` is in
// order of preference, so of those that do equally well, the first wins.
pub fn first_with_fewest_clashes(history: History, queued: [Entry], choices: [Entry]) -> Entry {
  require not choices.is_empty()
  claim choices.has(result)

  var owners = Map<Person, Int>()
  repeats = history.repeats(queued)
  left = history.left_in_round(queued)
  songs = songs_of(left, repeats, edit owners)
  next_repeats = repeats.union(Set.of(songs.map(song => song.track)))
  next_round = songs_of(queued, next_repeats, edit owners)
  last_turns: List<Int> = owners.map((person, _) => history.last_turn(person))
  var search = Search { next_round, last_turns, latest_turn: history.turn_count }

  var best = 0, lowest = songs.size * clash_cost, spent = 0, tried = Set<Kind>()
  for index, choice in choices {
    song = song_of(choice, repeats, edit owners)
    if not tried.add(kind_of(song, songs)) { continue }

    search.effort = 0
    cost = search.cost_after(song, songs, lowest)
    if cost < lowest {
      best = index
      lowest = cost
    }

    spent += search.effort
    if lowest == 0 or spent >= total_effort { break }
  }

  choices[best]
}

fn songs_of(entries: [Entry], repeats: Set<TrackId>, edit owners: Map<Person, Int>) -> List<Song> {
  Set.of(entries.map(entry => song_of(entry, repeats, edit owners))).keys()
}

fn song_of(entry: Entry, repeats: Set<TrackId>, edit owners: Map<Person, Int>) -> Song {
  next_number = owners.size
  Song {
    track: entry.track,
    artist: catalog.artist_of(entry.track),
    owner: owners.get_or_insert(entry.owner, next_number),
    is_repeat: repeats.has(entry.track),
  }
}

fn kind_of(song: Song, songs: [Song]) -> Kind {
  is_shared = songs.any(other => other.track == song.track and other.owner != song.owner)
  shared_track = if is_shared { song.track } else { none }
  Kind { owner: song.owner, artist: song.artist, shared_track }
}

// The lowest cost of what's left of `songs` once `played` has had its turn.
fn Search.cost_after(edit self, played: Song, songs: [Song], to_beat: Int) -> Int {
  @latest_turn += 1
  earlier_turn = replace(edit @last_turns[played.owner], @latest_turn)
  cost = @lowest_cost(songs.filter(song => song.track != played.track), played.artist, to_beat)
  @last_turns[played.owner] = earlier_turn
  cost
}

// The lowest cost that was found in any fair order of `songs`, or at least `to_beat` if none is
// lower than that.
// allow(may-not-terminate): each level removes a track, and the catalog only has so many.
fn Search.lowest_cost(edit self, songs: [Song], previous: Artist, to_beat: Int) -> Int {
  if songs.is_empty() {
    @effort += @next_round.size
    must_clash = @next_songs(@next_round, previous).all(song => song.artist == previous)
    return if must_clash { opening_clash_cost } else { 0 }
  }

  @effort += songs.size
  counts = tracks_by_artist(songs)
  unavoidable = unavoidable_clashes(counts, previous) * clash_cost
  if to_beat <= unavoidable { return to_beat }

  // The artist with the most tracks left is the hardest to separate, and is tried first.
  var next = @next_songs(songs, previous)
  next.sort_by_int(song => -counts[Int(song.artist)])

  var lowest = to_beat, tried = Set<Kind>()
  for song in next {
    if not tried.add(kind_of(song, songs)) { continue }
    cost = if song.artist == previous { clash_cost } else { 0 }
    lowest = min(lowest, cost + @cost_after(song, songs, lowest - cost))
    if lowest <= unavoidable or @effort >= effort_per_choice { break }
  }

  lowest
}

// What `History.fair_entries` would allow, of the songs that are left in the round.
fn Search.next_songs(self, songs: [Song], previous: Artist) -> List<Song> {
  turn = songs.map(song => (song.is_repeat, @last_turns[song.owner])).min()
  in_turn = songs.filter(song => turn == (song.is_repeat, @last_turns[song.owner]))
  other_artists = in_turn.filter(song => song.artist != previous)
  if other_artists.is_empty() { in_turn } else { other_artists }
}

// How many different tracks each artist has, by the artist's position.
fn tracks_by_artist(songs: [Song]) -> List<Int> {
  var counts = List.filled(Artist.all.size, 0), is_counted = [false; catalog.track_count]
  for song in songs {
    if not is_counted[song.track - 1] { counts[Int(song.artist)] += 1 }
    is_counted[song.track - 1] = true
  }

  counts
}

// No order can do better than this, since it takes another artist's track to fill each gap between
// an artist's own.
fn unavoidable_clashes(counts: [Int], previous: Artist) -> Int {
  total = counts.sum()
  var clashes = 0
  for artist in Artist.all {
    own = counts[Int(artist)]
    gaps = if artist == previous { own } else { own - 1 }
    clashes = max(clashes, gaps - (total - own))
  }

  clashes
}
