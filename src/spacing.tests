import random
import ./samples { anns, entries_of }

// What shuffle gives the look-ahead to choose among.
fn candidates(history: History, queued: [Entry]) -> List<Entry> {
  history.avoid_last_track(history.fair_entries(queued))
}

// Plays the first round, and returns how often an artist followed themselves.
fn clashes_in_round(queued: [Entry], seed: u64) -> Int {
  history = shuffle.new_history()
  clashes_in(tracks_left(history, queued), history, queued, seed)
}

fn tracks_left(history: History, queued: [Entry]) -> Int {
  Set.of(history.left_in_round(queued).map(entry => entry.track)).size
}

fn clashes_in(play_count: Int, earlier: History, queued: [Entry], seed: u64) -> Int {
  var history = copy earlier, rng = random.new(seed), clashes = 0
  for _ in 0..play_count {
    var choices = candidates(history, queued)
    rng.shuffle(edit choices)
    entry = first_with_fewest_clashes(history, queued, choices)
    if history.previous_artist() == catalog.artist_of(entry.track) { clashes += 1 }
    history.record(queued, entry)
  }

  clashes
}

// Gives each of these a track of its own by that artist. An artist has five, and any more are left
// out.
fn entries_by_artist(wanted: [(Person, Artist)]) -> List<Entry> {
  var songs = List<(Str, Int)>(), used = [0; 12]
  for (owner, artist) in wanted {
    at = Int(artist)
    if used[at] == 5 { continue }
    used[at] += 1
    songs.push((owner, at * 5 + used[at]))
  }

  entries_of(songs)
}

// Tries every order in which people take turns. `played` is in the order of play.
fn can_be_separated(played: [Entry], left: [Entry]) -> Bool {
  left.is_empty() or left.any(entry => {
    is_in_turn = left.all(other => last_play(played, entry.owner) <= last_play(played, other.owner))
    is_clash = played.last() is some(last) and (last.track - 1) / 5 == (entry.track - 1) / 5
    is_in_turn
      and not is_clash
      and can_be_separated(played + [entry], left.filter(other => other != entry))
  })
}

fn last_play(played: [Entry], person: Person) -> Int {
  played.find_last_where(entry => entry.owner == person) else -1
}

// Tries every order that shuffle's own rules allow.
fn fewest_possible(play_count: Int, history: History, queued: [Entry]) -> Int {
  if play_count == 0 { return 0 }
  outcomes = candidates(history, queued).map(entry => {
    var next = copy history
    next.record(queued, entry)
    clash = if history.previous_artist() == catalog.artist_of(entry.track) { 1 } else { 0 }
    clash + fewest_possible(play_count - 1, next, queued)
  })

  outcomes.min() else panic("the queue is empty")
}

// A few songs, which people may share. Some may have played, before the rest were added.
fn small_queue(edit rng: random.Rng) -> (History, List<Entry>) {
  queued = List.filled_by(rng.between(2, 7), id => {
    Entry { id, track: [1, 2, 3, 6, 7, 8, 11][rng.below(7)], owner: "p{rng.below(3)}" }
  })

  var history = shuffle.new_history()
  early = queued[..rng.between(1, queued.size)]
  for _ in 0..rng.below(8) { history.record(early, early[rng.below(early.size)]) }
  (history, queued)
}

test "from any point, the rest of a small queue's round has the fewest clashes possible" (
  seed: u64,
) {
  var rng = random.new(seed)
  for _ in 0..20 {
    (history, queued) = small_queue(edit rng)
    left = tracks_left(history, queued)

    // That holds with the next round's first track, and without it.
    for count in [left, left + 1] {
      expect clashes_in(count, history, queued, seed) == fewest_possible(count, history, queued)
    }
  }
}

test "of the choices that do equally well, the first wins" {
  // Either of the first two entries can open, and the third has to come between them.
  queued = entries_of(anns([1, 2, 6]))
  (first, second) = each((queued[0], queued[1]), (queued[1], queued[0]))
  choices = [queued[2], first, second]
  expect first_with_fewest_clashes(shuffle.new_history(), queued, choices) == first
}

test "a lone track is saved to come between two by one artist" (seed: u64) {
  expect clashes_in_round(entries_of(anns([1, 2, 6])), seed) == 0
}

test "a choice leaves room for someone who only has one artist" (seed: u64) {
  songs = [("ann", 1), ("ann", 6), ("ann", 11), ("bob", 2), ("bob", 3)]
  expect clashes_in_round(entries_of(songs), seed) == 0
}

test "it matters which of an artist's songs I play, if someone else has queued one too" (
  seed: u64,
) {
  songs = [("ann", 9), ("ann", 10), ("bob", 3), ("cat", 3), ("cat", 2), ("cat", 6)]
  expect clashes_in_round(entries_of(songs), seed) == 0
}

test "a round doesn't end with the artist who has to open the next" (seed: u64) {
  queued = entries_of([("ann", 1), ("bob", 2), ("bob", 6), ("bob", 11)])
  expect clashes_in(12, shuffle.new_history(), queued, seed) == 0
}

test "songs that were added late are ordered to suit the repeats that follow them" (seed: u64) {
  queued = entries_of(anns([1, 6, 2, 11]))
  var history = shuffle.new_history(), rng = random.new(seed)
  for played in [0, 1, 1] { history.record(queued[..2], queued[played]) }

  // Both late songs go before the first entry, so the one that shares its artist has to lead.
  var choices = candidates(history, queued)
  rng.shuffle(edit choices)
  expect first_with_fewest_clashes(history, queued, choices) == queued[2]
}

test "in a small queue, artists are separated whenever any fair order does it" (seed: u64) {
  var rng = random.new(seed)
  for _ in 0..20 {
    wanted = List.filled_by(rng.between(2, 9), _ => ("p{rng.below(3)}", Artist.all[rng.below(3)]))
    queued = entries_by_artist(wanted)
    expect (clashes_in_round(queued, seed) == 0) == can_be_separated([], queued)
  }
}

test "one person's queue has the fewest clashes possible, however long it is" (seed: u64) {
  var rng = random.new(seed)
  artist_count = rng.between(1, 12)
  queued = entries_by_artist(
    List.filled_by(rng.between(1, 99), _ => ("ann", Artist.all[rng.below(artist_count)]))
  )
  most =
    Artist.all.map(artist => queued.count(entry => catalog.artist_of(entry.track) == artist)).max()
  expect clashes_in_round(queued, seed)
    == max(0, 2 * (most else panic("no artists")) - queued.size - 1)
}

test "the whole catalog, dealt among four people, plays without a clash" (seed: u64) {
  var rng = random.new(seed)
  queued = entries_by_artist(List.filled_by(60, i => ("p{rng.below(4)}", Artist.all[i / 5])))
  expect clashes_in_round(queued, seed) == 0
}
