// Chooses what shuffle plays next. It plays the queue in rounds, and chooses one track at a time,
// so an edit never spoils a plan.
//
// The rules apply in this order, and each only chooses among what the ones before it left. The
// first four make an entry "fair":
//  1. Its track hasn't played in this round.
//  2. It isn't a repeat, unless they all are.
//  3. Its owner has waited longest.
//  4. It isn't by the artist who has just played, unless they all are.
//
// The next four find the "usual choice" among the fair entries, which settles whose turn it is:
//  5. It isn't the very track that has just played, unless they all are.
//  6. It leads to the fewest repeated artists, as far as spacing.stet looks ahead.
//  7. It wasn't among the last five to start, unless they all were.
//  8. Chance breaks any tie that's left.
//
// Last, that person's pick plays in its place, if the pick is fair.
part history, fairness

import bytes { Bytes }
import random
import ./catalog { Artist, TrackId }
import ./queue { Entry, Person, Queue }
import ./spacing

pub fn next_entry(history: History, queue: Queue, edit rng: random.Rng) -> Entry {
  usual = usual_choice(history, queue.entries, edit rng)
  pick = queue.pick_of(usual.owner) else return usual
  if history.fair_entries(queue.entries).has(pick) { pick } else { usual }
}

// What shuffle would play if nobody had a pick.
pub fn usual_choice(history: History, queued: [Entry], edit rng: random.Rng) -> Entry {
  claim history.is_fair(queued, result)

  var candidates = history.avoid_last_track(history.fair_entries(queued))

  // Rules 7 and 8 are an order of preference. It's settled before rule 6, because the look-ahead
  // tries the candidates in that order, and may not have time for them all.
  rng.shuffle(edit candidates)
  history.put_recent_last(edit candidates)
  spacing.first_with_fewest_clashes(history, queued, candidates)
}

// The entries that pass rules 1 to 4.
pub fn History.fair_entries(self, queued: [Entry]) -> List<Entry> {
  claim result.is_empty() == queued.is_empty()
  claim every entry in result { @is_fair(queued, entry) }
  claim every entry in queued {
    if @is_fair(queued, entry) { result.has(entry) }
  }

  due = @due(queued)
  longest_waiting = due.min_by(entry => @last_turn(entry.owner)) else return []
  turn = @last_turn(longest_waiting.owner)
  in_turn = due.filter(entry => @last_turn(entry.owner) == turn)

  other_artists = in_turn.filter(entry => @previous_artist() != catalog.artist_of(entry.track))
  if other_artists.is_empty() { in_turn } else { other_artists }
}

// The entries that pass rules 1 and 2.
fn History.due(self, queued: [Entry]) -> List<Entry> {
  claim result.is_empty() == queued.is_empty()
  claim every entry in result { queued.has(entry) and @is_due(queued, entry) }
  claim every entry in queued {
    if @is_due(queued, entry) { result.has(entry) }
  }

  left = @left_in_round(queued)
  repeats = @repeats(queued)
  new_entries = left.filter(entry => not repeats.has(entry.track))
  if new_entries.is_empty() { left } else { new_entries }
}

// Rule 5, which keeps a new round from opening with the track that closed the last.
pub fn History.avoid_last_track(self, take entries: List<Entry>) -> List<Entry> {
  claim result.is_empty() == (old entries).is_empty()
  claim every entry in result { (old entries).has(entry) }

  if entries.any(entry => @previous != entry.track) {
    entries.retain(entry => @previous != entry.track)
  }

  entries
}

// Rule 7. The sort is stable, so it keeps a random order among equals.
fn History.put_recent_last(self, edit entries: List<Entry>) {
  recent = @recent()
  entries.sort_by_int(entry => if recent.has(entry.track) { 1 } else { 0 })
}

// Whether `choice` may play next, as the people who queued the other entries would see it.
pub spec fn History.is_fair(self, queued: [Entry], choice: Entry) -> Bool {
  queued.has(choice) and @is_due(queued, choice) and every other in queued {
    if @is_due(queued, other) {
      // Nobody with a track to play has waited longer than its owner.
      @last_turn(choice.owner) <= @last_turn(other.owner)
        // It only repeats the artist if everything else in this turn would too.
        and if @repeats_artist(choice) and @last_turn(other.owner) == @last_turn(choice.owner) {
          @repeats_artist(other)
        }
    }
  }
}

// Whether this entry is left in the round, and isn't a repeat while one that's left is new.
spec fn History.is_due(self, queued: [Entry], entry: Entry) -> Bool {
  @is_left(queued, entry)
    and (@is_new(queued, entry.track) or every other in queued {
      if @is_left(queued, other) { not @is_new(queued, other.track) }
    })
}

spec fn History.is_left(self, queued: [Entry], entry: Entry) -> Bool {
  not @heard.has(entry.track) or not @has_unheard(queued)
}

spec fn History.repeats_artist(self, entry: Entry) -> Bool {
  @previous is some(track) and catalog.artist_of(track) == catalog.artist_of(entry.track)
}
