// What shuffle's rules add up to over many tracks. The public lemmas only count plays, as a
// listener would, so they would catch a rule that was itself unfair.
part of shuffle

// Tracks that played in a row from one queue, with `histories[i]` just before `plays[i]`.
pub spec data Run { queued: List<Entry>, plays: List<Entry>, histories: List<History> }

pub spec fn Run.keeps_rules(self) -> Bool {
  @histories.size == @plays.size + 1 and every i, entry in @plays {
    @histories[i].is_fair(@queued, entry)
      and @histories[i + 1].is_after(@histories[i], @queued, entry)
  }
}

// In a newly loaded queue, whatever played before it, no track plays a second time until mine has
// played.
pub proof fn all_play_before_any_repeats(run: Run, mine: Entry, first: Int, second: Int) {
  require run.keeps_rules(), run.queued.has(mine), 0 <= first < second < run.plays.size
  require run.queued.all(entry => not run.histories[0].has_played(entry))
  require run.plays[first].track == run.plays[second].track
  claim run.plays[..second].any(play => play.track == mine.track)

  if run.plays[..second].all(play => play.track != mine.track) {
    mine_stays_ahead_of_repeats(run, mine, second)
  }
}

// From the start of a round, when both tracks have been heard or neither has, one never gets two
// plays ahead of the other.
pub proof fn no_track_gets_ahead(run: Run, a: Entry, b: Entry) {
  require run.keeps_rules(), run.queued.has(a), run.queued.has(b)
  require run.histories[0].heard.has(a.track) == run.histories[0].heard.has(b.track)
  claim run.plays.count(play => play.track == a.track)
    <= run.plays.count(play => play.track == b.track) + 1

  earlier_rounds_are_even(run, a, b, run.plays.size)
}

// If I still have a track to play, nobody gets two turns without my getting one between them,
// unless mine is a repeat and theirs isn't.
pub proof fn nobody_passes_me_twice(run: Run, mine: Entry) {
  require run.keeps_rules(), run.queued.has(mine), 2 <= run.plays.size <= 1000
  require run.plays[0].owner == run.plays[run.plays.size - 1].owner

  spec last = run.histories[run.plays.size - 1]

  require not last.heard.has(mine.track)
  require last.is_new(run.queued, mine.track)
    or not last.is_new(run.queued, run.plays[run.plays.size - 1].track)

  claim run.plays.any(play => play.owner == mine.owner)

  if run.plays.all(play => play.owner != mine.owner) {
    first_owner_stays_behind(run, mine.owner, run.plays.size - 1)
  }
}

// Until mine plays, either it's left in the round and so goes before any repeat, or no repeat is.
proof fn mine_stays_ahead_of_repeats(run: Run, mine: Entry, n: Int) {
  require run.keeps_rules(), run.queued.has(mine), 0 <= n <= run.plays.size
  require run.queued.all(entry => not run.histories[0].has_played(entry))
  require run.plays[..n].all(play => play.track != mine.track)

  spec history = run.histories[n]
  claim every entry in run.queued {
    history.has_played(entry) == run.plays[..n].any(play => play.track == entry.track)
  }

  claim if history.heard.has(mine.track) {
    every entry in run.queued {
      if history.has_played(entry) { history.heard.has(entry.track) }
    }
  }

  if n > 0 { mine_stays_ahead_of_repeats(run, mine, n - 1) }
}

proof fn earlier_rounds_are_even(run: Run, a: Entry, b: Entry, n: Int) {
  require run.keeps_rules(), run.queued.has(a), run.queued.has(b)
  require run.histories[0].heard.has(a.track) == run.histories[0].heard.has(b.track)
  require 0 <= n <= run.plays.size
  claim run.plays_in_earlier_rounds(a.track, n) == run.plays_in_earlier_rounds(b.track, n)

  if n > 0 { earlier_rounds_are_even(run, a, b, n - 1) }
}

spec fn Run.plays_in_earlier_rounds(self, track: TrackId, n: Int) -> Int {
  require 0 <= n <= @plays.size < @histories.size

  in_this_round = if @histories[n].heard.has(track) { 1 } else { 0 }
  @plays[..n].count(play => play.track == track) - in_this_round
}

proof fn first_owner_stays_behind(run: Run, me: Person, n: Int) {
  require run.keeps_rules(), 1 <= n <= run.plays.size, n <= 1000
  require run.plays.all(play => play.owner != me)

  spec turns_before = run.histories[0].turn_count
  claim run.histories[n].turn_count == turns_before + n
  claim run.histories[n].last_turn(me) <= turns_before
  claim run.histories[n].last_turn(run.plays[0].owner) > turns_before

  if n > 1 { first_owner_stays_behind(run, me, n - 1) }
}
