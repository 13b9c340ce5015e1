// What shuffle remembers of the tracks that have played.
part of shuffle

// Anyone whose last turn is longer ago than this counts as new, so that names don't pile up.
const remembered_turns = 1000

// How many of the latest starts shuffle tries not to play again.
const recent_count = 5

// What has played, whether or not shuffle was on. It's kept by track and by person, and not in the
// entries, so removing a song and adding it again doesn't earn it a second play in the round.
//
// The recent tracks are in two fields because this is saved. Older folders have only `previous`,
// and still have to open with that track. `recent` and `push_recent` treat the two as one list.
pub type History {
  pub readonly heard: Set<TrackId> = Set(),  // in this round
  pub readonly previous: TrackId? = none,
  pub readonly turn_count: Size = 0,
  last_turns: Map<Person, Size> = Map(),
  played_up_to: Map<TrackId, Int> = Map(),  // the newest id in the queue when each last started
  before_previous: List<TrackId> = [],      // the recent tracks before `previous`, oldest first
}
  claim every _, turn in @last_turns { turn <= @turn_count }
  claim @before_previous.size < recent_count

pub History is Bytes

pub fn new_history() -> History { History {} }

// Turns count from 1, so someone who hasn't had one has waited longest.
pub fn History.last_turn(self, person: Person) -> Size { @last_turns.get(person) else 0 }

// Whether this entry's track has started since the entry was added. Ids only go up.
pub fn History.has_played(self, entry: Entry) -> Bool {
  @played_up_to.get(entry.track) is some(id) and entry.id <= id
}

// Whether every entry that would count as played, queued or not, has an id below this one.
pub fn History.has_played_only_ids_below(self, id: Int) -> Bool {
  claim result == every entry: Entry { entry.id < id or not @has_played(entry) }

  prove every track, newest in @played_up_to { @has_played(Entry { id: newest, track, owner: "" }) }
  @played_up_to.all((_, newest) => newest < id)
}

pub fn History.previous_artist(self) -> Artist? { @previous.map(track => catalog.artist_of(track)) }

// The last few tracks to start, oldest first.
pub fn History.recent(self) -> List<TrackId> {
  if @previous is some(track) { @before_previous + [track] } else { [] }
}

// Adds a track to the end of `recent`, and drops the oldest if there's no room.
fn History.push_recent(edit self, track: TrackId) {
  @before_previous = copy @recent().last_items(recent_count - 1)
  @previous = track
}

pub fn History.with_new_round(take self) -> History {
  // Nothing has been heard, but the turns and what played last are still remembered.
  claim result.heard.is_empty() and identical(result, History { ..old self, heard: result.heard })

  History { ..self, heard: Set() }
}

// Notes that `entry` is starting. If all of `queued` had been heard, it opens a new round.
pub fn History.record(edit self, queued: [Entry], entry: Entry) {
  claim @is_after(old self, queued, entry)

  if @is_round_over(queued) { @heard.clear() }
  @heard.add(entry.track)
  if queued.map(other => other.id).max() is some(newest) { @played_up_to[entry.track] = newest }
  @push_recent(entry.track)
  @turn_count += 1
  @last_turns[entry.owner] = @turn_count
  oldest = @turn_count - remembered_turns
  @last_turns.retain((_, turn) => turn > oldest)
}

// The entries that are still to play in this round, or all of them if the next track opens one.
pub fn History.left_in_round(self, queued: [Entry]) -> List<Entry> {
  if @is_round_over(queued) { return copy queued }
  queued.filter(entry => not @heard.has(entry.track))
}

// The tracks that have played since they were queued.
pub fn History.repeats(self, queued: [Entry]) -> Set<TrackId> {
  claim every track: TrackId { result.has(track) == not @is_new(queued, track) }

  Set.of(queued.filter(entry => @has_played(entry)).map(entry => entry.track))
}

fn History.is_round_over(self, queued: [Entry]) -> Bool {
  queued.all(entry => @heard.has(entry.track))
}

// Whether this track hasn't played since it was queued. Queuing it twice doesn't make it new.
spec fn History.is_new(self, queued: [Entry], track: TrackId) -> Bool {
  every entry in queued { entry.track != track or not @has_played(entry) }
}

// Whether this is what `before` should become when `entry` starts. Its numbers are README.md's, and
// are written out on purpose, so that a slip in one of the code's constants fails the proof.
pub spec fn History.is_after(self, before: History, queued: [Entry], entry: Entry) -> Bool {
  @previous == entry.track
    // The last five to start are remembered: four earlier ones, and this.
    and @recent() == before.recent().last_items(4) + [entry.track]
    // A track stays heard for as long as any queued track isn't.
    and every track: TrackId {
      @heard.has(track)
        == (track == entry.track or (before.heard.has(track) and before.has_unheard(queued)))
    }
    // Its own entries have now played, and no others have. Nor has any that's added later.
    and every other in queued {
      @has_played(other) == (other.track == entry.track or before.has_played(other))
    }
    and every later: Entry {
      if queued.all(other => other.id < later.id) and @has_played(later) {
        before.has_played(later)
      }
    }
    // The owner goes to the back of the line, and everyone else keeps their last turn until it's
    // 1000 turns old.
    and @turn_count == before.turn_count + 1
    and every person: Person {
      @last_turn(person)
        == if person == entry.owner {
          @turn_count
        } else if @turn_count - before.last_turn(person) < 1000 {
          before.last_turn(person)
        } else {
          0
        }
    }
}

spec fn History.has_unheard(self, queued: [Entry]) -> Bool {
  any entry in queued { not @heard.has(entry.track) }
}
