// The queue, each person's pick from it, and the edits that callers can make to those. It knows
// nothing of the playback clock.
//
// Picks are kept here because one has to end when its entry leaves. So `pick` is an `Edit`, and
// like any edit it can't touch the current track. The topics go by what a caller can see, and not
// by the kind of command: a pick changes what shuffle plays and no row of `queue`, so its topic is
// `shuffle`.
import bytes { Bytes }
import ./catalog { TrackId }
import ./refusal { Refusal }

pub const max_entries = 1000

pub type Person = Text

// An entry keeps its id wherever it's moved, and no id is used again. So an edit can't hit the
// wrong entry because someone else got in first.
pub data Entry { id: Int, track: TrackId, owner: Person }

// Positions here count from 0.
pub type Edit =
  | add(track: TrackId, position: Size?)
  | remove(id: Int)
  | move(id: Int, position: Size)
  | clear
  | pick(id: Int)

// The entries are a plain List, because edits go by position. Each change copies it, which takes
// microseconds at its limit.
pub type Queue {
  pub readonly entries: List<Entry> = [],
  pub readonly next_id: Int = 1,
  pub readonly started_id: Int? = none,  // the entry that was started last
  resume_at: Size = 0,  // the position after that entry, or where it was if it has been removed
  pub readonly picked_ids: Set<Int> = Set(),  // what people want shuffle to play on their turns
}
  claim @resume_at <= @entries.size
  claim @entries.size <= max_entries
  claim every entry in @entries { entry.id < @next_id }

  // allow(slow-guard): a queue is only read at startup, and its size has been tested by here.
  claim every i in 0..@entries.size {
    every j in 0..i { @entries[i].id != @entries[j].id }
  }

  // Play goes on from just after the entry that was started last, wherever edits have put it.
  claim @started_id is none or (@started_id is some(id) and id < @next_id)
  claim every i, entry in @entries {
    if @started_id == entry.id { @resume_at == i + 1 }
  }

  // A pick is always in the queue, and nobody has two.
  // allow(slow-guard): as above.
  claim every id in @picked_ids { @entries.any(entry => entry.id == id) }

  // allow(slow-guard): as above.
  claim every a in @entries {
    every b in @entries {
      if @picked_ids.has(a.id) and @picked_ids.has(b.id) and a.owner == b.owner { a.id == b.id }
    }
  }

  // No id is used again, since `add` takes `next_id`.
  claim every method { @next_id >= old @next_id }

pub Queue is Bytes

pub fn new() -> Queue { Queue {} }

// The position that plays next when shuffle is off. After the last entry comes the first.
pub fn Queue.next_in_order(self) -> Size {
  claim every i, entry in @entries {
    if @started_id == entry.id { result == (i + 1) % @entries.size }
  }

  if @resume_at < @entries.size { @resume_at } else { 0 }
}

// Everyone's picks, in the queue's order.
pub fn Queue.picks(self) -> List<Entry> { @entries.filter(entry => @picked_ids.has(entry.id)) }

pub fn Queue.pick_of(self, person: Person) -> Entry? {
  claim every entry: Entry {
    (result == entry)
      == (@entries.has(entry) and entry.owner == person and @picked_ids.has(entry.id))
  }

  @entries.first_where(entry => @picked_ids.has(entry.id) and entry.owner == person)
}

// Notes that the entry at this position is starting to play, and returns it. That ends every pick
// of its song.
pub fn Queue.start(edit self, position: Size) -> Entry {
  claim result == @entries[position] and @is_after_start(old self, result)

  entry = @entries[position]
  @started_id = entry.id
  @resume_at = position + 1
  copies = @entries.filter(other => other.track == entry.track)
  for other in copies { @picked_ids.swap_remove(other.id) }
  entry
}

// Returns the id of the entry that was added, if any.
pub fn Queue.apply(edit self, change: Edit, caller: Person?) -> Int? fails Refusal {
  claim if (old self).refusal(change, caller) is some(reason) {
    fails actual and actual == reason and identical(self, old self)
  } else {
    succeeds and @is_after(old self, change, caller, result)
  }

  // The entries that an edit doesn't name are all still there, once each and in the same order.
  claim if succeeds {
    match change {
      :add(_, _) => result is some(id) and others(@entries, id) == old @entries
      :remove(id) | :move(id, _) => others(@entries, id) == others(old @entries, id)
      :clear => true
      :pick(_) => @entries == old @entries
    }
  }

  match change {
    :add(track, position) => {
      owner = caller else fail Refusal.no_name
      return @add(track, owner, position else @entries.size)
    }
    :remove(id) => @remove(id)
    :move(id, position) => @move(id, position)
    :clear => {
      @entries.clear()
      @resume_at = 0
      @picked_ids.clear()
    }
    :pick(id) => @pick(id)
  }

  none
}

fn Queue.add(edit self, track: TrackId, owner: Person, position: Size) -> Int fails Refusal {
  spec before = old @entries
  claim succeeds == (position <= before.size < max_entries)
  claim if succeeds {
    result == old @next_id
      and @entries == before[..position] + [Entry { id: result, track, owner }] + before[position..]
  }

  if @entries.size >= max_entries { fail Refusal.queue_full }
  if position > @entries.size { fail Refusal.no_such_position }
  id = @next_id
  @next_id += 1
  @entries.insert(position, Entry { id, track, owner })
  if position < @resume_at { @resume_at += 1 }
  id
}

fn Queue.remove(edit self, id: Int) fails Refusal {
  claim succeeds == (old @entries).any(entry => entry.id == id)
  claim @entries == others(old @entries, id)

  position = @position_of(id) else fail Refusal.no_such_entry
  _ = @entries.remove(position)
  @picked_ids.swap_remove(id)
  if position < @resume_at { @resume_at -= 1 }
}

fn Queue.move(edit self, id: Int, position: Size) fails Refusal {
  claim succeeds == ((old @entries).any(entry => entry.id == id) and position < (old @entries).size)
  claim if succeeds {
    @entries[position].id == id and (old @entries).has(@entries[position])
  }

  claim others(@entries, id) == others(old @entries, id)

  origin = @position_of(id) else fail Refusal.no_such_entry
  if position >= @entries.size { fail Refusal.no_such_position }
  if position == origin { return }
  entry = @entries.remove(origin)
  spec rest = @entries
  prove others(rest, id) == others(old @entries, id)
  @entries.insert(position, entry)
  prove others(@entries, id) == others(rest, id)

  if @started_id == id {
    @resume_at = position + 1
  } else {
    if origin < @resume_at { @resume_at -= 1 }
    if position < @resume_at { @resume_at += 1 }
  }
}

fn Queue.pick(edit self, id: Int) fails Refusal {
  position = @position_of(id) else fail Refusal.no_such_entry
  if @pick_of(@entries[position].owner) is some(earlier) { @picked_ids.swap_remove(earlier.id) }
  @picked_ids.add(id)
}

fn Queue.position_of(self, id: Int) -> Size? { @entries.find_where(entry => entry.id == id) }

// Why this edit has to be refused, or none if it has to be made. The limit is written out on
// purpose, so that a slip in `max_entries` fails the proof.
pub spec fn Queue.refusal(self, change: Edit, caller: Person?) -> Refusal? {
  match change {
    :add(_, _) if caller is none => :no_name
    :add(_, _) if @entries.size == 1000 => :queue_full
    :add(_, some(position)) if position > @entries.size => :no_such_position
    :remove(id) | :move(id, _) | :pick(id) if @entries.all(entry => entry.id != id) =>
      :no_such_entry
    :move(_, position) if position >= @entries.size => :no_such_position
    else => none
  }
}

// Whether this is what `before` should become by this edit, which returned `added_id`.
pub spec fn Queue.is_after(
  self,
  before: Queue,
  change: Edit,
  caller: Person?,
  added_id: Int?,
) -> Bool {
  if not @has_picks_after(before, change) { return false }

  @next_id >= before.next_id and (added_id is not none) == (change is :add(_, _)) and match change {
    :add(track, place) => {
      position = place else before.entries.size
      id = before.next_id
      added_id == id
        and @next_id > id
        and caller is some(owner)
        and position <= before.entries.size
        and @entries
          == before.entries[..position] + [Entry { id, track, owner }] + before.entries[position..]
    }
    :remove(id) => @entries == others(before.entries, id)
    :move(id, position) => @entries.get(position) is some(moved)
      and moved.id == id
      and before.entries.has(moved)
      and others(@entries, id) == others(before.entries, id)
    :clear => @entries.is_empty()
    :pick(_) => identical(self, Queue { ..before, picked_ids: @picked_ids })
  }
}

// Whether each entry that's still queued is a pick just if it should be after this edit.
spec fn Queue.has_picks_after(self, before: Queue, change: Edit) -> Bool {
  every entry in @entries {
    @picked_ids.has(entry.id) == match change {
      :pick(id) if @entries.any(named => named.id == id and named.owner == entry.owner) =>
        entry.id == id
      else => before.picked_ids.has(entry.id)
    }
  }
}

// Whether this is what `before` should become when `entry` starts to play.
pub spec fn Queue.is_after_start(self, before: Queue, entry: Entry) -> Bool {
  @entries == before.entries
    and @next_id == before.next_id
    and @started_id == entry.id
    and @entries.get(@resume_at - 1) == entry
    and every other in @entries {
      @picked_ids.has(other.id) == (before.picked_ids.has(other.id) and other.track != entry.track)
    }
}

spec fn others(entries: [Entry], id: Int) -> [Entry] { entries.filter(entry => entry.id != id) }
