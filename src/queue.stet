// The queue, and the edits that callers can make to it. It knows nothing of the playback clock.
import ./catalog { TrackId }

pub const max_entries = 1000

pub type Person = Text

// An entry keeps its id wherever it's moved, and no id is used again. So an edit can't hit the
// wrong entry because someone else got in first.
pub data Entry { id: Int, track: TrackId, owner: Person }

// Positions here count from 0.
pub type Edit =
  | add(track: TrackId, position: Size?)
  | remove(id: Int)
  | move(id: Int, position: Size)
  | clear

pub type Refusal = no_name | no_such_entry | no_such_position | queue_full

pub type Queue { pub readonly entries: List<Entry> = [], pub readonly next_id: Int = 1 }
  claim @entries.size <= max_entries
  claim every entry in @entries { entry.id < @next_id }
  claim every i in 0..@entries.size {
    every j in 0..i { @entries[i].id != @entries[j].id }
  }

pub fn new() -> Queue { Queue {} }

// Returns the id of the entry that was added, if any.
pub fn Queue.apply(edit self, change: Edit, caller: Person?) -> Int? fails Refusal {
  match change {
    :add(track, position) => {
      owner = caller else fail Refusal.no_name
      return @add(track, owner, position else @entries.size)
    }
    :remove(id) => @remove(id)
    :move(id, position) => @move(id, position)
    :clear => @entries.clear()
  }

  none
}

fn Queue.add(edit self, track: TrackId, owner: Person, position: Size) -> Int fails Refusal {
  spec before = old @entries
  claim succeeds == (position <= before.size < max_entries)
  claim if succeeds {
    result == old @next_id
      and @entries == before[..position] + [Entry { id: result, track, owner }] + before[position..]
  }

  if @entries.size >= max_entries { fail Refusal.queue_full }
  if position > @entries.size { fail Refusal.no_such_position }
  id = @next_id
  @next_id += 1
  @entries.insert(position, Entry { id, track, owner })
  id
}

fn Queue.remove(edit self, id: Int) fails Refusal {
  claim succeeds == (old @entries).any(entry => entry.id == id)
  claim @entries == others(old @entries, id)

  position = @position_of(id) else fail Refusal.no_such_entry
  _ = @entries.remove(position)
}

fn Queue.move(edit self, id: Int, position: Size) fails Refusal {
  claim succeeds == ((old @entries).any(entry => entry.id == id) and position < (old @entries).size)
  claim if succeeds {
    @entries[position].id == id and (old @entries).has(@entries[position])
  }

  claim others(@entries, id) == others(old @entries, id)

  origin = @position_of(id) else fail Refusal.no_such_entry
  if position >= @entries.size { fail Refusal.no_such_position }
  entry = @entries.remove(origin)
  spec rest = @entries
  prove others(rest, id) == others(old @entries, id)
  @entries.insert(position, entry)
  prove others(@entries, id) == others(rest, id)
}

fn Queue.position_of(self, id: Int) -> Size? { @entries.find_where(entry => entry.id == id) }

spec fn others(entries: [Entry], id: Int) -> [Entry] { entries.filter(entry => entry.id != id) }
