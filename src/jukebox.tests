// Compares the jukebox with a plain model, over long random runs of commands, time, waits and
// restarts.
import random
import ./catalog
import ./queue { Edit, Entry }

// The queue is a row of entries, with a mark where play goes on from when shuffle is off.
type Slot = entry(Entry) | mark

type Model {
  slots: List<Slot> = [:mark],
  added_count: Int = 0,
  current: Entry? = none,
  seconds_left: Int = 0,
  is_paused: Bool = false,
  is_shuffled: Bool = false,
  plays: List<Entry> = [],   // all that has ever started
  round_start: Int = 0,      // where in `plays` this round began
  added_at: List<Int> = [],  // how many had started when each entry was added
  picks: Map<Person, Int> = Map(),
}

fn Model.entries(self) -> List<Entry> {
  @slots.filter_map(slot => if slot is :entry(entry) { entry } else { none })
}

fn Model.slot_of(self, id: Int) -> Int? {
  @slots.find_where(slot => slot is :entry(entry) and entry.id == id)
}

fn Model.insert(edit self, entry: Entry, position: Int) {
  slot = @entries().get(position).map(next => @slot_of(next.id) else panic("it's queued"))
  @slots.insert(slot else @slots.size, :entry(entry))
}

fn Model.mark_after(edit self, id: Int) {
  @slots.retain(slot => slot is not :mark)
  @slots.insert((@slot_of(id) else panic("it's queued")) + 1, :mark)
}

// Returns false for a refusal.
fn Model.change(edit self, change: Edit, caller: Person) -> Bool {
  entries = @entries()
  match change {
    :add(track, position) => {
      if (position else 0) > entries.size { return false }
      @added_count += 1
      @added_at.push(@plays.size)
      @insert(Entry { id: @added_count, track, owner: caller }, position else entries.size)
    }
    :remove(id) => {
      _ = @slots.remove(@slot_of(id) else return false)
      @picks.retain((_, picked) => picked != id)
    }
    :move(id, position) => {
      entry = entries.first_where(each_entry => each_entry.id == id) else return false
      if (entries.get(position) else return false) == entry { return true }
      @slots.retain(slot => slot != :entry(entry))
      @insert(entry, position)
      if @current == entry { @mark_after(id) }
    }
    :clear => {
      @slots = [:mark]
      @picks.clear()
    }
    :pick(id) => {
      entry = entries.first_where(each_entry => each_entry.id == id) else return false
      @picks[entry.owner] = id
    }
  }

  true
}

// Shuffle may choose, so the model is told what the real player went on to, and judges that.
fn Model.start_next(edit self, chosen: Entry?) {
  entries = @entries()
  if entries.is_empty() {
    @current = none
    @is_paused = false
    return
  }

  if @current is none or entries.all(entry => @has_heard(entry)) { @round_start = @plays.size }
  mark = @slots.find(:mark) else panic("there's always a mark")
  entry = if @is_shuffled {
    chosen else panic("shuffle stopped")
  } else {
    entries[mark % entries.size]
  }

  if @is_shuffled {
    @expect_fair(entry)
    @expect_best(entry)
  }

  @current = entry
  @seconds_left = catalog.track(entry.track).length.seconds()
  @plays.push(entry)
  copies = entries.filter(other => other.track == entry.track).map(other => other.id)
  @picks.retain((_, picked) => not copies.has(picked))
  @mark_after(entry.id)
}

fn Model.has_heard(self, entry: Entry) -> Bool {
  @plays[@round_start..].any(play => play.track == entry.track)
}

// Whether this entry's track has played since the earliest of its entries was added.
fn Model.is_repeat(self, entry: Entry) -> Bool {
  @entries().any(same => {
    same.track == entry.track
      and @plays[@added_at[same.id - 1]..].any(play => play.track == entry.track)
  })
}

fn Model.last_play_of(self, person: Person) -> Int {
  @plays.find_last_where(play => play.owner == person) else -1
}

fn Model.expect_fair(self, chosen: Entry) {
  unheard = @entries().filter(entry => not @has_heard(entry))
  expect unheard.has(chosen)
  if @is_repeat(chosen) { expect unheard.all(entry => @is_repeat(entry)) }

  rivals = unheard.filter(entry => @is_repeat(entry) == @is_repeat(chosen))
  expect rivals.all(entry => @last_play_of(chosen.owner) <= @last_play_of(entry.owner))
  if @plays.last() is some(last) and is_same_artist(last, chosen) {
    expect rivals.all(entry => entry.owner != chosen.owner or is_same_artist(last, entry))
  }

  // If its owner's pick was due, that was only passed over to keep an artist from playing twice.
  if rivals.first_where(entry => @picks.get(chosen.owner) == entry.id) is some(pick)
      and pick != chosen {
    expect @plays.last() is some(last)
      and is_same_artist(last, pick)
      and not is_same_artist(last, chosen)
  }
}

// Among the songs that the rules allow, the look-ahead decides, and then whether a song was among
// the last five to start. In a longer queue the look-ahead may give up, so there's no one right
// answer.
fn Model.expect_best(self, chosen: Entry) {
  if @picks.get(chosen.owner) == chosen.id or @entries().size > 7 { return }
  expect @rank(chosen) == @allowed().map(entry => @rank(entry)).min()
}

// The lowest is the best.
fn Model.rank(self, entry: Entry) -> (Bool, (Int, Int), Bool) {
  is_last = @plays.last()?.track == entry.track
  is_recent = @plays.last_items(5).any(play => play.track == entry.track)
  (is_last, @fewest_clashes_after(entry), is_recent)
}

fn Model.allowed(self) -> List<Entry> {
  unheard = @entries().filter(entry => not @has_heard(entry))
  first = unheard.map(entry => @place_in_line(entry)).min()
  unheard.filter(entry => @place_in_line(entry) == first)
}

fn Model.place_in_line(self, entry: Entry) -> (Bool, Int, Int) {
  (@is_repeat(entry), @last_play_of(entry.owner), @clashes_with(entry))
}

fn Model.clashes_with(self, next: Entry) -> Int {
  if @plays.last() is some(last) and is_same_artist(last, next) { 1 } else { 0 }
}

// How often an artist has to play twice running in the rest of the round, and as the next opens.
fn Model.fewest_clashes_after(self, entry: Entry) -> (Int, Int) {
  var later = copy self
  later.plays.push(entry)
  outcomes = later.allowed().map(next => {
    (in_round, at_opening) = later.fewest_clashes_after(next)
    (later.clashes_with(next) + in_round, at_opening)
  })

  if outcomes.min() is some(fewest) { return fewest }
  later.round_start = later.plays.size
  (0, later.clashes_with(later.allowed()[0]))
}

fn is_same_artist(a: Entry, b: Entry) -> Bool { (a.track - 1) / 5 == (b.track - 1) / 5 }

fn Model.run(edit self, command: Command, caller: Person, chosen: Entry?) -> Bool {
  match command {
    :change_queue(change) => return @change(change, caller)
    :play => {
      if @current is none { @start_next(chosen) }
      @is_paused = false
      return @current is not none
    }
    :pause => @is_paused = @current is not none
    :skip(only_id) => {
      if @current is none or (only_id is not none and only_id != @current?.id) { return false }
      @start_next(chosen)
    }
    :set_shuffle(is_on) => @is_shuffled = is_on
  }

  true
}

fn Model.expect_same(self, real: Player, now: MonotonicTime) {
  expect real.queue.entries == @entries() and real.is_shuffled == @is_shuffled
  expect real.queue.picks() == @entries().filter(entry => @picks.get(entry.owner) == entry.id)
  expect real.playback.current() == @current
  expect (real.playback is :paused(_, _)) == @is_paused
  if real.playback.ends_at() is some(end) { expect end - now == 1s * @seconds_left }
}

fn random_command(edit rng: random.Rng, model: Model) -> Command {
  entries = model.entries()
  id = if rng.chance(0.9) and rng.choice(entries) is some(entry) { entry.id } else { 99 }
  position = rng.below(entries.size + 2)
  track = [1, 2, 3, 6, 7, 56, 57, 58][rng.below(8)]
  match rng.below(38) {
    0..=4 => :change_queue(:add(track, none))
    5..=8 => :change_queue(:add(track, position))
    9..=12 => :change_queue(:remove(id))
    13..=17 => :change_queue(:move(id, position))
    18 => :change_queue(:clear)
    19..=22 => :play
    23 => :pause
    24..=27 => :skip(none)
    28 => :skip(id)
    29..=34 => :change_queue(:pick(id))
    else => :set_shuffle(rng.chance(0.6))
  }
}

// Runs a list on the jukebox, and its commands one by one on the model.
fn run_both(
  edit real: Jukebox,
  edit model: Model,
  commands: [Command],
  caller: Person,
  now: MonotonicTime,
) {
  var stepped = copy real.player, draft = model
  for index, command in commands {
    _ = stepped.apply(command, caller, now) catch _ { none }
    if not draft.run(command, caller, stepped.playback.current()) {
      expect real.run(commands, caller, now) fails Refused { index: at, .. } and at == index
      return
    }
  }

  expect real.run(commands, caller, now)
    == List.filled_by(draft.added_count - model.added_count, i => model.added_count + i + 1)
  model = draft
}

// The time mustn't go past the end of a track that's playing.
fn pass_time(edit real: Jukebox, edit model: Model, edit now: MonotonicTime, seconds: Int) {
  now += 1s * seconds
  real.catch_up(now)
  if model.current is not none and not model.is_paused {
    model.seconds_left -= seconds
    if model.seconds_left == 0 { model.start_next(real.player.playback.current()) }
  }
}

test "the jukebox agrees with a plain model, and a wait misses no change" (seed: u64) {
  var rng = random.new(seed), real = new(seed, 0), model = Model {}
  var now = MonotonicTime.distant_past() + 1h
  var watcher = changes.new_watcher(0), untold = Set<Topic>()
  for _ in 0..200 {
    before = real.player
    earlier_picks = model.picks
    if rng.chance(0.8) {
      commands = List.filled_by(rng.between(1, 3), _ => random_command(edit rng, model))
      run_both(edit real, edit model, commands, ["ann", "bob", "cat"][rng.below(3)], now)
    } else {
      seconds = if rng.chance(0.5) { 1 } else { max(model.seconds_left, 1) }
      pass_time(edit real, edit model, edit now, seconds)
    }

    model.expect_same(real.player, now)
    if before.queue.entries != real.player.queue.entries { untold.add(:queue) }
    if before.playback != real.player.playback { untold.add(:player) }
    if before.is_shuffled != real.player.is_shuffled { untold.add(:shuffle) }
    if earlier_picks != model.picks { untold.add(:shuffle) }

    topics = Topic.all.filter(_ => rng.chance(0.3))
    expect watcher.take_news(real.log, topics).topics == topics.filter(topic => untold.has(topic))
    untold.retain(topic => not topics.has(topic))
  }
}

fn restarted(before: Jukebox, stopped_at: MonotonicTime, seed: u64, now: MonotonicTime) -> Jukebox {
  saved = bytes.encode(before.snapshot(stopped_at))
  snapshot = bytes.try_decode<Snapshot>(saved) else panic("a snapshot didn't read back")
  restore(snapshot.for_next_run(0), seed, now)
}

// The model isn't told of the restarts.
test "the jukebox agrees with a plain model, however often it's restarted" (seed: u64) {
  var rng = random.new(seed), real = new(seed, 0), model = Model {}
  var now = MonotonicTime.distant_past() + 1h
  for _ in 0..200 {
    match rng.below(4) {
      0 => {
        (stopped_at, version) = (now, real.log.version)
        now = MonotonicTime.distant_past() + 1h * rng.between(1, 99)  // A reboot resets the clock.
        real = restarted(real, stopped_at, rng.next(), now)
        expect changes.new_watcher(version).news(real.log, Topic.all) == Topic.all
      }
      1 => pass_time(edit real, edit model, edit now, rng.between(1, max(model.seconds_left, 1)))
      else => {
        command = random_command(edit rng, model)
        run_both(edit real, edit model, [command], ["ann", "bob", "cat"][rng.below(3)], now)
      }
    }

    model.expect_same(real.player, now)
  }
}

test "a snapshot is inconsistent if its queue never had the entry that played" {
  now = MonotonicTime.distant_past()
  var real = new(1, 0)
  empty = real.snapshot(now).player
  _ = real.run([:change_queue(:add(1, none)), :play], "ann", now)
  played = real.snapshot(now).player

  mixed = each(
    SavedPlayer { ..empty, playback: played.playback },
    SavedPlayer { ..empty, history: played.history },
  )
  expect not mixed.is_consistent()
}

// This doesn't go by the rule's idea of a round.
test "under shuffle, no track of a fixed queue gets two plays ahead of another" (seed: u64) {
  var rng = random.new(seed), real = new(seed, 0), plays = Map<Int, Int>()
  now = MonotonicTime.distant_past()
  for _ in 0..rng.between(1, 20) {
    track = rng.between(1, 15)
    _ = real.run([:change_queue(:add(track, none))], "p{rng.below(4)}", now)
    plays[track] = 0
  }

  _ = real.run([:set_shuffle(true), :play], none, now)
  for _ in 0..60 {
    entry = real.player.playback.current() else panic("shuffle stopped")
    expect plays.get(entry.track) == plays.values().min()
    plays.increment(entry.track)
    _ = real.run([:skip(none)], none, now)
  }
}
