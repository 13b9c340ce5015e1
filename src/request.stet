// What a caller may send, and how a line is read as that.
import unicode
import ./catalog { TrackId }
import ./changes { Topic }
import ./player { Command }
import ./queue { Edit, Person }

const max_name_size = 64

pub type Request =
  | ping
  | search(words: List<Text>)
  | name(Person)
  | show_queue
  | show_picks
  | status
  | command(Command)
  | begin_list
  | end_list
  | cancel_list
  | wait(topics: List<Topic>, since: Size?)

// A line that breaks the protocol. It ends the connection, so that the rest of a script that has
// gone wrong isn't run.
pub data BadRequest { message: Text }

table Verb | usage: Str {
  ping     | "ping"
  search   | "search [WORD...]"
  name     | "name NAME"
  queue    | "queue"
  add      | "add TRACK [POSITION]"
  remove   | "remove ENTRY"
  move     | "move ENTRY POSITION"
  clear    | "clear"
  status   | "status"
  play     | "play"
  pause    | "pause"
  skip     | "skip [ENTRY]"
  shuffle  | "shuffle on|off"
  pick     | "pick ENTRY"
  picks    | "picks"
  list     | "list"
  end      | "end"
  cancel   | "cancel"
  wait     | "wait [TOPIC...] [since VERSION]"
}

// Returns none for a blank line.
pub fn parse(line: [u8]) -> Request? {
  text = line.utf8() else fail BadRequest { message: "a line has to be UTF-8" }
  words = text.words().list()
  verb = Verb.from_name(try words.first()) else fail BadRequest { message: "unknown command" }
  request = parse_arguments(verb, words[1..])
    else fail BadRequest { message: "usage: {verb.usage}" }
  request
}

fn parse_arguments(verb: Verb, arguments: [Str]) -> Request? {
  match (verb, arguments) {
    (:ping, []) => :ping
    (:search, _) => :search(unicode.words(arguments.join(" ")).map(word => Text(word)))
    (:name, [name]) => :name(parse_name(name))
    (:queue, []) => :show_queue
    (:add, [track]) => edit_request(:add(parse_track(track), none))
    (:add, [track, place]) => edit_request(:add(parse_track(track), parse_position(place)))
    (:remove, [entry]) => edit_request(:remove(parse_entry(entry)))
    (:move, [entry, place]) => edit_request(:move(parse_entry(entry), parse_position(place)))
    (:clear, []) => edit_request(:clear)
    (:status, []) => :status
    (:play, []) => :command(:play)
    (:pause, []) => :command(:pause)
    (:skip, []) => :command(:skip(none))
    (:skip, [entry]) => :command(:skip(parse_entry(entry)))
    (:shuffle, ["on"]) => :command(:set_shuffle(true))
    (:shuffle, ["off"]) => :command(:set_shuffle(false))
    (:pick, [entry]) => edit_request(:pick(parse_entry(entry)))
    (:picks, []) => :show_picks
    (:list, []) => :begin_list
    (:end, []) => :end_list
    (:cancel, []) => :cancel_list
    (:wait, [.., "since", version]) =>
      :wait(parse_topics(arguments[..arguments.size - 2]), parse_version(version))
    (:wait, _) => :wait(parse_topics(arguments), none)
    else => none
  }
}

fn edit_request(change: Edit) -> Request { :command(:change_queue(change)) }

// Ann and ann are one person. Everyone sees a name, so it mustn't be able to break up a row.
fn parse_name(word: Str) -> Person {
  name = unicode.name_key(word)
  is_printable = name.char_list().all(char => not char.is_unsafe_to_print() and not char.is_space())
  if is_printable and 1 <= name.size <= max_name_size { return name }
  fail BadRequest { message: "a name is one printable word of at most {max_name_size} bytes" }
}

fn parse_track(word: Str) -> TrackId {
  if number_after("t", word) is some(number) and TrackId.of(number) is some(id) { return id }
  fail BadRequest { message: "a track is t1 to t{catalog.track_count}" }
}

fn parse_entry(word: Str) -> Int {
  number_after("e", word) else fail BadRequest { message: "an entry is written like e7" }
}

// Callers count positions from 1.
fn parse_position(word: Str) -> Size {
  if number_after("", word) is some(number) and Size.of(number - 1) is some(index) { return index }
  fail BadRequest { message: "a position is a number from 1" }
}

// No words mean every topic. The result has each topic once, in a fixed order.
fn parse_topics(words: [Str]) -> List<Topic> {
  if words.any(word => Topic.from_name(word) is none) {
    fail BadRequest { message: "the topics are {Topic.all.map(topic => topic.name).join(", ")}" }
  }

  Topic.all.filter(topic => words.is_empty() or words.has(topic.name))
}

fn parse_version(word: Str) -> Size {
  if number_after("", word) is some(number) and Size.of(number) is some(version) { return version }
  fail BadRequest { message: "a version is a number from 0" }
}

fn number_after(prefix: Str, word: Str) -> Int? {
  Int.of(try (try word.strip_prefix(prefix)).to_u64())
}
