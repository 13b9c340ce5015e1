// What a caller may send, and how a line is read as that.

pub type Request = ping | search(words: List<Text>)

// A line that breaks the protocol. It ends the connection, so that the rest of a script that has
// gone wrong isn't run.
pub data BadRequest { message: Text }

table Verb | usage: Str {
  ping     | "ping"
  search   | "search [WORD...]"
}

// Returns none for a blank line.
pub fn parse(line: [u8]) -> Request? {
  text = line.utf8() else fail BadRequest { message: "a line has to be UTF-8" }
  words = text.words().list()
  verb = Verb.from_name(try words.first()) else fail BadRequest { message: "unknown command" }
  request = parse_arguments(verb, words[1..])
    else fail BadRequest { message: "usage: {verb.usage}" }
  request
}

fn parse_arguments(verb: Verb, arguments: [Str]) -> Request? {
  match (verb, arguments) {
    (:ping, []) => :ping
    (:search, _) => :search(arguments.map(word => Text(word)))
    else => none
  }
}
