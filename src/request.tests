import ./reply

expect parse(" \t") is none
expect parse("  search  a\tb ") == :search(["a", "b"])
expect parse("dance") fails BadRequest { message: "unknown command" }
expect parse("ping pong") fails BadRequest { message: "usage: ping" }
expect parse([0xff]) fails BadRequest { message: "a line has to be UTF-8" }

expect parse("add t60") == :command(:change_queue(:add(60, none)))
expect parse("add t1 1") == :command(:change_queue(:add(1, 0)))
expect parse("move e7 3") == :command(:change_queue(:move(7, 2)))
expect parse("pick") fails BadRequest { message: "usage: pick ENTRY" }
expect parse("picks e1") fails BadRequest { message: "usage: picks" }
expect parse("wait") == :wait(Topic.all.map(topic => topic), none)
expect parse("wait player queue player since 7") == :wait([:queue, :player], 7)
expect parse("wait since") fails BadRequest { .. }
expect parse("wait since -1") fails BadRequest { .. }
expect parse("add t1\u{a0}1") fails BadRequest { message: "a track is t1 to t60" }
expect parse("search\u{a0}rain") fails BadRequest { message: "unknown command" }
expect parse("name ZOË") == :name("zoë")

test "a number that's out of range, or of the wrong kind, is rejected" {
  line = each(
    "add t0",
    "add t61",
    "add e1",
    "add 1",
    "add t1 0",
    "move e1 -1",
    "remove t1",
    "pick t1",
    "remove e9223372036854775808",
    "move e1 9223372036854775807",
  )
  expect parse(line) fails BadRequest { .. }
}

test "a name can't be blank or long, or hold anything that could break a row" {
  name = each("\u{a0}", "a\u{1b}[2J", "a\u{2028}b", "a\u{85}b", "a\0", "x".repeat(65))
  expect parse("name {name}") fails BadRequest { .. }
}

test "an accent makes a different name, whether it's joined to its letter or apart" {
  letter = each("a", "c", "e", "i", "I", "n", "U")
  accents = ["", "\u{300}", "\u{301}", "\u{303}", "\u{307}", "\u{308}", "\u{327}"]
  for mine in accents {
    for theirs in accents {
      is_same = parse(unicode.nfc("name Zo{letter}{mine}")) == parse("name Zo{letter}{theirs}")
      expect is_same == (mine == theirs)
    }
  }
}

test "any line is read or rejected without a panic" (verb: Verb, rest: List<u8>) {
  _ = parse(concat(["{verb.name} ", rest])) catch BadRequest(bad) {
    expect not bad.message.has('\n')
    none
  }
}

// A command as README.md says to write it.
fn line_for(command: Command) -> Text {
  match command {
    :change_queue(:add(track, none)) => "add t{track}"
    :change_queue(:add(track, some(position))) => "add t{track} {position + 1}"
    :change_queue(:remove(id)) => "remove e{id}"
    :change_queue(:move(id, position)) => "move e{id} {position + 1}"
    :change_queue(:clear) => "clear"
    :change_queue(:pick(id)) => "pick e{id}"
    :play => "play"
    :pause => "pause"
    :skip(none) => "skip"
    :skip(some(id)) => "skip e{id}"
    :set_shuffle(is_on) => if is_on { "shuffle on" } else { "shuffle off" }
  }
}

test "a command is read as it was written, unless its id is negative" (command: Command) {
  line = line_for(command)
  if line.has('-') {
    expect parse(line) fails BadRequest { message: "an entry is written like e7" }
  } else {
    expect parse(line) == :command(command)
  }
}

test "the version in a wait's reply is read back as since" (version: Size) {
  rows = reply.news(changes.News { topics: [:queue], version }).lines()
  written = rows[1].strip_prefix("version\t") else panic("the reply has no version")
  expect parse("wait queue since {written}") == :wait([:queue], version)
}
