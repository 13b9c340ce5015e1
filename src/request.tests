expect parse(" \t") is none
expect parse("  search  a\tb ") == :search(["a", "b"])
expect parse("dance") fails BadRequest { message: "unknown command" }
expect parse("ping pong") fails BadRequest { message: "usage: ping" }
expect parse([0xff]) fails BadRequest { message: "a line has to be UTF-8" }

test "any line is read or rejected without a panic" (verb: Verb, rest: List<u8>) {
  _ = parse(concat(["{verb.name} ", rest])) catch BadRequest(bad) {
    expect not bad.message.has('\n')
    none
  }
}
