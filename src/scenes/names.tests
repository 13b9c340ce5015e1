// Which names are the same person.
import server/scenarios
import ./callers { current, send, with_server }

with scenarios

test "Zoë and Zoe are two people, each with a turn of their own" {
  with_server(() => {
    expect send("a", "name Zoë\nadd t1\n") == "ok\nadded\te1\nok\n"
    expect send("b", "name Zoe\nadd t6\n") == "ok\nadded\te2\nok\n"
    expect send("b", "queue\n")
      == "entry\t1\te1\tzoë\tt1\t187\tPaper Jam\tTray Two Is Empty\n"
        + "entry\t2\te2\tzoe\tt6\t132\tThe Standups\tNo Blockers\nok\n"

    // Every artist is different, so only taking turns makes the owners alternate.
    _ = send("a", "add t11\nadd t16\nadd t21\n")
    _ = send("b", "add t26\nadd t31\nadd t36\nplay\nshuffle on\n")
    var owners = List<Text>()
    for _ in 0..8 {
      owners.push(current().owner)
      expect send("a", "skip\n") == "ok\n"
    }

    expect owners.join(" ") == "zoë zoe zoë zoe zoë zoe zoë zoe"
  })
}

test "names that differ by the kind of apostrophe are two people" {
  with_server(() => {
    _ = send("a", "name o’neil\nadd t1\nname o'neil\nadd t6\n")
    expect send("a", "pick e1\npick e2\npicks\n")
      == "ok\nok\npick\te1\to’neil\npick\te2\to'neil\nok\n"
  })
}
