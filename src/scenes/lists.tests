// List mode.
import tasks
import server/scenarios { close, write_bytes }
import ./callers { current_version, entries_in, queued_ids, send, status, with_server }

with scenarios

test "a list takes effect at its end, and has one reply" {
  with_server(() => {
    expect send("a", "name ann\nlist\nadd t1\nadd t2\n") == "ok\n"
    expect queued_ids() == ""
    expect send("b", "name bob\nadd t3\n") == "ok\nadded\te1\nok\n"
    expect send("a", "move e1 3\nplay\nend\n") == "added\te2\nadded\te3\nok\n"
    expect queued_ids() == "e2 e3 e1"
    expect status("state") == "playing"
    expect send("a", "list\nend\n") == "ok\n"
  })
}

test "a list that's refused changes nothing, and says which command was at fault" {
  with_server(() => {
    _ = send("a", "name ann\nadd t1\nadd t2\nplay\npause\n")
    before = send("a", "queue\nstatus\n")
    expect send("a", "list\nskip\nplay\nclear\nadd t3\nremove e1\nadd t4\nend\n")
      == "error no-such-entry: command 5: that entry isn't in the queue\n"
    expect send("a", "queue\nstatus\n") == before
    expect send("a", "add t3\n") == "added\te3\nok\n"
  })
}

test "no part of a list is run if it's canceled, cut off or malformed" {
  (text, answer) = each(
    ("list\nclear\ncancel\n", "ok\n"),
    ("list\nclear\nend", ""),
    ("lsit\nclear\nend\n", "error bad-request: unknown command\n"),
    ("list\nclear\nadd t0\nclear\nend\n", "error bad-request: a track is t1 to t60\n"),
    ("list\nclear\nlist\nend\n", "error bad-request: that command can't be in a list\n"),
    ("list\nclear\npicks\nend\n", "error bad-request: that command can't be in a list\n"),
    ("end\nclear\n", "error bad-request: no list has begun\n"),
  )
  with_server(() => {
    _ = send("a", "name ann\nadd t1\n")
    expect send("a", text) == answer
    close("a")
    expect queued_ids() == "e1"
  })
}

test "the replies before a malformed list arrive ahead of its error, and nothing after it is run" {
  with_server(() => {
    first = current_version()
    answer = write_bytes("a", "name ann\nadd t1\nlist\nadd t6\nname bob\nend\nadd t11\n", 1s)
    expect answer.bytes()
      == "music-queue\t{first}\nok\nadded\te1\nok\n"
        + "error bad-request: that command can't be in a list\n"
    expect answer.is_closed() and queued_ids() == "e1"
  })
}

test "a list holds 2000 commands and no more" {
  with_server(() => {
    expect send("a", "list\n{"clear\n".repeat(2000)}end\n") == "ok\n"
    expect send("a", "list\n{"clear\n".repeat(2001)}end\n")
      == "error bad-request: a list holds at most 2000 commands\n"
  })
}

test "lists that are sent at once don't mix, and nobody sees half of one" {
  with_server(() => {
    answers = simulate(only: [], () => tasks.map_index(3, i => {
      _ = send("caller-{i}", "name p{i}\nlist\nclear\nadd t1\n")
      send("caller-{i}", "add t2\nend\nqueue\n")
    }))

    for answer in answers {
      owners = entries_in(answer).map(entry => entry.owner)
      expect owners.size == 2 and owners[0] == owners[1]
    }
  })
}
