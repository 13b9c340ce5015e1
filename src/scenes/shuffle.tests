// Rounds, turns and artists under shuffle.
import server/scenarios { wait }
import ./callers {
  current, current_version, expect_six_in_turn, expect_spread_out, receive, replace_finished_queue,
  send, shuffle_five_each, start_tracks, status, with_server,
}

with scenarios

test "shuffle takes turns as tracks end, and switching it is reported" {
  with_server(() => {
    first = current_version()
    _ = send("w", "wait shuffle\n")
    _ = send("a", "name ann\nadd t1\nadd t2\nadd t6\nname bob\nadd t11\nadd t12\nadd t16\n")
    expect send("a", "play\nshuffle on\n") == "ok\nok\n"
    expect receive("w") == "changed\tshuffle\nversion\t{first + 8}\nok\n"
    expect status("shuffle") == "on"

    var owners = List<Text>(), tracks = Set<Text>()
    for _ in 0..6 {
      playing = current()
      owners.push(playing.owner)
      tracks.add(playing.track)
      wait(playing.length)
    }

    expect owners.join(" ") == "ann bob ann bob ann bob" and tracks.size == 6
    expect send("b", "shuffle off\n") == "ok\n" and status("shuffle") == "off"
  })
}

test "play from stopped begins a new round, in which people take turns" {
  with_server(() => {
    replace_finished_queue(is_stopped: true)
    expect_six_in_turn(start_tracks("play", 6))
  })
}

test "a clear doesn't end the round if the player never stops" {
  with_server(() => {
    replace_finished_queue(is_stopped: false)
    expect start_tracks("skip", 6).map(play => play.owner).join(" ") == "ann ann ann bob bob bob"
  })
}

test "play from stopped separates artists, counting the one who played last" {
  with_server(() => {
    _ = send("a", "name cy\nadd t1\nadd t2\nadd t3\nshuffle on\nplay\nskip\nskip\nclear\nskip\n")
    _ = send("a", "add t1\nadd t2\nadd t3\nadd t6\nadd t7\nadd t8\n")
    tracks = start_tracks("play", 6).map(play => play.track)
    expect [tracks[0], tracks[2], tracks[4]].sorted() == ["t6", "t7", "t8"]
    expect [tracks[1], tracks[3], tracks[5]].sorted() == ["t1", "t2", "t3"]
  })
}

test "a song doesn't come back soon after the end of a round" {
  with_server(() => {
    shuffle_five_each()
    expect_spread_out(start_tracks("play", 2000))
  })
}
