// Rounds, turns and artists under shuffle.
import server/scenarios { wait }
import ./callers {
  ShownEntry, current, current_version, expect_six_in_turn, expect_spread_out, receive,
  replace_finished_queue, send, shuffle_five_each, start_tracks, status, with_server,
}

with scenarios

test "shuffle takes turns as tracks end, and switching it is reported" {
  with_server(() => {
    first = current_version()
    _ = send("w", "wait shuffle\n")
    _ = send("a", "name ann\nadd t1\nadd t2\nadd t6\nname bob\nadd t11\nadd t12\nadd t16\n")
    expect send("a", "play\nshuffle on\n") == "ok\nok\n"
    expect receive("w") == "changed\tshuffle\nversion\t{first + 8}\nok\n"
    expect status("shuffle") == "on"

    var owners = List<Text>(), tracks = Set<Text>()
    for _ in 0..6 {
      playing = current()
      owners.push(playing.owner)
      tracks.add(playing.track)
      wait(playing.length)
    }

    expect owners.join(" ") == "ann bob ann bob ann bob" and tracks.size == 6
    expect send("b", "shuffle off\n") == "ok\n" and status("shuffle") == "off"
  })
}

test "play from stopped begins a new round, in which people take turns" {
  with_server(() => {
    replace_finished_queue(is_stopped: true)
    expect_six_in_turn(start_tracks("play", 6))
  })
}

test "a clear doesn't end the round if the player never stops" {
  with_server(() => {
    replace_finished_queue(is_stopped: false)
    expect start_tracks("skip", 6).map(play => play.owner).join(" ") == "ann ann ann bob bob bob"
  })
}

test "play from stopped separates artists, counting the one who played last" {
  with_server(() => {
    _ = send("a", "name cy\nadd t1\nadd t2\nadd t3\nshuffle on\nplay\nskip\nskip\nclear\nskip\n")
    _ = send("a", "add t1\nadd t2\nadd t3\nadd t6\nadd t7\nadd t8\n")
    tracks = start_tracks("play", 6).map(play => play.track)
    expect [tracks[0], tracks[2], tracks[4]].sorted() == ["t6", "t7", "t8"]
    expect [tracks[1], tracks[3], tracks[5]].sorted() == ["t1", "t2", "t3"]
  })
}

test "a song doesn't come back soon after the end of a round" {
  with_server(() => {
    shuffle_five_each()
    expect_spread_out(start_tracks("play", 2000))
  })
}

const six_artists: List<Text> = ["t1", "t6", "t11", "t16", "t21", "t26"]

fn add_tracks(owner: Str, tracks: [Text]) {
  _ = send("a", "name {owner}\n{tracks.map(track => "add {track}\n").join("")}")
}

fn expect_same_rounds(played: [ShownEntry], round_size: Int) {
  first = played[..round_size]
  expect Set.of(first.map(play => play.track)).size == round_size
  for round in played.chunks(round_size) { expect round == first }
}

test "one person's six songs by six artists play in the same order in every round" {
  with_server(() => {
    add_tracks("ann", six_artists)
    _ = send("a", "shuffle on\n")
    expect_same_rounds(start_tracks("play", 18), round_size: 6)
  })
}

test "five people's two songs each, by ten artists, play in the same order in every round" {
  with_server(() => {
    for i in 0..5 { add_tracks("p{i}", ["t{10 * i + 1}", "t{10 * i + 6}"]) }
    _ = send("a", "shuffle on\n")
    expect_same_rounds(start_tracks("play", 30), round_size: 10)
  })
}

test "the last five songs count, though they played with shuffle off and the player has stopped" {
  with_server(() => {
    add_tracks("ann", six_artists)
    _ = start_tracks("play", 6)
    expect send("a", "clear\nskip\n") == "ok\nok\n" and status("state") == "stopped"
    add_tracks("ann", six_artists.reversed())
    _ = send("a", "shuffle on\n")
    expect start_tracks("play", 6).map(play => play.track) == six_artists
  })
}
