// These tests run the real main on a simulated network and clock, so a wait takes no time and a
// race can be repeated.
import net
import tasks
import server/scenarios { checkpoint, close, kill, send_sigterm, start, wait, write_bytes }
import ./callers {
  add_three_each, current, current_version, entries_in, expect_six_in_turn, expect_spread_out,
  is_closed, picked_ids, queued_ids, receive, replace_finished_queue, send, shuffle_five_each,
  start_tracks, status, version_in,
}
import ./changes { Topic }

with scenarios

fn with_server(scenario: fn()) {
  scenarios.run(main, settings: ["--listen", "127.0.0.1:8090"], scenario)
}

test "a search lists the tracks that match" {
  with_server(() => {
    expect send("a", "search toner\r\n") == "track\tt2\t214\tPaper Jam\tToner Low\nok\n"
    expect send("a", "\nsearch polka\nping\n") == "ok\nok\n"
  })
}

test "a search ignores accents, and its rows keep the catalog's spelling" {
  cafe = [
    "track\tt16\t149\tCafé Électrique\tDouble Espresso\n",
    "track\tt17\t266\tCafé Électrique\tCrème de la Nuit\n",
    "track\tt18\t238\tCafé Électrique\tDecaf Blues\n",
    "track\tt19\t183\tCafé Électrique\tSteam Wand\n",
    "track\tt20\t221\tCafé Électrique\tThird Refill\n",
  ]
  tomas = [
    "track\tt36\t163\tTomas Lindqvist\tStairwell Waltz\n",
    "track\tt37\t278\tTomas Lindqvist\tNocturne for a Night Guard\n",
    "track\tt38\t209\tTomas Lindqvist\tStudy in Gray Carpet\n",
    "track\tt39\t240\tTomas Lindqvist\tLift Music\n",
    "track\tt40\t186\tTomas Lindqvist\tSnow Day\n",
  ]
  rain = [
    "track\tt12\t289\tMira Okafor\tRain on the Skylight\n",
    "track\tt13\t231\tMira Okafor\tLast Train Home\n",
    "track\tt48\t194\tJuniper Vale\tRain Check\n",
  ]
  with_server(() => {
    for word in ["cafe", "CAFÉ", "cafè", "cafe\u{301}"] {
      expect send("a", "search {word}\n") == "{cafe.join("")}ok\n"
    }

    expect send("a", "search ELECTRIQUE creme\n") == "{cafe[1]}ok\n"
    expect send("a", "search tomás\n") == "{tomas.join("")}ok\n"
    expect send("a", "search décaf\n") == "{cafe[2]}ok\n"
    expect send("a", "search cafe rain\n") == "ok\n"
    expect send("a", "search tømas\n") == "ok\n"
    expect send("a", "search rain \u{301}\n") == "{rain.join("")}ok\n"
    expect send("a", "search rain\n") == "{rain.join("")}ok\n"
  })
}

test "a search takes curly apostrophes for straight ones, and any space between its words" {
  notice = "track\tt50\t236\tJuniper Vale\tTwo Weeks' Notice\nok\n"
  rain = "track\tt12\t289\tMira Okafor\tRain on the Skylight\n"
    + "track\tt13\t231\tMira Okafor\tLast Train Home\nok\n"
  (words, rows) = each(
    ("weeks’", notice),
    ("weeks‘", notice),
    ("rain\u{a0}okafor", rain),
    ("rain\u{202f}okafor", rain),
    ("rain\u{3000}okafor", rain),
  )
  with_server(() => { expect send("a", "search {words}\n") == rows })
}

test "names that differ by the kind of apostrophe are two people" {
  with_server(() => {
    _ = send("a", "name o’neil\nadd t1\nname o'neil\nadd t6\n")
    expect send("a", "pick e1\npick e2\npicks\n")
      == "ok\nok\npick\te1\to’neil\npick\te2\to'neil\nok\n"
  })
}

test "callers share one queue, which shows who added each entry" {
  with_server(() => {
    expect send("a", "name Ann\nadd t2\n") == "ok\nadded\te1\nok\n"
    expect send("b", "name bob\nadd t56 1\n") == "ok\nadded\te2\nok\n"
    expect send("c", "queue\n")
      == "entry\t1\te2\tbob\tt56\t2\tFront Desk\tDoorbell\n"
        + "entry\t2\te1\tann\tt2\t214\tPaper Jam\tToner Low\nok\n"
    expect send("c", "move e1 1\n") == "ok\n"
    expect queued_ids() == "e1 e2"
    expect send("c", "remove e1\n") == "ok\n"
    expect queued_ids() == "e2"
    expect send("c", "clear\nqueue\n") == "ok\nok\n"
  })
}

test "a refusal says why, and leaves the connection open" {
  with_server(() => {
    expect send("a", "add t1\n") == "error no-name: say who you are first, with name NAME\n"
    expect send("a", "remove e1\n") == "error no-such-entry: that entry isn't in the queue\n"
    expect send("a", "play\n") == "error queue-empty: the queue has nothing to play\n"
    expect send("a", "skip\n") == "error not-playing: that track isn't playing\n"
    expect send("a", "name ann\nadd t1 2\n")
      == "ok\nerror no-such-position: that position is past the end of the queue\n"
  })
}

test "of the callers who remove an entry at once, just one succeeds" {
  with_server(() => {
    _ = send("a", "name ann\nadd t1\nadd t2\n")
    answers = simulate(only: [], () => tasks.map_index(3, i => send("caller-{i}", "remove e1\n")))
    expect answers.count(answer => answer == "ok\n") == 1
    expect queued_ids() == "e2"
  })
}

test "the clock runs through the queue, and edits don't restart the current track" {
  with_server(() => {
    first = current_version()
    expect status("state") == "stopped"
    _ = send("a", "name ann\nadd t2\nadd t1\nplay\n")
    wait(100s)
    expect send("a", "add t3 1\nmove e1 1\nremove e1\nstatus\n")
      == "added\te3\nok\nok\nok\n"
        + "state\tplaying\ncurrent\te1\tann\tt2\t214\tPaper Jam\tToner Low\nelapsed\t100\n"
        + "shuffle\toff\nversion\t{first + 6}\nok\n"

    wait(120s)
    expect status("current") == "e3\tann\tt3\t243\tPaper Jam\tDuplex Heart"
    expect send("a", "pause\n") == "ok\n"
    wait(60s)
    expect status("state") == "paused" and status("elapsed") == "6"

    expect send("a", "clear\nskip\n") == "ok\nok\n"
    expect status("state") == "stopped"
  })
}

test "callers who skip the same entry at once skip just one track" {
  with_server(() => {
    _ = send("a", "name ann\nadd t1\nadd t2\nadd t3\nplay\n")
    answers = simulate(only: [], () => tasks.map_index(3, i => send("caller-{i}", "skip e1\n")))
    expect answers.count(answer => answer == "ok\n") == 1
    expect status("current") == "e2\tann\tt2\t214\tPaper Jam\tToner Low"
  })
}

test "a list takes effect at its end, and has one reply" {
  with_server(() => {
    expect send("a", "name ann\nlist\nadd t1\nadd t2\n") == "ok\n"
    expect queued_ids() == ""
    expect send("b", "name bob\nadd t3\n") == "ok\nadded\te1\nok\n"
    expect send("a", "move e1 3\nplay\nend\n") == "added\te2\nadded\te3\nok\n"
    expect queued_ids() == "e2 e3 e1"
    expect status("state") == "playing"
    expect send("a", "list\nend\n") == "ok\n"
  })
}

test "a list that's refused changes nothing, and says which command was at fault" {
  with_server(() => {
    _ = send("a", "name ann\nadd t1\nadd t2\nplay\npause\n")
    before = send("a", "queue\nstatus\n")
    expect send("a", "list\nskip\nplay\nclear\nadd t3\nremove e1\nadd t4\nend\n")
      == "error no-such-entry: command 5: that entry isn't in the queue\n"
    expect send("a", "queue\nstatus\n") == before
    expect send("a", "add t3\n") == "added\te3\nok\n"
  })
}

test "no part of a list is run if it's canceled, cut off or malformed" {
  (text, answer) = each(
    ("list\nclear\ncancel\n", "ok\n"),
    ("list\nclear\nend", ""),
    ("lsit\nclear\nend\n", "error bad-request: unknown command\n"),
    ("list\nclear\nadd t0\nclear\nend\n", "error bad-request: a track is t1 to t60\n"),
    ("list\nclear\nlist\nend\n", "error bad-request: that command can't be in a list\n"),
    ("list\nclear\npicks\nend\n", "error bad-request: that command can't be in a list\n"),
    ("end\nclear\n", "error bad-request: no list has begun\n"),
  )
  with_server(() => {
    _ = send("a", "name ann\nadd t1\n")
    expect send("a", text) == answer
    close("a")
    expect queued_ids() == "e1"
  })
}

test "a list holds 2000 commands and no more" {
  with_server(() => {
    expect send("a", "list\n{"clear\n".repeat(2000)}end\n") == "ok\n"
    expect send("a", "list\n{"clear\n".repeat(2001)}end\n")
      == "error bad-request: a list holds at most 2000 commands\n"
  })
}

test "lists that are sent at once don't mix, and nobody sees half of one" {
  with_server(() => {
    answers = simulate(only: [], () => tasks.map_index(3, i => {
      _ = send("caller-{i}", "name p{i}\nlist\nclear\nadd t1\n")
      send("caller-{i}", "add t2\nend\nqueue\n")
    }))

    for answer in answers {
      owners = entries_in(answer).map(entry => entry.owner)
      expect owners.size == 2 and owners[0] == owners[1]
    }
  })
}

test "a wait sleeps for as long as it takes, and reports what changed" {
  with_server(() => {
    first = current_version()
    expect send("w", "wait\n") == ""
    wait(1h, jumps: 10)
    expect receive("w") == ""
    _ = send("a", "name ann\nlist\nadd t1\nplay\nend\n")
    expect receive("w") == "changed\tqueue\nchanged\tplayer\nversion\t{first + 1}\nok\n"
    expect send("w", "ping\n") == "ok\n"  // The sleep didn't count as idle time.
  })
}

test "a change made before a wait is reported, and only once" {
  with_server(() => {
    first = current_version()
    _ = send("w", "ping\n")
    _ = send("a", "name ann\nadd t1\n")
    expect send("w", "status\nwait\n").ends_with("ok\nchanged\tqueue\nversion\t{first + 1}\nok\n")
    expect send("w", "wait\n") == ""
  })
}

test "a wait for one topic keeps the others for later" {
  with_server(() => {
    first = current_version()
    _ = send("w", "wait player\n")
    _ = send("a", "name ann\nadd t1\n")
    expect receive("w") == ""
    _ = send("a", "play\n")
    expect receive("w") == "changed\tplayer\nversion\t{first + 2}\nok\n"
    expect send("w", "wait\n") == "changed\tqueue\nversion\t{first + 2}\nok\n"
  })
}

test "a caller that reconnects can wait from the version that it last saw" {
  with_server(() => {
    first = current_version()
    _ = send("a", "name ann\nadd t1\nplay\n")
    expect send("w", "wait since {first + 1}\n") == "changed\tplayer\nversion\t{first + 2}\nok\n"
    expect send("x", "wait since {first + 2}\n") == "" and send("y", "wait\n") == ""
    expect send("z", "wait since {first + 3}\n")
      == "error no-such-version: this server hasn't reached that version\n"
  })
}

test "a reply's version only covers the topics that its wait named" {
  with_server(() => {
    first = current_version()
    _ = send("w", "ping\n")
    _ = send("a", "name ann\nadd t1\nplay\n")
    expect send("w", "wait player\n") == "changed\tplayer\nversion\t{first + 2}\nok\n"
    close("w")

    // The queue changed before the player, so it's asked for from the old connection's greeting.
    expect send("w", "wait player queue since {first + 2}\n") == ""
    expect send("x", "wait queue since {first}\n") == "changed\tqueue\nversion\t{first + 2}\nok\n"
  })
}

test "since leaves other topics alone, and one that's refused changes nothing" {
  with_server(() => {
    first = current_version()
    _ = send("w", "ping\n")
    _ = send("a", "name ann\nadd t1\nplay\nshuffle on\n")
    expect send("w", "wait since {first + 4}\n").starts_with("error no-such-version")
    expect send("w", "wait queue since {first + 3}\nping\n") == "version\t{first + 3}\nok\nok\n"
    expect send("w", "wait\n") == "changed\tplayer\nchanged\tshuffle\nversion\t{first + 3}\nok\n"
  })
}

test "the end of a track wakes a waiter, even one that followed a pause" {
  with_server(() => {
    first = current_version()
    _ = send("a", "name ann\nadd t59\nplay\npause\n")
    wait(1m)
    resumed = checkpoint()
    _ = send("a", "play\n")
    _ = send("w", "wait\n")
    expect write_bytes("w", "", 1m).bytes() == "changed\tplayer\nversion\t{first + 5}\nok\n"
    expect 20_000 <= checkpoint().at - resumed.at <= 20_200
  })
}

test "a skip to a shorter track brings the next wake forward" {
  with_server(() => {
    first = current_version()
    _ = send("a", "name ann\nadd t10\nadd t57\nplay\n")
    skipped = checkpoint()
    _ = send("a", "skip\n")
    _ = send("w", "wait\n")
    expect write_bytes("w", "", 1m).bytes() == "changed\tplayer\nversion\t{first + 5}\nok\n"
    expect 5000 <= checkpoint().at - skipped.at <= 5200
  })
}

test "a failed list wakes nobody, and another command ends a wait" {
  with_server(() => {
    first = current_version()
    _ = send("w", "wait\n")
    _ = send("a", "name ann\nlist\nadd t1\nremove e9\nend\nclear\npause\n")
    expect receive("w") == ""
    expect send("w", "ping\n") == "version\t{first}\nok\nok\n"
  })
}

test "a blank line doesn't end a wait, however it arrives" {
  pieces: List<Text> =
    each(["wait\n\n"], ["wait\n", " \t\r\n\n"], ["wait\r\n\r", "\n"], ["wait\n "])
  with_server(() => {
    first = current_version()
    for piece in pieces { expect send("w", piece) == "" }
    wait(1h, jumps: 10)
    expect receive("w") == ""
    _ = send("a", "shuffle on\n")
    expect receive("w") == "changed\tshuffle\nversion\t{first + 1}\nok\n"
    expect send("w", "ping\n") == "ok\n"
  })
}

test "a line that follows blank ones ends a wait, and is answered after it" {
  (line, answer) = each(("  ping", "ok\n"), ("dance", "error bad-request: unknown command\n"))
  with_server(() => {
    first = current_version()
    expect send("w", "wait\n\n") == ""
    expect send("w", "\n{line}\n") == "version\t{first}\nok\n{answer}"
  })
}

test "a change that races with the start of a wait is reported to every waiter" {
  with_server(() => {
    first = current_version()
    for i in 0..4 { _ = send("caller-{i}", "name p{i}\n") }
    answers = simulate(only: [], () => tasks.map_index(4, i => {
      send("caller-{i}", if i == 1 { "add t1\n" } else { "wait\n" })
    }))

    for i in [0, 2, 3] {
      expect answers[i] == "changed\tqueue\nversion\t{first + 1}\nok\n"
    }
  })
}

type Step = change(Topic) | fail_list | ask(Follower) | reconnect(Follower) | restart
type Steps = List<Step> where it.size <= 24

// Scripts that each follow some topics, and come back with the version from their last reply.
table Follower | topics: Str {
  display      | "player"
  playlist     | "queue shuffle"
  logger       | "queue player shuffle"
}

// With two entries and the clock held, each of the next test's commands changes just its own topic.
fn load_paused_queue() -> Int {
  _ = send("a", "name ann\nlist\nadd t1\nadd t2\nplay\npause\nend\n")
  current_version()
}

test "a script hears of each change once, across any reconnections and restarts" (steps: Steps) {
  with_server(() => {
    var version = load_paused_queue(), is_shuffled = false, made = List<Topic>()
    var told = [0; 3], told_version = [version; 3], is_connected = [false; 3]
    for step in steps + Follower.all.map(follower => Step.ask(follower)) {
      match step {
        :change(topic) => {
          if topic == :shuffle { is_shuffled = not is_shuffled }
          command = match topic {
            :queue => "add t3"
            :player => "skip"
            :shuffle => if is_shuffled { "shuffle on" } else { "shuffle off" }
          }

          expect send("a", "{command}\n").ends_with("ok\n")
          made.push(topic)
          version += 1
          expect current_version() == version
        }
        :restart => {
          for name in ["a", "observer"] { close(name) }
          for follower in Follower.all {
            if is_connected[Int(follower)] { close(follower.name) }
          }

          kill()
          start([])
          version = load_paused_queue()
          is_shuffled = false
          is_connected = [false; 3]
          made.extend(Topic.all)
        }
        :fail_list => expect send("a", "list\nskip\nclear\nremove e1\nend\n").starts_with("error")
        :reconnect(follower) => {
          if is_connected[Int(follower)] { close(follower.name) }
          is_connected[Int(follower)] = false
        }
        :ask(follower) => {
          at = Int(follower)
          if not is_connected[at] {
            expect write_bytes(follower.name, "", 1s).bytes() == "music-queue\t{version}\n"
          }

          since = if is_connected[at] { "" } else { " since {told_version[at]}" }
          rows = follower.topics.words()
            .filter(word => made[told[at]..].any(topic => topic.name == word))
            .map(word => "changed\t{word}\n")
          expect send(follower.name, "wait {follower.topics}{since}\nping\n")
            == "{rows.join("")}version\t{version}\nok\nok\n"
          told[at] = made.size
          told_version[at] = version
          is_connected[at] = true
        }
      }
    }
  })
}

test "shuffle takes turns as tracks end, and switching it is reported" {
  with_server(() => {
    first = current_version()
    _ = send("w", "wait shuffle\n")
    _ = send("a", "name ann\nadd t1\nadd t2\nadd t6\nname bob\nadd t11\nadd t12\nadd t16\n")
    expect send("a", "play\nshuffle on\n") == "ok\nok\n"
    expect receive("w") == "changed\tshuffle\nversion\t{first + 8}\nok\n"
    expect status("shuffle") == "on"

    var owners = List<Text>(), tracks = Set<Text>()
    for _ in 0..6 {
      playing = current()
      owners.push(playing.owner)
      tracks.add(playing.track)
      wait(playing.length)
    }

    expect owners.join(" ") == "ann bob ann bob ann bob" and tracks.size == 6
    expect send("b", "shuffle off\n") == "ok\n" and status("shuffle") == "off"
  })
}

test "play from stopped begins a new round, in which people take turns" {
  with_server(() => {
    replace_finished_queue(is_stopped: true)
    expect_six_in_turn(start_tracks("play", 6))
  })
}

test "a clear doesn't end the round if the player never stops" {
  with_server(() => {
    replace_finished_queue(is_stopped: false)
    expect start_tracks("skip", 6).map(play => play.owner).join(" ") == "ann ann ann bob bob bob"
  })
}

test "play from stopped separates artists, counting the one who played last" {
  with_server(() => {
    _ = send("a", "name cy\nadd t1\nadd t2\nadd t3\nshuffle on\nplay\nskip\nskip\nclear\nskip\n")
    _ = send("a", "add t1\nadd t2\nadd t3\nadd t6\nadd t7\nadd t8\n")
    tracks = start_tracks("play", 6).map(play => play.track)
    expect [tracks[0], tracks[2], tracks[4]].sorted() == ["t6", "t7", "t8"]
    expect [tracks[1], tracks[3], tracks[5]].sorted() == ["t1", "t2", "t3"]
  })
}

test "a song doesn't come back soon after the end of a round" {
  with_server(() => {
    shuffle_five_each()
    expect_spread_out(start_tracks("play", 2000))
  })
}

test "Zoë and Zoe are two people, each with a turn of their own" {
  with_server(() => {
    expect send("a", "name Zoë\nadd t1\n") == "ok\nadded\te1\nok\n"
    expect send("b", "name Zoe\nadd t6\n") == "ok\nadded\te2\nok\n"
    expect send("b", "queue\n")
      == "entry\t1\te1\tzoë\tt1\t187\tPaper Jam\tTray Two Is Empty\n"
        + "entry\t2\te2\tzoe\tt6\t132\tThe Standups\tNo Blockers\nok\n"

    // Every artist is different, so only taking turns makes the owners alternate.
    _ = send("a", "add t11\nadd t16\nadd t21\n")
    _ = send("b", "add t26\nadd t31\nadd t36\nplay\nshuffle on\n")
    var owners = List<Text>()
    for _ in 0..8 {
      owners.push(current().owner)
      expect send("a", "skip\n") == "ok\n"
    }

    expect owners.join(" ") == "zoë zoe zoë zoe zoë zoe zoë zoe"
  })
}

test "each person's latest pick is listed, in the queue's order" {
  with_server(() => {
    add_three_each()
    expect send("c", "pick e5\npick e1\npick e3\n") == "ok\nok\nok\n"
    expect send("c", "picks\n") == "pick\te3\tann\npick\te5\tbob\nok\n"
    expect queued_ids() == "e1 e2 e3 e4 e5 e6"
    expect send("c", "move e5 1\npicks\n") == "ok\npick\te5\tbob\npick\te3\tann\nok\n"
  })
}

test "shuffle plays each person's pick on their turn" {
  with_server(() => {
    add_three_each()
    expect send("a", "pick e3\npick e5\nshuffle on\nplay\n") == "ok\n".repeat(4)
    first = current().id
    expect send("a", "skip\n") == "ok\n"
    expect [first, current().id].sorted() == ["e3", "e5"] and picked_ids() == ""
  })
}

test "a pick waits for its owner's turn" {
  with_server(() => {
    add_three_each()
    expect send("a", "play\nshuffle on\npick e3\n") == "ok\nok\nok\n" and current().id == "e1"
    expect send("a", "skip\n") == "ok\n" and picked_ids() == "e3"
    expect current().id is "e4" | "e5" | "e6"
    expect send("a", "skip\n") == "ok\n" and current().id == "e3"
  })
}

test "a pick that starts as a track ends wakes a waiter" {
  with_server(() => {
    add_three_each()
    _ = send("a", "play\nshuffle on\npick e6\n")
    version = current_version()
    expect write_bytes("w", "", 1s).bytes() == "music-queue\t{version}\n"
    expect write_bytes("w", "wait shuffle\n", 4m).bytes()
      == "changed\tshuffle\nversion\t{version + 1}\nok\n"
    expect current().id == "e6" and picked_ids() == ""
  })
}

test "with shuffle off, a pick is kept until play reaches it" {
  with_server(() => {
    add_three_each()
    expect send("a", "pick e3\nplay\n") == "ok\nok\n" and current().id == "e1"
    expect send("a", "skip\n") == "ok\n" and current().id == "e2" and picked_ids() == "e3"
    expect send("a", "skip\n") == "ok\n" and current().id == "e3" and picked_ids() == ""
  })
}

// e1 is bob's copy of the song that ann has as e2.
fn add_shared_song() {
  _ = send("a", "name bob\nadd t1\nname ann\nadd t1\nadd t6\nadd t11\n")
}

test "a pick ends when someone else's copy of its song starts, which wakes a waiter" {
  with_server(() => {
    add_shared_song()
    expect send("a", "play\nshuffle on\npick e2\n") == "ok\nok\nok\n"
    expect start_tracks("skip", 2).map(play => play.id).sorted() == ["e3", "e4"]
    expect picked_ids() == "e2"

    version = current_version()
    expect send("w", "wait shuffle\n") == ""
    expect send("a", "skip\n") == "ok\n" and current().id == "e1"
    expect receive("w") == "changed\tshuffle\nversion\t{version + 1}\nok\n"
    expect picked_ids() == ""
  })
}

test "with shuffle off, a pick ends at the next start of its song too" {
  with_server(() => {
    add_shared_song()
    expect send("a", "pick e2\nplay\n") == "ok\nok\n" and current().id == "e1"
    expect picked_ids() == ""
    expect send("a", "pick e2\n") == "ok\n" and picked_ids() == "e2"
    expect send("a", "skip\n") == "ok\n" and current().id == "e2" and picked_ids() == ""
  })
}

test "a pick leaves the queue with its entry, and a failed list makes none" {
  with_server(() => {
    add_three_each()
    expect send("a", "pick e2\npick e5\nremove e2\n") == "ok\nok\nok\n" and picked_ids() == "e5"
    expect send("a", "pick e2\n") == "error no-such-entry: that entry isn't in the queue\n"
    expect send("a", "list\npick e6\nremove e9\nend\n")
      == "error no-such-entry: command 2: that entry isn't in the queue\n"
    expect picked_ids() == "e5"
    expect send("a", "clear\npicks\n") == "ok\nok\n"
  })
}

test "a pick wakes a waiter, and picking it again changes nothing" {
  with_server(() => {
    add_three_each()
    first = current_version()
    expect send("w", "wait shuffle\n") == ""
    expect send("c", "pick e2\n") == "ok\n"
    expect receive("w") == "changed\tshuffle\nversion\t{first + 1}\nok\n"
    expect send("c", "pick e2\n") == "ok\n" and current_version() == first + 1
  })
}

test "replacing or ending a pick is a change to shuffle, and keeping it isn't" {
  (request, topics) = each(
    ("pick e2", "shuffle"),
    ("play", "player shuffle"),
    ("remove e1", "queue shuffle"),
    ("clear", "queue shuffle"),
    ("move e1 6", "queue"),
    ("remove e2", "queue"),
    ("pick e1", ""),
    ("list\npick e2\npick e1\nend", ""),
  )
  with_server(() => {
    add_three_each()
    _ = send("a", "pick e1\npick e5\n")
    rows = send("w", "{request}\nwait\nping\n")
    expect rows.lines().filter_map(row => row.strip_prefix("changed\t")).join(" ") == topics
  })
}

test "callers who pick and remove at once leave one pick, which is in the queue" {
  with_server(() => {
    add_three_each()
    requests = ["pick e1\n", "pick e2\n", "pick e5\n", "remove e5\n"]
    _ = simulate(only: [], () => tasks.map_index(4, i => send("caller-{i}", requests[i])))
    expect picked_ids() is "e1" | "e2"
  })
}

test "a bad line closes the connection, and what follows it isn't run" {
  with_server(() => {
    first = current_version()
    answer = write_bytes("a", "dance\nping\n", 1s)
    expect answer.bytes() == "music-queue\t{first}\nerror bad-request: unknown command\n"
    expect answer.is_closed()

    expect send("b", "search {"x".repeat(1017)}\n") == "ok\n"
    expect send("b", "search {"x".repeat(1018)}\n")
      == "error bad-request: a line may have at most 1024 bytes\n"
  })
}

test "a caller who never reads has every line run, and is then dropped" {
  last_line = each("", "wait shuffle\n")
  with_server(() => {
    script = net.connect("127.0.0.1", 8090)
    script.add("name ann\n{"search\n".repeat(1000)}add t1\nlist\nadd t2\nend\n{last_line}")
    wait(59s)
    expect queued_ids() == ""  // There's no room for more replies, and it may yet read them.
    wait(5s)
    expect queued_ids() == "e1 e2"
    expect Net.write(script, "clear\n") is :closed
  })
}

test "a silent caller is dropped after ten minutes" {
  with_server(() => {
    expect send("a", "ping\n") == "ok\n"
    wait(9m)
    expect not is_closed("a")
    wait(1m)
    expect receive("a") == "error idle: the connection was silent for too long\n"
  })
}

test "a shutdown doesn't wait for a caller that's idle, waiting or partway through a list" {
  with_server(() => {
    expect send("b", "wait\n") == "" and send("c", "list\nclear\n") == ""
    expect send("a", "ping\n") == "ok\n"
    expect send("d", "wait\n") == "" and send("d", "\n") == ""
    since = checkpoint()
    send_sigterm()
    expect since.exit_codes() == [0]
    expect checkpoint().at - since.at < 1000
    for name in ["a", "b", "c", "d"] {
      expect receive(name) == "error stopping: the server is shutting down\n"
    }
  })
}

test "a version from before a restart doesn't hide what has changed since" {
  with_server(() => {
    _ = send("w", "ping\n")
    _ = send("a", "name ann\nadd t1\n")
    version = version_in(send("w", "wait queue\n"))
    for name in ["a", "w"] { close(name) }
    kill()
    start([])

    _ = send("a", "name bob\nadd t2\n")
    expect send("w", "wait queue since {version}\n").starts_with("changed\tqueue\n")
  })
}

test "a restart empties the queue, and entry ids start again from e1" {
  with_server(() => {
    expect send("a", "name ann\nadd t1\n") == "ok\nadded\te1\nok\n"
    close("a")
    kill()
    start([])

    expect send("b", "queue\nname bob\nadd t2\n") == "ok\nok\nadded\te1\nok\n"
    expect send("a", "queue\n") == "entry\t1\te1\tbob\tt2\t214\tPaper Jam\tToner Low\nok\n"
  })
}

test "without --data, nothing is written" {
  with_server(() => {
    _ = send("a", "name annabel\nadd t56\nplay\n")
    wait(10s)
    send_sigterm()
    expect scenarios.count_writes_containing("annabel") == 0
  })
}
