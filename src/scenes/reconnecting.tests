// Scripts that follow changes through reconnections, and through restarts without `--data`.
import server/scenarios { close, kill, start, write_bytes }
import /src/changes { Topic }
import ./callers { current_version, send, version_in, with_server }

with scenarios

test "a version from before a restart doesn't hide what has changed since" {
  with_server(() => {
    _ = send("w", "ping\n")
    _ = send("a", "name ann\nadd t1\n")
    version = version_in(send("w", "wait queue\n"))
    for name in ["a", "w"] { close(name) }
    kill()
    start([])

    _ = send("a", "name bob\nadd t2\n")
    expect send("w", "wait queue since {version}\n").starts_with("changed\tqueue\n")
  })
}

type Step = change(Topic) | fail_list | ask(Follower) | reconnect(Follower) | restart
type Steps = List<Step> where it.size <= 24

// Scripts that each follow some topics, and come back with the version from their last reply.
table Follower | topics: Str {
  display      | "player"
  playlist     | "queue shuffle"
  logger       | "queue player shuffle"
}

// With two entries and the clock held, each of the next test's commands changes just its own topic.
fn load_paused_queue() -> Int {
  _ = send("a", "name ann\nlist\nadd t1\nadd t2\nplay\npause\nend\n")
  current_version()
}

test "a script hears of each change once, across any reconnections and restarts" (steps: Steps) {
  with_server(() => {
    var version = load_paused_queue(), is_shuffled = false, made = List<Topic>()
    var told = [0; 3], told_version = [version; 3], is_connected = [false; 3]
    for step in steps + Follower.all.map(follower => Step.ask(follower)) {
      match step {
        :change(topic) => {
          if topic == :shuffle { is_shuffled = not is_shuffled }
          command = match topic {
            :queue => "add t3"
            :player => "skip"
            :shuffle => if is_shuffled { "shuffle on" } else { "shuffle off" }
          }

          expect send("a", "{command}\n").ends_with("ok\n")
          made.push(topic)
          version += 1
          expect current_version() == version
        }
        :restart => {
          for name in ["a", "observer"] { close(name) }
          for follower in Follower.all {
            if is_connected[Int(follower)] { close(follower.name) }
          }

          kill()
          start([])
          version = load_paused_queue()
          is_shuffled = false
          is_connected = [false; 3]
          made.extend(Topic.all)
        }
        :fail_list => expect send("a", "list\nskip\nclear\nremove e1\nend\n").starts_with("error")
        :reconnect(follower) => {
          if is_connected[Int(follower)] { close(follower.name) }
          is_connected[Int(follower)] = false
        }
        :ask(follower) => {
          at = Int(follower)
          if not is_connected[at] {
            expect write_bytes(follower.name, "", 1s).bytes() == "music-queue\t{version}\n"
          }

          since = if is_connected[at] { "" } else { " since {told_version[at]}" }
          rows = follower.topics.words()
            .filter(word => made[told[at]..].any(topic => topic.name == word))
            .map(word => "changed\t{word}\n")
          expect send(follower.name, "wait {follower.topics}{since}\nping\n")
            == "{rows.join("")}version\t{version}\nok\nok\n"
          told[at] = made.size
          told_version[at] = version
          is_connected[at] = true
        }
      }
    }
  })
}
