# Office Music Queue

This server lets coworkers share one music player, which they control from small scripts over TCP.
They search a catalog, add songs to one queue, and play, pause or skip. Its shuffle takes turns
among the people who added the songs, and plays every song once before it repeats any. The player is
simulated: it has 60 made-up tracks and a playback clock, and it makes no sound.

The rules of the queue, shuffle, waits and saves are mostly proved, and the network and the disk are
only tested. "What's proved, and what's only tested" below says just where that line falls.

## Running it
Build the server and start it:

    stet build
    tmp/main --listen 127.0.0.1:6600

That keeps everything in memory, and writes nothing. To keep the queue and the player through a
restart, add `--data FOLDER`, which "Restarts" describes below. There's no sign-in, so listen only
where everyone who can connect is trusted.

Here two people share a shuffled queue on that new server. Run this in bash, in another terminal:

    exec 3<>/dev/tcp/127.0.0.1/6600  # ann's connection
    printf '%s\n' 'name ann' 'search rain okafor' list 'add t12' 'add t2' play 'shuffle on' end >&3
    head -n 8 <&3

    exec 4<>/dev/tcp/127.0.0.1/6600  # bob's connection
    printf '%s\n' 'name bob' 'add t6' skip status >&4
    head -n 11 <&4

    echo 'wait queue' >&3
    head -n 3 <&3

The replies follow, with tabs between their fields. Your version numbers will differ, because they
start from the time. First ann is greeted and finds a song. In one list, she adds that and another,
starts the first and switches shuffle on:

    music-queue	1799226000000000
    ok
    track	t12	289	Mira Okafor	Rain on the Skylight
    track	t13	231	Mira Okafor	Last Train Home
    ok
    added	e1
    added	e2
    ok

Then bob adds a song, and skips hers. His is last in the queue, but it plays next, because ann has
had a turn and he hasn't:

    music-queue	1799226000000001
    ok
    added	e3
    ok
    ok
    state	playing
    current	e3	bob	t6	132	The Standups	No Blockers
    elapsed	0
    shuffle	on
    version	1799226000000003
    ok

Last, ann waits for the queue to change. She's answered at once, since it has changed since she was
greeted:

    changed	queue
    version	1799226000000003
    ok

## The protocol
The server greets a caller with `music-queue VERSION`. A request is a line of words, separated by
ASCII white space, and blank lines are ignored. Its reply is any number of rows, and then `ok` or
`error CODE: message`.

Every whole line that reaches the server is run in order, even if the caller has hung up and its
reply can't be delivered. A `bad-request` or a shutdown stops the rest, and an unfinished list is
dropped. But the network may drop lines from a caller who hangs up early, and one who's turned away
as `busy` has none run. So **only an `ok` makes sure that a request was run.**

A track in the catalog is written like `t12`, and an entry in the queue like `e3`. An entry keeps its
id when it's moved. Positions count from 1.

Entry ids are short so that people can type them. With `--data`, none is ever given out twice on one
folder. Without it, they start again from `e1` when a restart empties the queue. Then an old id can
name someone else's song: if ann adds `e1`, the server restarts, and bob adds a song, then ann's
`remove e1` removes bob's. **Without `--data`, a script that reconnects must read the queue again
before it uses an entry id.**

| Command | What it does | Rows in the reply |
|-|-|-|
| `name NAME` | Says who you are, which `add` needs. Case is ignored, but accents count | |
| `search [WORD...]` | Finds tracks with every word in their artist or title. Case and accents are ignored, ‘ and ’ match ', and any Unicode white space separates the words that are sought. Rows have the catalog's spelling and order | `track TRACK SECONDS ARTIST TITLE` |
| `queue` | Lists the queue | `entry POSITION ENTRY OWNER TRACK SECONDS ARTIST TITLE` |
| `status` | Shows the player | `state playing\|paused\|stopped`, `current ENTRY OWNER TRACK SECONDS ARTIST TITLE` and `elapsed SECONDS` unless it's stopped, `shuffle on\|off`, `version VERSION` |
| `add TRACK [POSITION]` | Enqueues a track, by default at the end | `added ENTRY` |
| `move ENTRY POSITION`, `remove ENTRY`, `clear` | Edit the queue | |
| `play`, `pause` | Start and hold the clock | |
| `skip [ENTRY]` | Goes to the next track. With an entry, only if that's the current one | |
| `shuffle on\|off` | Switches shuffle | |
| `pick ENTRY` | Makes an entry its owner's pick, for shuffle to play on their turn | |
| `picks` | Lists the picks, in the queue's order | `pick ENTRY OWNER` |
| `list`, then `end` or `cancel` | List mode | `added ENTRY` for each `add` |
| `wait [TOPIC...] [since VERSION]` | Wait mode | `changed TOPIC` for each, `version VERSION` |
| `ping` | Does nothing | |

Entries stay in the queue once they've played. After the last comes the first, and the player only
stops when a track ends, or is skipped, with the queue empty.

**List mode.** After `list`, send any of `add`, `move`, `remove`, `clear`, `play`, `pause`, `skip`,
`shuffle` and `pick`. There's no reply until `end`, which runs them as one change, or `cancel`, which
drops them. If one is refused, nothing changes, and the error says which it was.

**Wait mode.** The topics are `queue`, `player` and `shuffle`, and the default is all three. `wait`
replies as soon as one has a change that this connection hasn't been told of, even if it came before
the `wait`. Sending another request, such as `ping`, ends the wait, so read its reply before you
send more. A blank line doesn't end it.

A script that reconnects can pass the version in a wait's reply as `since`, and then misses nothing
in the topics that that wait named. The version says nothing about other topics, and `since` only
applies to those in its own wait. So wait for all your topics at once, or keep a version for each.
Until there has been a reply, use the first connection's greeting. A restart counts as a change to
every topic, and without `--data` it empties the queue. Each run's versions start from the time in
microseconds. With `--data`, they're above every earlier run's even if the date has been set back.

**Shuffle** leaves the queue's order alone, and plays it in rounds. A song that's queued twice, even
by two people, is one track to it, so when either copy starts, it has played for both. These rules
choose the next track, and each only chooses among what the ones before it left:
1. Each track plays once in a round, and one that's added joins the round under way.
2. Tracks that haven't played since they were queued go before the repeats.
3. The turn goes to whoever has waited longest and has a track that may play.
4. Shuffle avoids the artist who has just played, if it can.
5. If it can't, it still avoids the very track that has just played, if there's another.
6. It looks ahead, so as not to leave one artist's tracks together at the end of the round, or at
   the start of the next.
7. It takes a song that wasn't among the last five to start, if there is one.
8. Chance decides among the rest.

Not hearing a song again soon matters more than a new order, so **a small queue can play in the same
order in every round.** One person's six songs by six artists do, and so do five people's two songs
each, by ten artists.

`play` from stopped always begins a new round, though shuffle still remembers how long each person
has waited, and what played last. A pause, a restart, or a `clear` after which the player never
stops, doesn't end a round.

**Picks.** When shuffle gives someone a turn, it plays their pick in place of the song that it would
have chosen for them. Picks have no say in whose turn it is. Anyone may pick any entry, with no name,
and that replaces its owner's last pick. Wherever it's moved, a pick lasts until it leaves the queue
or its song next starts, even from another entry. With shuffle off, picks are kept and end in the
same way, but play follows the queue's order. Making, replacing or ending one is a change to the
topic `shuffle`.

A pick doesn't outrank playing everything once, or separating artists. So shuffle plays its own
choice, and **the pick waits for a later turn,** if:
- its track has already played in this round,
- it's a repeat, and a track that's left in the round hasn't played since it was queued, or
- it's by the artist who has just played, and its owner has another artist's track that may play.

A pick of a song that someone else has queued too still plays, and that's the song's play in this
round for both. **It can leave its owner more turns in the round, and the other person fewer.** That's
allowed because the others then hear their songs sooner, and refusing would defeat nearly half of all
picks.

**Errors.** After `no-name`, `no-such-entry`, `no-such-position`, `no-such-version`, `not-playing`,
`queue-empty` or `queue-full`, the connection stays open. `bad-request` closes it, so that the rest
of a broken script isn't run. So do `idle`, `busy` and `stopping`.

**Limits.** The queue holds 1000 entries, a list 2000 commands, a line 1024 bytes and a name 64. A
connection may be silent for 10 minutes, unless it's waiting. A wait has no limit, unless the caller
has closed its sending side, and so may be gone. Then it ends with no `changed` row after 10
minutes, or sooner if enough newer waits of that kind begin to fill half the server's connections.

A name's case is ignored in one way for every language, so `İpek` and `ipek` are two people.

## Restarts
With `--data FOLDER`, the server carries on from where it was, whether it was stopped, killed or lost
power. It creates the folder if need be, and a new or empty one starts empty. It keeps the queue and
its ids, the player, and shuffle's round, turns, picks and last five songs, but not a connection's
name or unfinished list. A folder from before there were picks opens with none, and one from before
the last five songs were kept opens with just the last. There's no going back, since those older
servers take this one's `state` for damaged.

A change is on the disk before any caller learns of it, and a list is kept whole or not at all. The
folder has one file, `state`, of under 200 KB, which each save replaces. **Stop the server before
you move or replace the folder.** Saves follow one that's renamed while it's in use, so a folder that's
put at the old path gets none of them.

**The clock** stands still while the server is down. After SIGTERM or Ctrl-C, a playing track goes on
from where it was. Its place is also saved every 2 seconds, so a crash puts it back by at most 5,
provided that the disk finishes a save within a second. A paused track keeps its exact place.

**Failures.** If the folder can't be used, is in use by another server or holds damaged data, the
server says why on standard error and exits with 1, without listening or changing what was saved. If
a save fails, it says why and exits with 1 too. The caller gets no `ok`, and the next start has that
change whole or not at all. Allow the server at least 256 open files (`ulimit -n`), or a crowd of
callers can make a save fail.

A save that a crash cuts short leaves `state` as it was, and at most a hidden file, which the next
start removes. So a `state` that's shortened or altered is damage, which its CRC-32 shows. **Two kinds
of damage can't be told from a save that was cut short.** If `state` has been deleted, the server
starts empty, and if it has been replaced by an older copy, the server goes on from that. Either way,
ids can be given out again.

## What's proved, and what's only tested
In short, it's proved that:
- an edit does just what was asked and never interrupts the current track, and a list that fails
  changes nothing,
- shuffle plays no track twice in a round, gives the turn to whoever has waited longest and has a
  track that may play, and only repeats an artist if that turn leaves no choice,
- a wait reports each of its topics that has changed since its caller was last told of it, and
- while saving is on, a change is saved before any caller sees it, and reads back the same.

The proofs cover the rules that work out each answer and the player's next state. What lies around
those rules is only tested: reading requests, writing replies, keeping the state and showing it to
every caller, waking waiters, and surviving a real crash. So are shuffle's look-ahead and its
tie-breaks, callers who act at once or don't read their replies, the limits on lines, lists, names
and silence, and shutting down. That nothing panics or runs forever is only tested too. No rule
rests on a check at run time.

The rest of this section gives the details, topic by topic.

### Commands and lists
These rules are proved:
- A command is refused only for a missing name, entry or position, a full queue, a `play` with
  nothing to play, or a `skip` of something that isn't playing. Any other is carried out.
- A list does exactly what its commands would do one by one, and keeps the record of what they
  played. If one would be refused, the list fails with the first such, and changes nothing.
- A list is run in one piece, and only after its `end`. Nothing but commands and the clock can change
  the player.
- `add`, `move`, `remove` and `clear` make just the edit that was asked for, and leave the other
  entries as they were. No id is used twice in one run of the server.
- No edit or `pick`, or list of them, changes the current track or its clock. Only a skip cuts a
  track short.

It's only tested that each request reaches the right function, that a list's commands stay in the
order that they arrived, that a connection goes by the name that it gave, and that names which
differ by an accent are different people.

### Playing and shuffle
These rules are proved:
- A `skip`, a `play` from stopped and a track's end each move the player on just once. Nothing else
  changes the current track, or the record of what has played. A track starts as the last one ends,
  however late that's noticed, and a pause holds the clock.
- Shuffle never chooses a track that has played in this round. A round only ends once every queued
  track has played, or at a `play` from stopped, which begins a round that includes every queued
  track and forgets nothing else.
- Shuffle doesn't play a repeat while a track that's left in the round hasn't played since it was
  queued.
- Whoever gets the turn has waited at least as long as anyone else with a track that may play, going
  by the last 1000 turns. An artist only plays twice running if that person has no other artist's
  track that may play.
- As long as nobody edits a newly loaded queue, shuffle plays all of it before it repeats any,
  whatever played before.
- While shuffle plays a queue that nobody edits, no track gets two plays ahead of another, counting
  from the start of a round. Nor does anyone get two turns, within 1000 tracks, while someone who
  still has a track that may play gets none.
- The last five songs to start are remembered.
- With shuffle off, the entry after the current one plays next, wherever they've been moved.

Shuffle's rules 5 to 8 are only tested. The look-ahead takes no account of picks, sees no further
than the next round's first track, and has a bounded search, so it may miss an order that separates
every artist. As far as it sees, the tests find no better order for up to seven entries, or for one
person.

With shuffle off, it's only tested where play starts, and where it goes on once the current entry
has been removed. It's also only tested that the server brings the player up to the real time, both
unasked and before each request.

### Picks
All that's proved of shuffle holds whoever has a pick. These rules are proved too:
- Nobody has more than one pick, and a pick is always an entry of theirs that's in the queue.
- `pick` makes that entry its owner's pick, and leaves the queue and everyone else's picks alone. A
  pick ends just when it's replaced, its entry leaves the queue, or any copy of its song starts.
- A pick never puts its owner ahead of someone who has waited longer and has a track that may play.
- On a person's turn, their pick plays whenever shuffle's rules 1 to 4 allow it.

It's only tested that a pick wins no tie between people who have waited equally long, that `picks`
lists the right rows, and that a folder from before there were picks opens.

### Waiting
These rules are proved:
- Every change gives its topic a new version, and nothing else does.
- A wait reports exactly those of its topics whose version is newer than the caller was told. It
  doesn't count a change as told unless it reports it.
- `since` sets what the caller was told, for just that wait's topics. It's refused only if it's
  ahead of the server, and then changes nothing.
- A reply's version is accepted as `since` on a new connection, as long as the server hasn't
  restarted. For each topic that both waits name, the second reports it exactly if it has changed
  since that reply. This doesn't hold for other topics.
- A `since` from before the server's first version is accepted, and reports all its wait's topics.

These are only tested:
- A connection keeps its record of what it was told, starting from its greeting's version.
- A restart without `--data` begins above the last run's versions, unless the date has been set
  back.
- A wait sleeps until there's a change and then wakes. A request ends it, and a blank line doesn't.
- A half-closed wait keeps to its limits. The script in slow/ tests the 10 minutes.

### Restarts with `--data`
These rules are proved:
- While saving is on, callers only see a change once the whole new state has been saved, in one
  piece. A refused command or list is neither saved nor shown.
- The bytes that are saved read back as an equal state, which isn't taken for damage.
- A player that's restored from what it saved has the same queue, next id, place in the queue,
  picks, shuffle setting and record of what has played. So shuffle's rules go on from the same round
  and turns. Its current track is the same, at the place that was saved, and every topic has a newer
  version, whatever the date.
- A start only finds nothing saved if the file is missing. It saves nothing unless loading succeeded,
  and then saves the same player with a higher version, before it uses either.

These are only tested:
- `--data` turns saving on, and a start carries on from the file that the last run saved.
- A save survives a kill or a power loss, and one that's cut short leaves the last. The power losses
  are simulated.
- Callers who act during a save take turns, and lose none of each other's changes.
- A playing track's place is saved on time, and the clock stops at a shutdown.
- The server notices damage, keeps a second server out, and gives the right messages and exit codes.

### Searching
It's proved that a search lists exactly the tracks that match every one of its words, once each and
in the catalog's order.

What counts as a match is only tested. The tests check that a word matches just when it's somewhere
in the track's artist or title, whatever the case, accents and kind of apostrophe. They also check
that a letter such as ø isn't taken for o, and where one word ends and the next begins.

## The code
The modules in src/ fall into two groups. These ones deal with the outside world:
- `main`, `talk`, `wire` and `waiting` serve the connections, and `request` and `reply` have the
  protocol's text.
- `state` holds the jukebox that the connections share, and `play_clock` has the time that it goes
  by.
- `storage` and `data_folder` keep it on the disk. saved/ is `stet accept`'s record of its types.

The others are the rules, which use no input or output:
- `jukebox` runs lists and makes snapshots, `player` is the playback clock, `queue` has the edits
  and the picks, `changes` keeps the versions, and `catalog` has the tracks and the search.
- `shuffle` chooses the next track, and begins with its rules in order. Its part `history` records
  what has played, its part `fairness` has only proofs, and `spacing` looks ahead for it.

A rule's tests are beside its module. Those in src/scenes/ run the whole server on a simulated
network, clock and disk, and the scripts in test/ run the built server. To check a change, run
`stet prove --thorough` and then `stet test --thorough --scripts`. That leaves out the script in
slow/, which takes ten minutes and says how to run it. NOTES.md has the rules that must always hold.
