# Notes

## Open questions
SPEC.md is a short brief. These are the readings that were chosen, and the owner may want others.

- **Should a reply's version cover topics that its wait didn't name?** It doesn't. If the queue
  changes, `wait player` replies with version V, and the script reconnects with `wait since V`, it
  isn't told of the queue. Holding the version back for topics that nobody asked about would give a
  script that only follows the player the same news twice. To cover both, a reply would need a
  version for each topic, which changes the protocol.
- **What if taking turns and playing everything once disagree?** Playing everything wins. If ann
  adds ten songs when bob has only repeats left, all ten play before his next turn. To alternate,
  shuffle would have to repeat his songs while hers hadn't played.
- **Is a song that's removed and added again new?** Partly. It never plays twice in a round, so if
  it has played in this one, the round's other tracks go first, even the repeats. Otherwise it goes
  before the repeats, like any new song, so its owner can bring it forward that way.
- **Is a song that's queued twice one track or two?** One. Shuffle plays it once a round, so nobody
  can get more plays for a song by adding it again. With shuffle off, each copy plays.
- **What if taking turns and separating artists disagree?** Turns win. An artist plays twice running
  if the person whose turn it is has nothing else that may play.
- **How far should shuffle look ahead to separate artists?** To the first track of the next round.
  So how one round ends can still force an artist to play twice running later in the next. Planning
  further would keep other callers waiting for longer, and any edit spoils the plan.
- **What does removing the current track do?** It leaves the queue and plays to its end. `skip` is
  what cuts a track short.
- **How far back is "just before" a wait?** Back to the connection's greeting, or to the last wait
  that reported that topic. A script that reconnects can name an earlier version.
- **Who may do what?** Coworkers trust each other. A name is taken at its word, and anyone may edit
  anyone's entries.
- **Does the queue outlive the server?** No. Nothing is saved, and entry ids start again from `e1`.
  So a script that reconnects shouldn't use an id until it has read the queue again.

## Rules that must always hold
1. Every queued track plays once before shuffle repeats any. That goes for each round, and for a
   song that's added late, unless it has already played in the round under way.
2. Shuffle never gives someone another turn while I've waited longer and have a track that rule 1
   lets it play.
3. Shuffle doesn't play the same artist twice running if the turn allows another.
4. Editing the queue never restarts or interrupts the current track.
5. My list of edits happens all at once, or, if it fails, changes nothing.
6. A change made just before I begin waiting is still reported, even if I've reconnected and passed
   the version from my last wait for that topic, and even if the server has restarted.
7. An edit never loses, doubles or reorders the entries that it doesn't name.
8. A search finds exactly the tracks that have each of my words in their artist or title, whatever
   case and accents either of us used.
9. Names that differ by an accent belong to different people.

## Other rules
- To a search, an accent is any combining mark, whether it arrives joined to its letter, as in é, or
  after it. A letter that Unicode can't split is a letter of its own, so `tømas` doesn't find Tomas.
- A word that's nothing but accents is left out of a search.
- A search's rows keep the catalog's spelling and order.
- A track counts as played as soon as it starts, even if it's skipped, and even with shuffle off.
- Removing my songs and adding them again doesn't make shuffle forget my last turn.
- Someone who hasn't had a turn in the last 1000 tracks counts as new, and goes before the rest.
- Someone who has run out of tracks sits out the rest of the round.
- If shuffle has to repeat an artist at the start of a round, it picks another track if it can.
- With shuffle off, play goes on from the current entry's place, even if it has been moved. If it has
  been removed, play goes on from where it was.
- `play` while playing, and `pause` while paused or stopped, succeed and change nothing.
- A command or a list that leaves things as they were isn't a change, and wakes nobody.
- A caller is told of its own changes too.
- A wait ends at the first byte of the next request. Whitespace before that is dropped, and doesn't
  count toward a line's limit.
- A burst of callers who hang up on their waits can fill the server, but only for about a second.
- Other callers wait while a list runs. The slowest, 2000 skips through a full shuffled queue, takes
  about a second.
- A last line with no line ending isn't run.
