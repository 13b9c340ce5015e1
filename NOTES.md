# Notes

## Rules that must always hold
1. Every queued track plays once before shuffle repeats any. That goes for each round, and for a
   song that's added late, unless it has already played in the round under way.
2. Shuffle never gives someone another turn while I've waited longer and have a track that rule 1
   lets it play.
3. Shuffle doesn't play the same artist twice running if the turn allows another.
4. Editing the queue never restarts or interrupts the current track.
5. My list of edits happens all at once, or, if it fails, changes nothing.
6. A change made just before I begin waiting is still reported, even if I've reconnected and passed
   the version from my last wait for that topic, and even if the server has restarted.
7. An edit never loses, doubles or reorders the entries that it doesn't name.
8. A search finds exactly the tracks that have each of my words in their artist or title, whatever
   case and accents either of us used.
9. Names that differ by an accent belong to different people.
10. With `--data`, a change that anyone has been told of survives any restart or crash, and a list
    never survives in part.
11. With `--data`, a restart never lets shuffle repeat a song early or take away my turn.
12. On one folder, an entry id never comes to name another entry.
13. Nobody has more than one pick, and a pick is always an entry of theirs that's in the queue.
14. A pick has no say in whose turn it is. It only replaces its owner's song, on a turn that was
    already theirs.
15. Every whole request that reaches the server is run, even if I hang up without reading, unless a
    bad request or a shutdown comes first.
16. When play begins from stopped, the round includes every queued song.
17. A pick never outlasts the next start of its song.

## Other rules
- To a search, an accent is any combining mark, whether it arrives joined to its letter, as in é, or
  after it. A letter that Unicode can't split is a letter of its own, so `tømas` doesn't find Tomas.
- Only the words that are sought are split at Unicode's white space. The word `search` itself has to
  be followed by ASCII white space, like any command's.
- A word that's nothing but accents is left out of a search.
- A search's rows keep the catalog's spelling and order.
- Coworkers trust each other. A name is taken at its word, and anyone may edit anyone's entries.
- Playing everything once comes before taking turns. If ann adds ten songs when bob has only repeats
  left, all ten play before his next turn.
- Taking turns comes before separating artists. An artist plays twice running if the person whose
  turn it is has nothing else that may play.
- A song that's removed and added again never plays twice in a round. If it has played in this one,
  the round's other tracks go first, even the repeats. Otherwise it goes before the repeats, like
  any new song, so its owner can bring it forward that way.
- A song that's queued twice is one track to shuffle, which plays it once a round. With shuffle off,
  each copy plays.
- If the current track is removed, it leaves the queue and plays to its end.
- A track counts as played as soon as it starts, even if it's skipped, and even with shuffle off.
- Removing my songs and adding them again doesn't make shuffle forget my last turn.
- Someone who hasn't had a turn in the last 1000 tracks counts as new, and goes before the rest.
- Someone who has run out of tracks sits out the rest of the round.
- If shuffle has to repeat an artist at the start of a round, it chooses another track if it can,
  unless the one that has just played is the pick for that turn.
- "The last five to start" are five starts, even if a song is among them twice, and whether or not
  shuffle was on. They only break ties, so a song can still come back sooner.
- Shuffle decides whose turn it is, and looks ahead, as if nobody had a pick. So a pick wins no tie,
  and the song before it isn't chosen to suit it.
- Picking the song that's playing is for the next time that it starts. Ending a pause isn't a start,
  and nor is carrying on after a restart.
- Moving a pick isn't a change to `shuffle`. Nor is a list that leaves the picks as they were, even
  if it makes one and then plays it.
- With shuffle off, play goes on from the current entry's place, even if it has been moved. If it has
  been removed, play goes on from where it was.
- `play` while playing, and `pause` while paused or stopped, succeed and change nothing.
- A command or a list that leaves things as they were isn't a change, and wakes nobody.
- "Just before" a wait goes back to the connection's greeting, or to the last wait that reported
  that topic, unless the wait names a version with `since`.
- A caller is told of its own changes too.
- A wait ends at the first byte of the next request. Whitespace before that is dropped, and doesn't
  count toward a line's limit.
- A burst of callers who hang up on their waits can fill the server, but only for about a second.
- Other callers wait while a list runs. The slowest, 2000 skips through a full shuffled queue, takes
  about a second.
- A last line with no line ending isn't run.
- If a caller stays but leaves no room for a reply, its later requests wait for a minute. Then they're
  run with no replies, and the connection is reset once it has been silent for a second.
- Once a reply has been lost, a `wait` on that connection ends at once.
- With `--data`, a refusal or a greeting counts as being told, so neither shows an unsaved change.
- Commands, `queue` and `status` wait while a save is under way.
- Every start saves its first version, so the server won't start on a full or read-only disk.
- A folder that has other files, but no saved state, starts empty. Those files are left alone.
- With `--data`, the clock stops when the server is told to stop, however long it then takes to exit.
- Where open files are what limits connections, `--data` leaves room for fewer: 448 in place of 704
  at `ulimit -n 1024`.
