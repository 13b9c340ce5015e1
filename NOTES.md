# Notes

## Rules that must always hold
1. Every queued track plays once before shuffle repeats any. That goes for each round, and for a
   song that's added late, unless it has already played in the round under way. When play begins
   from stopped, the round includes every queued song.
2. Shuffle never gives someone another turn while I've waited longer and have a track that rule 1
   lets it play.
3. Shuffle doesn't play the same artist twice running if the turn allows another.
4. An edit never restarts or interrupts the current track, and never loses, doubles or reorders the
   entries that it doesn't name.
5. My list of edits happens all at once, or, if it fails, changes nothing.
6. A change made just before I begin waiting is still reported, even if I've reconnected and passed
   the version from my last wait for that topic, and even if the server has restarted.
7. Every whole request that reaches the server is run, even if I hang up without reading, unless a
   bad request or a shutdown comes first. A last line with no line ending isn't whole, and isn't
   run.
8. A search finds exactly the tracks that have each of my words in their artist or title, whatever
   case and accents either of us used.
9. Names that differ by an accent belong to different people.
10. Nobody has more than one pick. A pick is always an entry of theirs that's in the queue, and
    never outlasts the next start of its song.
11. A pick has no say in whose turn it is, even in a tie, and the song before it isn't chosen to
    suit it. It only replaces its owner's song, on a turn that was already theirs.
12. With `--data`, a change that anyone has been told of, even by a refusal or a greeting, survives
    any restart or crash, and a list never survives in part.
13. With `--data`, a restart never lets shuffle repeat a song early or take away my turn.
14. On one folder, an entry id never comes to name another entry.

## Other rules
These are the ones that neither SPEC.md nor README.md gives.

### Searching and editing
- To a search, an accent is any combining mark, whether it arrives joined to its letter, as in é, or
  after it, and a word that's nothing but accents is left out. A letter that Unicode can't split is
  a letter of its own, so `tømas` doesn't find Tomas.
- A name is taken at its word, and anyone may edit anyone's entries.

### Playing
- If the current track is removed, it leaves the queue and plays to its end. With shuffle off, play
  then goes on from where it was.
- With shuffle off, each copy of a song that's queued twice plays.
- `play` while playing, and `pause` while paused or stopped, succeed and change nothing.
- A track counts as played as soon as it starts, even if it's skipped, and even with shuffle off.
  "The last five to start" are five such starts, even if a song is among them twice.
- Ending a pause isn't a start, and nor is carrying on after a restart. So picking the song that's
  playing is for the next time that it starts.
- A song that's removed and added again never plays twice in a round. If it has played in this one,
  the round's other tracks go first, even the repeats. Otherwise it goes before the repeats, like
  any new song, so its owner can bring it forward that way.
- Shuffle remembers my last turn for 1000 tracks, even if I remove my songs and add them again.
  After that I count as new, and go before the rest.

### Waiting
- A command or a list is only a change to a topic if it leaves that topic different. So one that
  leaves things as they were wakes nobody. Moving a pick isn't a change to `shuffle`, and nor is a
  list that makes a pick and then plays it.
- Without `since`, a wait reports the changes to a topic, including the caller's own, back to the
  last wait that reported that topic, or else to the connection's greeting.
- A wait ends at the first byte of the next request. Whitespace before that is dropped, and doesn't
  count toward a line's limit.

### Slow and missing callers
- Other callers wait while a list runs. The slowest, 2000 skips through a full shuffled queue, takes
  about a second.
- A burst of callers who hang up on their waits can fill the server, but only for about a second.
- If a caller stays but leaves no room for a reply, its later requests wait for a minute, and then
  that reply is lost. Once one is lost, the rest are run with no replies, a `wait` ends at once, and
  the connection is reset when it has been silent for a second.

### With `--data`
- Commands, `queue` and `status` wait while a save is under way.
- Every start saves its first version, so the server won't start on a full or read-only disk.
- A folder that has other files, but no saved state, starts empty. Those files are left alone.
- The clock stops when the server is told to stop, however long it then takes to exit.
- Where open files are what limits connections, there's room for fewer: 448 in place of 704 at
  `ulimit -n 1024`.
