# Notes

## Open questions
SPEC.md is a short brief. These are the readings that were chosen, and the owner may want others.

- **Is a song that's queued twice one track or two?** One. Shuffle plays it once a round, so nobody
  can get more plays for a song by adding it again. With shuffle off, each copy plays.
- **What if taking turns and separating artists disagree?** Turns win. An artist plays twice running
  if the person whose turn it is has nothing else left in the round.
- **What does removing the current track do?** It leaves the queue and plays to its end. `skip` is
  what cuts a track short.
- **How far back is "just before" a wait?** Back to the connection's greeting, or to the last wait
  that reported that topic. A script that reconnects can name an earlier version.
- **Who may do what?** Coworkers trust each other. A name is taken at its word, and anyone may edit
  anyone's entries.
- **Does the queue outlive the server?** No. Nothing is saved.

## Rules that must always hold
1. Every queued track plays once before shuffle repeats any.
2. Shuffle never gives someone another turn while I've waited longer and have a track to play.
3. Shuffle doesn't play the same artist twice running if the turn allows another.
4. Editing the queue never restarts or interrupts the current track.
5. My list of edits happens all at once, or, if it fails, changes nothing.
6. A change made just before I begin waiting is still reported.
7. An edit never loses, doubles or reorders the entries that it doesn't name.
