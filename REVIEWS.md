# Reviews

## 2027-01-06, at 4e3e2e4

### Bug: picking a song that someone else has queued too earns an extra turn, at their cost
Send these to a new server, one to a line:

    name bob, add t11, add t6, name ann, add t1, add t2, add t6
    play, shuffle on, pick e5, skip, skip, skip

**Right answer.** The three skips go to ann, bob and ann, as they did in 60 of 60 runs without the
`pick`. The ticket and NOTES.md's rule 14 say "A pick never earns anyone an extra turn."

**What it did.** They went to ann, ann and ann, in 60 of 60 runs. She had three turns in the round in
place of two, and bob had one in place of two.

It adds up. Give bob ten songs, and ann those ten and ten more. Of 2000 turns, bob had 744 with no
picks, and 500 when ann kept picking a shared song that was left in the round.

NOTES.md does say that a pick which starts first is "the song's play in this round for everyone", but
makes no exception to rule 14. If rule 14 only means that a pick can't take the turn that's being
given out, the program keeps it, and it's the rule's words that need mending.

### Gaps, for the owner to decide
Each was seen. Those that the owner has already settled are left out.
1. **A pick often misses its owner's next turn.** With the ticket's four people and ten songs each,
   216 of 400 picks of a random song at a random time had to wait, some until their owner's tenth
   turn. The reply is `ok` either way. This is the open question in NOTES.md.
2. **A pick can wait forever.** bob adds t1, and ann adds t1, t6 and t11. Send `play`, `shuffle on` and
   `pick e2`. After 100 rounds, e2 was still her pick, since bob's copy played in each.
3. **A pick can put one artist's songs together.** ann adds t1, t2 and t6, and shuffle plays t6 between
   the two by Paper Jam. With `pick e3`, they play back to back. Picking the current entry as it closes
   a round can also play that very song twice running.
4. **A folder that's replaced while in use gets no more saves, with no warning.** Add e1, rename the
   data folder, and put a copy of it at the old path. The next `add` gives `added e2`, but is saved in
   the renamed folder. After a restart on the old path, that song is gone and e2 is given out again.
   If `state` is deleted between runs, ids start again from e1, as README.md warns.
5. **There's no going back to the server from before picks.** It calls this one's `state` damaged,
   which could lead someone to delete a good file.

### What else was tried, with no fault found
- 60,000 random edits, picks, skips, failed lists and restarts, on small queues with shared songs and
  artists. An independent model checked the queue, `picks`, each choice and each wait's topics.
- Eight callers adding and picking at once through 20 runs that were killed, and 300 waiters, half of
  them half-closed, beside a caller who never reads. SIGTERM and a kill partway through a track.
- Folders saved by the previous server while stopped, playing, paused and playing a removed entry.
- A `state` cut at every length, with a bit flipped in each byte, doubled, or replaced by a link or a
  folder. A data folder that's a link, inside another, in use, or deleted while in use.
- Odd ids, names and search words, and the limits on a line, a name, a list and the queue.
- 1000 entries and up to 1000 people with 64-byte names, each with a pick. A list of 2000 skips took
  at most 0.8 s and a start 0.02 s, and `state` reached 140 KB.

Not tried: a real power loss, a full disk, setting the date back, and the 10-minute limits.
