# Reviews

## 2027-01-06, at 4e3e2e4

### Bug: picking a song that someone else has queued too earns an extra turn, at their cost
Send these to a new server, one to a line:

    name bob, add t11, add t6, name ann, add t1, add t2, add t6
    play, shuffle on, pick e5, skip, skip, skip

**Right answer.** The three skips go to ann, bob and ann, as they did in 60 of 60 runs without the
`pick`. The ticket and NOTES.md's rule 14 say "A pick never earns anyone an extra turn."

**What it did.** They went to ann, ann and ann, in 60 of 60 runs. She had three turns in the round in
place of two, and bob had one in place of two.

It adds up. Give bob ten songs, and ann those ten and ten more. Of 2000 turns, bob had 744 with no
picks, and 500 when ann kept picking a shared song that was left in the round.

NOTES.md does say that a pick which starts first is "the song's play in this round for everyone", but
makes no exception to rule 14. If rule 14 only means that a pick can't take the turn that's being
given out, the program keeps it, and it's the rule's words that need mending.

### Gaps, for the owner to decide
Each was seen. Those that the owner has already settled are left out.
1. **A pick often misses its owner's next turn.** With the ticket's four people and ten songs each,
   216 of 400 picks of a random song at a random time had to wait, some until their owner's tenth
   turn. The reply is `ok` either way. This is the open question in NOTES.md.
2. **A pick can wait forever.** bob adds t1, and ann adds t1, t6 and t11. Send `play`, `shuffle on` and
   `pick e2`. After 100 rounds, e2 was still her pick, since bob's copy played in each.
3. **A pick can put one artist's songs together.** ann adds t1, t2 and t6, and shuffle plays t6 between
   the two by Paper Jam. With `pick e3`, they play back to back. Picking the current entry as it closes
   a round can also play that very song twice running.
4. **A folder that's replaced while in use gets no more saves, with no warning.** Add e1, rename the
   data folder, and put a copy of it at the old path. The next `add` gives `added e2`, but is saved in
   the renamed folder. After a restart on the old path, that song is gone and e2 is given out again.
   If `state` is deleted between runs, ids start again from e1, as README.md warns.
5. **There's no going back to the server from before picks.** It calls this one's `state` damaged,
   which could lead someone to delete a good file.

### What else was tried, with no fault found
- 60,000 random edits, picks, skips, failed lists and restarts, on small queues with shared songs and
  artists. An independent model checked the queue, `picks`, each choice and each wait's topics.
- Eight callers adding and picking at once through 20 runs that were killed, and 300 waiters, half of
  them half-closed, beside a caller who never reads. SIGTERM and a kill partway through a track.
- Folders saved by the previous server while stopped, playing, paused and playing a removed entry.
- A `state` cut at every length, with a bit flipped in each byte, doubled, or replaced by a link or a
  folder. A data folder that's a link, inside another, in use, or deleted while in use.
- Odd ids, names and search words, and the limits on a line, a name, a list and the queue.
- 1000 entries and up to 1000 people with 64-byte names, each with a pick. A list of 2000 skips took
  at most 0.8 s and a start 0.02 s, and `state` reached 140 KB.

Not tried: a real power loss, a full disk, setting the date back, and the 10-minute limits.

## 2027-01-06, second review, at b6be548
The code hasn't changed since the review above, so its findings are still open.

### Bug: with `--data`, a script that hangs up without reading its replies loses its commands
Start with one song in the queue. Then run either of these from bash:

    printf '%s\n' 'name ann' list 'add t1' 'add t6' end >/dev/tcp/127.0.0.1/6600

    exec 3<>/dev/tcp/127.0.0.1/6600; read -r <&3
    printf '%s\n' 'name ann' clear 'add t1' 'add t6' >&3; exec 3>&-

**Right answer.** t1 and t6 are queued, as they were in 50 of 50 runs of each script without `--data`.
SPEC.md's callers are "small scripts", and every line was valid and sent whole. Nothing in README.md
says that a script has to read its replies, or that `--data` changes which requests are run.

**What it did.** With `--data`, in 50 of 50 runs each, the first script added nothing, and **the
second cleared the queue and added nothing.** Both exited with 0, and the server printed no error.
Plain `add`s in place of the first script's list are lost too. A lone `clear` sent that way works.

No `ok` was read, so NOTES.md's rule 10 isn't broken. A script that reads its replies loses nothing,
even if it has closed its sending side. Without `--data`, only long scripts that didn't read the
greeting lost anything: 584 of 1000 `add`s ran, and a list of 1000 didn't run.

### Bug: after a finished round, shuffle can play a new queue with no turns and no spacing
Send these to a new server. The first line plays a whole round, and leaves the player stopped.

    name cy, add t1, add t6, add t11, shuffle on, play, skip, skip, clear, skip
    name ann, add t16, add t21, add t26, name bob, add t1, add t6, add t11
    play, skip, skip, skip, skip, skip

**Right answer.** ann and bob alternate, as they did in 40 of 40 runs when cy's songs were t2, t7 and
t12. SPEC.md says that shuffle takes turns, and separates artists where it can. Every track of the
old queue had played, and none of the new entries had, so alternating repeats nothing early.

**What it did.** It played ann, ann, ann, bob, bob, bob, in 40 of 40 runs. With ten songs each, and a
restart with `--data` between the two queues, the second person waited behind 38 minutes of music.
Artists suffer too. After a finished round of t1, t2 and t3, a new queue of those and t6, t7 and t8
played three by The Standups and then three by Paper Jam, in 40 of 40 runs.

The owner has settled that a song which is added again waits if it has played in "the round under
way". This is only a bug if a round is over once it has all played, been cleared and stopped. If the
owner means it to go on even then, README.md should say so.

### Gaps, for the owner to decide
1. **Case isn't ignored in Turkish names.** `name İpek` and `name ipek` are two people, who each get
   a turn. `Işık` and `IŞIK` are two owners as well. README.md says that a name's case is ignored.
2. **A song can come back with only one other in between,** across the end of a round. With two people
   and five songs each, that happened 90 times in 200 rounds. No rule forbids it.
3. **Pasted text can miss in a search.** `search weeks’` with a curly apostrophe doesn't find "Two
   Weeks' Notice", and `search rain okafor` finds nothing if a no-break space joins the two words.

### What else was tried, with no fault found
- The 10-minute limits, in real time: a silent caller, an unfinished line or list, a half-closed wait,
  waits that outlast the limit, and a line and a list sent a piece each minute. A waiter followed 72
  track changes meanwhile, with no drift.
- Saves made to fail, by a full-disk error at the sync, an error at the rename and a limit on file
  size. Each exited with 1, gave no `ok` and kept the earlier queue. A kill while saves took 0.9 s.
- SIGINT, SIGHUP, a doubled SIGTERM or SIGINT, and a server that was suspended for 12 seconds.
- A `--data` that's empty, `-`, nested or a dangling link. A `state` that's a pipe or a dangling link,
  and other files in the folder with names like a save's.
- Three million changes on one connection, 3000 full `queue`s sent at once, and 50,000 different
  names. Memory was under 5 MB after each. A bad line with 20,000 commands behind it.
- 2000 skips through each of 42 full queues, with few or many people and artists. None took over 0.9 s.

Not tried: a real power loss, a disk that's really full, and setting the date back.
