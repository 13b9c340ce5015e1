#!/usr/bin/env python3
# A script that sends its lines in one write, and closes without reading a reply, has them all run.
import itertools
import random
import tempfile
import time

from harness import Caller, connect, running

patience_seconds = 60


def script_text(lines):
    """ann's script, cut off before its last line's end. Running that line would empty the queue."""
    whole_lines = "".join(f"{line}\n" for line in ["name ann", *lines])
    unfinished_line = "clear"
    return whole_lines + unfinished_line


def run_and_read_replies(lines):
    with Caller() as script:
        script.send(script_text(lines))
        script.finish_sending()
        script.read_to_end()


def run_and_hang_up(lines, reads_greeting):
    with connect() as script:
        if reads_greeting:
            assert script.recv(100).endswith(b"\n")
        script.sendall(script_text(lines).encode())


def queued():
    """Returns each entry's id, owner and track, as in "e1 ann t6"."""
    with Caller() as observer:
        return [" ".join(row[2:5]) for row in observer.ask("queue")]


def expect_soon(expected):
    deadline = time.monotonic() + patience_seconds
    while queued() != expected:
        assert time.monotonic() < deadline, f"{len(queued())} entries, ending {queued()[-3:]}"
        time.sleep(0.05)

    time.sleep(0.1)  # for any line that shouldn't be run
    assert queued() == expected


thousand = [f"e{i + 1} ann t1" for i in range(1000)]

# What bob has sent before, what ann's script sends, and the queue that it should leave.
cases = [
    (["add t11"], ["clear", "add t1", "add t6"], ["e2 ann t1", "e3 ann t6"]),
    ([], ["add t1"] * 1000, thousand),
    ([], ["list", *["add t1"] * 1000, "end"], thousand),
    ([], ["add t1", "add t99", "add t6"], ["e1 ann t1"]),
    ([], ["add t1", "list", "clear"], ["e1 ann t1"]),
    ([], ["add t1", "wait player", "add t6"], ["e1 ann t1", "e2 ann t6"]),
]


def random_script(rng):
    """It's under 32 KB, so that all of it reaches the server before the caller closes."""
    lines = []
    for _ in range(rng.randint(2, 6)):
        adds = [f"add t{rng.randint(1, 60)}" for _ in range(rng.choice([1, 3, 100]))]
        edit = rng.choice(["clear", "remove e2", "move e1 2", "remove e999", "name cy"])
        lines += rng.choice([
            [edit],
            ["wait player"],
            ["search"] * 100,  # more replies than the server holds back
            [""] * 4200,  # more than it reads at once
            ["list", *adds, rng.choice(["end", "end", "cancel", "", "remove e999\nend"])],
            [rng.choice(["ping", "status", "add t99", "x" * 1025])],
        ])
        lines += adds
    return lines


# Any script should leave the same queue as it does for a caller who reads every reply.
for seed in range(30):
    script = random_script(random.Random(seed))
    with running():
        run_and_read_replies(script)
        cases.append(([], script, queued()))

for case, has_data, reads_greeting in itertools.product(cases, [False, True], [False, True]):
    earlier, script, expected = case
    with tempfile.TemporaryDirectory() as folder:
        with running(folder if has_data else None):
            with Caller("bob") as bob:
                for request in earlier:
                    bob.ask(request)
            run_and_hang_up(script, reads_greeting)
            expect_soon(expected)
        if has_data:
            with running(folder):
                assert queued() == expected
