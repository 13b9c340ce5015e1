#!/usr/bin/env python3
# A script that sends its lines in one write, and closes without reading a reply, has them all run.
import contextlib
import itertools
import os
import random
import socket
import subprocess
import tempfile
import time

address = ("127.0.0.1", int(os.environ["PORT"]))
patience_seconds = 60


@contextlib.contextmanager
def running(options):
    command = [os.environ["PROGRAM"], "--listen", "%s:%d" % address, *options]
    with subprocess.Popen(command, stdout=subprocess.PIPE) as server:
        try:
            assert server.stdout.readline().startswith(b"listening")
            yield
        finally:
            server.kill()


def encode(lines):
    """The last line has no ending, so it's never run, but it does end a wait."""
    return "\n".join([*lines, "clear"]).encode()


def ask(lines):
    with socket.create_connection(address, timeout=patience_seconds) as caller:
        caller.sendall(encode(lines))
        caller.shutdown(socket.SHUT_WR)
        return caller.makefile().read().splitlines()


def hang_up_after(lines, reads_greeting):
    with socket.create_connection(address, timeout=patience_seconds) as script:
        if reads_greeting:
            assert script.recv(100).endswith(b"\n")
        script.sendall(encode(lines))


def queued():
    """Returns each entry's id, owner and track, as in "e1 ann t6"."""
    return [" ".join(row.split("\t")[2:5]) for row in ask(["queue"]) if row.startswith("entry")]


def expect_soon(expected):
    deadline = time.monotonic() + patience_seconds
    while queued() != expected:
        assert time.monotonic() < deadline, f"{len(queued())} entries, ending {queued()[-3:]}"
        time.sleep(0.05)

    time.sleep(0.1)  # for any line that shouldn't be run
    assert queued() == expected


thousand = [f"e{i + 1} ann t1" for i in range(1000)]

# What bob has sent before, what ann's script sends, and the queue that it should leave.
cases = [
    (["add t11"], ["clear", "add t1", "add t6"], ["e2 ann t1", "e3 ann t6"]),
    ([], ["add t1"] * 1000, thousand),
    ([], ["list", *["add t1"] * 1000, "end"], thousand),
    ([], ["add t1", "add t99", "add t6"], ["e1 ann t1"]),
    ([], ["add t1", "list", "clear"], ["e1 ann t1"]),
    ([], ["add t1", "wait player", "add t6"], ["e1 ann t1", "e2 ann t6"]),
]


def random_script(rng):
    """It's under 32 KB, so that all of it reaches the server before the caller closes."""
    lines = []
    for _ in range(rng.randint(2, 6)):
        adds = [f"add t{rng.randint(1, 60)}" for _ in range(rng.choice([1, 3, 100]))]
        edit = rng.choice(["clear", "remove e2", "move e1 2", "remove e999", "name cy"])
        lines += rng.choice([
            [edit],
            ["wait player"],
            ["search"] * 100,  # more replies than the server holds back
            [""] * 4200,  # more than it reads at once
            ["list", *adds, rng.choice(["end", "end", "cancel", "", "remove e999\nend"])],
            [rng.choice(["ping", "status", "add t99", "x" * 1025])],
        ])
        lines += adds
    return lines


# Any script should leave the same queue as it does for a caller who reads every reply.
for seed in range(30):
    script = random_script(random.Random(seed))
    with running([]):
        ask(["name ann", *script])
        cases.append(([], script, queued()))

for case, has_data, reads_greeting in itertools.product(cases, [False, True], [False, True]):
    earlier, script, expected = case
    with tempfile.TemporaryDirectory() as folder:
        options = ["--data", folder] if has_data else []
        with running(options):
            ask(["name bob", *earlier])
            hang_up_after(["name ann", *script], reads_greeting)
            expect_soon(expected)
        if has_data:
            with running(options):
                assert queued() == expected
