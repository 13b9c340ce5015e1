#!/usr/bin/env python3
# Runs the built server with --data, for what a simulation can't show: real kills, locks and limits.
import contextlib
import os
import random
import resource
import subprocess
import tempfile
import threading
import time

from harness import Caller, command, connect, running, stop


def kills_lose_nothing(folder):
    told = {name: [] for name in ["ann", "bob", "cy"]}
    given_out = []

    # Each list swaps a person's two entries for two new ones.
    def keep_swapping(name, caller):
        with contextlib.suppress(ConnectionError):
            while True:
                removes = "".join(f"remove e{entry}\n" for entry in told[name])
                rows = caller.ask(f"list\n{removes}add t1\nadd t6\nend")
                told[name] = [int(row[1][1:]) for row in rows]
                given_out.extend(told[name])

    for _ in range(30):
        with running(folder):
            queue = Caller().ask("queue")
            for name in told:
                kept = [int(row[2][1:]) for row in queue if row[3] == name]
                assert kept == told[name] or (len(kept) == 2 and kept > told[name]), (kept, told)
                if kept != told[name]:
                    given_out.extend(kept)
                told[name] = kept

            threads = [threading.Thread(target=keep_swapping, args=[n, Caller(n)]) for n in told]
            for thread in threads:
                thread.start()
            time.sleep(random.uniform(0.02, 0.2))
        for thread in threads:
            thread.join()

    assert given_out and len(set(given_out)) == len(given_out)
    with running(folder):
        assert os.listdir(folder) == ["state"]


def largest_state_is_kept(folder):
    with running(folder):
        caller = Caller()
        for i in range(1000):
            caller.ask(f"name {i:064}")
            caller.ask(f"add t{i % 60 + 1}")
        caller.ask("list\nshuffle on\nplay\npause\n" + "skip\n" * 1997 + "end")
        caller.ask("list\n" + "".join(f"pick e{i + 1}\n" for i in range(1000)) + "end")
        before = caller.ask("queue"), caller.ask("status")[:-1]
    with running(folder):
        assert (Caller().ask("queue"), Caller().ask("status")[:-1]) == before
        assert Caller().ask("picks") == [["pick", f"e{i + 1}", f"{i:064}"] for i in range(1000)]
    assert os.path.getsize(f"{folder}/state") < 150_000


def orderly_stop_keeps_the_place(folder):
    with running(folder) as server:
        caller = Caller("ann")
        caller.ask("list\nadd t59\nplay\nend")
        time.sleep(1)  # too soon for the place to have been saved by itself
        stop(server)
    with running(folder):
        state, _, elapsed, *_ = Caller().ask("status")
        assert state[1] == "playing" and int(elapsed[1]) >= 1


def unusable_folders_are_refused(folder):
    with running(folder):
        for path in [folder, f"{folder}/state"]:
            other = subprocess.run(command(path, 0), capture_output=True, timeout=30)
            assert other.returncode == 1 and other.stderr and not other.stdout, other
        Caller("ann").ask("add t1")
    with running(folder):
        assert len(Caller().ask("queue")) == 1


def failed_save_ends_the_server(folder):
    with running(folder, (resource.RLIMIT_FSIZE, 1000), stderr=subprocess.PIPE) as server:
        Caller("ann").ask("add t1")
        with contextlib.suppress(ConnectionError):
            Caller("ann").ask("list\n" + "add t1\n" * 500 + "end")
            raise AssertionError("a list that couldn't be saved got an ok")
        assert server.wait(30) == 1 and b"couldn't save" in server.stderr.read()
    with running(folder):
        assert len(Caller().ask("queue")) == 1


def full_server_can_still_open_its_file(folder):
    with running(folder, (resource.RLIMIT_NOFILE, 256)), contextlib.ExitStack() as crowd:
        caller = Caller("ann")
        for _ in range(20):
            for _ in range(30):
                with contextlib.suppress(ConnectionError):
                    other = crowd.enter_context(connect())
                    other.sendall(b"wait shuffle\n")
            caller.ask("add t1")


for check in [
    kills_lose_nothing,
    largest_state_is_kept,
    orderly_stop_keeps_the_place,
    unusable_folders_are_refused,
    failed_save_ends_the_server,
    full_server_can_still_open_its_file,
]:
    with tempfile.TemporaryDirectory() as parent:
        check(f"{parent}/var/music")
