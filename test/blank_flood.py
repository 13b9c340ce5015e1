#!/usr/bin/env python3
# A caller that floods its wait with blank lines holds nobody else up, and is still told of a
# change.
import threading
import time

from harness import Caller, running, stop

flood_seconds = 4


def flood(caller):
    end = time.monotonic() + flood_seconds
    while time.monotonic() < end:
        caller.send("\n" * (1 << 20))


with running() as server:
    waiter, other = Caller(timeout=30), Caller(timeout=30)
    first = waiter.greeted_version
    assert other.greeted_version == first
    waiter.send("wait\n")
    flooding = threading.Thread(target=flood, args=[waiter])
    flooding.start()
    while flooding.is_alive():
        began = time.monotonic()
        assert other.ask("ping") == []
        assert time.monotonic() - began < flood_seconds / 2, "the flood held another caller up"
        time.sleep(0.01)

    other.ask("shuffle on")
    news = waiter.read_reply()
    assert news == [["changed", "shuffle"], ["version", str(first + 1)]], news
    stop(server)
