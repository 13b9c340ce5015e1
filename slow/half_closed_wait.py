#!/usr/bin/env python3
# A wait whose caller has closed its sending side ends after ten minutes, so this takes that long.
# Run it with the built server's path in PROGRAM, and a free port in PORT.
import pathlib
import sys
import time

sys.path.insert(0, str(pathlib.Path(__file__).resolve().parents[1] / "test"))
from harness import Caller, running, stop

with running() as server:
    caller = Caller(timeout=630)
    began = time.monotonic()
    caller.send("wait\n")
    caller.finish_sending()
    reply = caller.read_to_end()
    assert reply == f"version\t{caller.greeted_version}\nok\n", reply
    assert 600 <= time.monotonic() - began <= 605
    stop(server)
