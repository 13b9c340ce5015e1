#!/usr/bin/env python3
# Callers who have gone don't keep anyone out, wherever they left off. Those who have only closed
# their sending side look the same to the server, and are still told of a change.
import resource
import time

from harness import Busy, Caller, running, stop

max_files = 1024  # the server's, so it has room for fewer connections than this
patience_seconds = 15


def admitted_caller():
    deadline = time.monotonic() + patience_seconds
    while True:
        try:
            return Caller(timeout=30)
        except Busy:
            assert time.monotonic() < deadline, "the server is full of callers who have gone"
            time.sleep(0.1)


def leave_after(request):
    for _ in range(max_files):
        with admitted_caller() as caller:
            caller.send(request)


def half_closed_waiter():
    caller = admitted_caller()
    caller.send("wait\n")
    caller.finish_sending()
    return caller


with running(limit=(resource.RLIMIT_NOFILE, max_files)) as server:
    connected = admitted_caller()
    connected.send("wait\n")
    for request in ["", "pi", "ping\n", "list\nclear\n", "wait\n", "wait\n\n", "wait\npi"]:
        leave_after(request)

    # There's still room for as many real waiters as an office could have.
    waiters = [half_closed_waiter() for _ in range(300)]
    time.sleep(2)
    with admitted_caller() as changer:
        changer.send("shuffle on\n")
    connected.finish_sending()
    for waiter in [connected] + waiters:
        with waiter:
            reply = waiter.read_to_end()
        assert reply.startswith("changed\tshuffle\n"), reply
    stop(server)
