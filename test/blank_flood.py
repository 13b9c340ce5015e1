#!/usr/bin/env python3
# A caller that floods its wait with blank lines holds nobody else up, and is still told of a change.
import os
import socket
import subprocess
import threading
import time

port = int(os.environ["PORT"])
flood_seconds = 4


def connect():
    caller = socket.create_connection(("127.0.0.1", port), timeout=30)
    replies = caller.makefile("rb")
    greeting, version = replies.readline().split(b"\t")
    assert greeting == b"music-queue"
    return caller, replies, int(version)


def flood(caller):
    end = time.monotonic() + flood_seconds
    while time.monotonic() < end:
        caller.sendall(b"\n" * (1 << 20))


server = subprocess.Popen(
    [os.environ["PROGRAM"], "--listen", f"127.0.0.1:{port}"], stdout=subprocess.PIPE
)
try:
    server.stdout.readline()
    waiter, news, first = connect()
    other, replies, version = connect()
    assert version == first
    waiter.sendall(b"wait\n")
    flooding = threading.Thread(target=flood, args=[waiter])
    flooding.start()
    while flooding.is_alive():
        began = time.monotonic()
        other.sendall(b"ping\n")
        assert replies.readline() == b"ok\n"
        assert time.monotonic() - began < flood_seconds / 2, "the flood held another caller up"
        time.sleep(0.01)

    other.sendall(b"shuffle on\n")
    reply = b"".join(news.readline() for _ in range(3))
    assert reply == b"changed\tshuffle\nversion\t%d\nok\n" % (first + 1), reply
finally:
    server.terminate()
    server.wait()
