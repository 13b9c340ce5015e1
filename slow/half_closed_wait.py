#!/usr/bin/env python3
# A wait whose caller has closed its sending side ends after ten minutes, so this takes that long.
# Run it with the built server's path in PROGRAM, and a free port in PORT.
import os
import socket
import subprocess
import time

port = int(os.environ["PORT"])
server = subprocess.Popen(
    [os.environ["PROGRAM"], "--listen", f"127.0.0.1:{port}"], stdout=subprocess.PIPE
)
try:
    server.stdout.readline()
    caller = socket.create_connection(("127.0.0.1", port), timeout=630)
    replies = caller.makefile("rb")
    first = int(replies.readline().removeprefix(b"music-queue\t"))
    began = time.monotonic()
    caller.sendall(b"wait\n")
    caller.shutdown(socket.SHUT_WR)
    reply = replies.read()
    assert reply == b"version\t%d\nok\n" % first, reply
    assert 600 <= time.monotonic() - began <= 605
finally:
    server.terminate()
    server.wait()
