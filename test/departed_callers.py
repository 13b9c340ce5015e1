#!/usr/bin/env python3
# Callers who have gone don't keep anyone out, wherever they left off. Those who have only closed
# their sending side look the same to the server, and are still told of a change.
import os
import resource
import socket
import subprocess
import time

port = int(os.environ["PORT"])
max_files = 1024  # the server's, so it has room for fewer connections than this
patience_seconds = 15


def connect():
    deadline = time.monotonic() + patience_seconds
    while True:
        caller = socket.create_connection(("127.0.0.1", port), timeout=30)
        greeting = caller.recv(100)
        if greeting.startswith(b"music-queue\t"):
            return caller

        caller.close()
        assert greeting.startswith(b"error busy"), greeting
        assert time.monotonic() < deadline, "the server is full of callers who have gone"
        time.sleep(0.1)


def leave_after(request):
    for _ in range(max_files):
        with connect() as caller:
            caller.sendall(request)


def read_to_end(caller):
    with caller, caller.makefile("rb") as replies:
        return replies.read()


def half_closed_waiter():
    caller = connect()
    caller.sendall(b"wait\n")
    caller.shutdown(socket.SHUT_WR)
    return caller


server = subprocess.Popen(
    [os.environ["PROGRAM"], "--listen", f"127.0.0.1:{port}"],
    stdout=subprocess.PIPE,
    preexec_fn=lambda: resource.setrlimit(resource.RLIMIT_NOFILE, (max_files, max_files)),
)
try:
    server.stdout.readline()
    connected = connect()
    connected.sendall(b"wait\n")
    for request in [b"", b"pi", b"ping\n", b"list\nclear\n", b"wait\n", b"wait\n\n", b"wait\npi"]:
        leave_after(request)

    # There's still room for as many real waiters as an office could have.
    waiters = [half_closed_waiter() for _ in range(300)]
    time.sleep(2)
    connect().sendall(b"shuffle on\n")
    connected.shutdown(socket.SHUT_WR)
    for waiter in [connected] + waiters:
        reply = read_to_end(waiter)
        assert reply.startswith(b"changed\tshuffle\n"), reply
finally:
    server.terminate()
    server.wait()
