#!/usr/bin/env python3
# Callers who have gone don't keep anyone out.
import os
import resource
import socket
import subprocess
import time

port = int(os.environ["PORT"])
max_files = 1024  # the server's, so it has room for fewer connections than this
patience_seconds = 15


def connect():
    deadline = time.monotonic() + patience_seconds
    while True:
        caller = socket.create_connection(("127.0.0.1", port), timeout=30)
        greeting = caller.recv(100)
        if greeting.startswith(b"music-queue\t"):
            return caller

        caller.close()
        assert greeting.startswith(b"error busy"), greeting
        assert time.monotonic() < deadline, "the server is full of callers who have gone"
        time.sleep(0.1)


def leave_after(request):
    for _ in range(max_files):
        with connect() as caller:
            caller.sendall(request)


server = subprocess.Popen(
    [os.environ["PROGRAM"], "--listen", f"127.0.0.1:{port}"],
    stdout=subprocess.PIPE,
    preexec_fn=lambda: resource.setrlimit(resource.RLIMIT_NOFILE, (max_files, max_files)),
)
try:
    server.stdout.readline()
    leave_after(b"wait\n")
finally:
    server.terminate()
    server.wait()
