"""How the Python scripts in test/ and slow/ start the built server and call it.

The server's path is in PROGRAM, and a free port in PORT. This file has no #! line, so that
`stet test --scripts` doesn't run it.
"""
import contextlib
import os
import resource
import socket
import subprocess

port = int(os.environ["PORT"])


def command(folder=None, listen_port=port):
    data = ["--data", folder] if folder else []
    return [os.environ["PROGRAM"], "--listen", f"127.0.0.1:{listen_port}", *data]


@contextlib.contextmanager
def running(folder=None, limit=None, stderr=None):
    """Starts a server, with an optional (resource, value) limit, and kills it afterward."""
    with subprocess.Popen(
        command(folder),
        stdout=subprocess.PIPE,
        stderr=stderr,
        preexec_fn=limit and (lambda: resource.setrlimit(limit[0], (limit[1], limit[1]))),
    ) as server:
        try:
            assert server.stdout.readline().startswith(b"listening"), "the server didn't start"
            yield server
        finally:
            server.kill()


def stop(server):
    """Stops the server in an orderly way."""
    server.terminate()
    assert server.wait(60) == 0


def connect(timeout=60):
    """Returns a bare socket, whose greeting hasn't been read."""
    return socket.create_connection(("127.0.0.1", port), timeout=timeout)


class Busy(Exception):
    """The server had no room for a caller."""


class Caller:
    """A connection that has read its greeting, and given its name if it has one."""

    def __init__(self, name=None, timeout=60):
        self.socket = connect(timeout)
        self.replies = self.socket.makefile("r", encoding="utf-8", newline="\n")
        greeting = self.replies.readline()
        if greeting.startswith("error busy"):
            self.close()
            raise Busy()

        label, version = greeting.split("\t")
        assert label == "music-queue", greeting
        self.greeted_version = int(version)
        if name:
            self.ask(f"name {name}")

    def __enter__(self):
        return self

    def __exit__(self, *_):
        self.close()

    def close(self):
        self.replies.close()
        self.socket.close()

    def send(self, text):
        """Sends just this text, with no line ending added."""
        self.socket.sendall(text.encode())

    def finish_sending(self):
        self.socket.shutdown(socket.SHUT_WR)

    def read_reply(self):
        """Returns the rows of a reply that has to end in `ok`, each as a list of fields."""
        rows = []
        while (line := self.replies.readline()) != "ok\n":
            if not line:
                raise ConnectionError()
            assert not line.startswith("error"), line
            rows.append(line.rstrip("\n").split("\t"))
        return rows

    def read_to_end(self):
        """Returns all that arrives until the server closes the connection."""
        return self.replies.read()

    def ask(self, request):
        self.send(f"{request}\n")
        return self.read_reply()
