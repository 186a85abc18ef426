"""Starts the built server, and talks to it as its nodes and operators do.

The server's path is in PROGRAM, and a free port in PORT. A report here is a tuple of the arguments
of `datagram`.
"""
import contextlib
import hmac
import os
import socket
import subprocess
import time

PORT = int(os.environ["PORT"])
KEY = "a key for the nodes to share"
TOKEN = "0123456789abcdef0123456789abcdef"
COMMAND = [os.environ["PROGRAM"], "--reports", f"127.0.0.1:{PORT}", "--listen", f"127.0.0.1:{PORT}"]
ENV = {**os.environ, "REPORT_KEY": KEY, "TOKENS": f"ann:{TOKEN}"}

BATCH_SIZE = 50  # This many reports fit in the socket's buffer.


@contextlib.contextmanager
def running_server(flags=(), settings=None, log=None):
    """Kills it on the way out. `settings` are further environment variables."""
    with subprocess.Popen(
        [*COMMAND, *flags], env=ENV | (settings or {}), stdout=subprocess.PIPE, stderr=log
    ) as server:
        try:
            assert server.stdout.readline().startswith(b"listening")
            yield server
        finally:
            server.kill()


def datagram(cluster, node, role, at, promotions="", padded_to=0):
    """A signed report that's stamped now, with one position for all three."""
    body = f"{cluster} {node} {time.time_ns() // 1_000_000} {role} {at} {at} {at} {promotions}"
    body = body.ljust(padded_to - 65)  # The signature and a space take the rest.
    return f"{hmac.new(KEY.encode(), body.encode(), 'sha256').hexdigest()} {body}".encode()


def send_reports(reports, timeout=30):
    """Returns the replies that came in time, in no particular order."""
    time.sleep(0.001)  # A node's reports need different stamps.
    replies = []
    for first in range(0, len(reports), BATCH_SIZE):
        batch = reports[first : first + BATCH_SIZE]
        with socket.socket(type=socket.SOCK_DGRAM) as udp, contextlib.suppress(TimeoutError):
            udp.settimeout(timeout)
            for arguments in batch:
                udp.sendto(datagram(*arguments), ("127.0.0.1", PORT))
            for _ in batch:
                replies.append(udp.recv(100).decode())
    assert all(reply.endswith("\n") for reply in replies), replies
    return [reply.removesuffix("\n") for reply in replies]


def report(*arguments):
    """Sends one, and returns its reply."""
    [reply] = send_reports([arguments])
    return reply


class ErrorReply(Exception):
    """A command got `error` and this reason."""

    def __init__(self, command, reason):
        super().__init__(f"{command}: error {reason}")
        self.reason = reason


def ask(command):
    """Signs in on a new connection, and returns the lines that answer one command."""
    with socket.create_connection(("127.0.0.1", PORT), timeout=30) as connection:
        connection.sendall(f"auth {TOKEN}\n{command}\n".encode())
        lines = connection.makefile()
        assert lines.readline() == "ok 0\n"
        word, rest = lines.readline().split()
        if word == "error":
            raise ErrorReply(command, rest)
        assert word == "ok", f"{command}: {word} {rest}"
        return [lines.readline().strip() for _ in range(int(rest))]


def error_from(command):
    """Returns the reason that a command gets, or none if it's answered."""
    try:
        ask(command)
    except ErrorReply as error:
        return error.reason
    return None
