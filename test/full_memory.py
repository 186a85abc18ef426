#!/usr/bin/env python3
"""Fills the built server's memory, and then promotes copies where that can't be saved."""
import contextlib
import hmac
import os
import socket
import subprocess
import tempfile
import time

PORT = int(os.environ["PORT"])
KEY = "a key for the nodes to share"
TOKEN = "0123456789abcdef0123456789abcdef"
COMMAND = [os.environ["PROGRAM"], "--reports", f"127.0.0.1:{PORT}", "--listen", f"127.0.0.1:{PORT}"]
ENV = {**os.environ, "REPORT_KEY": KEY, "TOKENS": f"ann:{TOKEN}", "STET_MEMORY": "32M"}

LONG = "n" * 64
BALLAST = []
IDLE = [
    ("x", "a", "primary", "1-a/600"),
    ("x", "d", "replica", "1-a/600"),
    ("y", "a", "replica", "1-a/600"),
    ("y", "d", "replica", "1-a/600"),
]
COPIES = [("x", "b", "replica", "1-a/500"), ("y", "b", "replica", "1-a/600")]
PROMOTIONS = [
    ("x", "b", "primary", "2-b/900", "2-b=1-a/500"),
    ("y", "b", "primary", "2-b/900", "2-b=1-a/600"),
]


def datagram(cluster, node, role, at, promotions=""):
    body = f"{cluster} {node} {time.time_ns() // 1_000_000} {role} {at} {at} {at} {promotions}"
    return f"{hmac.new(KEY.encode(), body.encode(), 'sha256').hexdigest()} {body}".encode()


def replies_to(reports):
    """Reports go out 50 at a time, which fit in the socket's buffer. At its memory limit the
    server may stop any task, so a datagram can be lost there as it can on a network."""
    time.sleep(0.001)  # A node's reports need different stamps.
    replies = set()
    for first in range(0, len(reports), 50):
        batch = reports[first : first + 50]
        with socket.socket(type=socket.SOCK_DGRAM) as udp, contextlib.suppress(TimeoutError):
            udp.settimeout(2)
            for report in batch:
                udp.sendto(datagram(*report), ("127.0.0.1", PORT))
            replies.update(udp.recv(100).decode().strip() for _ in batch)
    return replies


def repeat_until(reply, reports):
    for report in reports:
        assert any(replies_to([report]) == {reply} for _ in range(10)), (report, reply)


def ask(command):
    """Returns none for `error down`."""
    with socket.create_connection(("127.0.0.1", PORT), timeout=30) as connection:
        connection.sendall(f"auth {TOKEN}\n{command}\n".encode())
        lines = connection.makefile()
        assert lines.readline() == "ok 0\n"
        word, count = lines.readline().split()
        if (word, count) == ("error", "down"):
            return None
        assert word == "ok", f"{command}: {word} {count}"
        return [lines.readline().strip() for _ in range(int(count))]


def new_clusters(count):
    BALLAST.extend([f"{len(BALLAST) + i:064}" for i in range(count)])
    return [(cluster, LONG, "primary", f"1-{LONG}/1") for cluster in BALLAST[-count:]]


def promotions(clusters):
    return [(cluster, LONG, "primary", f"2-{LONG}/9") for cluster in clusters]


def fill_memory():
    """The store frees some after it has written its rows out, so this goes on until it stays full."""
    repeat_until("ok", [("y", "a", "primary", "1-a/600"), ("z", "a", "primary", "1-a/600")])
    repeat_until("ok", IDLE + COPIES)
    for _ in range(20):
        while replies_to(new_clusters(500)) != {"error down"}:
            assert len(BALLAST) < 200_000
        time.sleep(3)
        if "error down" in replies_to(new_clusters(500)):
            break

    # Doubts take memory too, so with these the store is well over its limit.
    replies_to(promotions(BALLAST[:2_000]))


def check_promotions():
    """Returns false if there was room for them after all."""
    repeat_until("ok", IDLE)
    assert ask("failover y")[0].startswith("safe ")
    if "ok" in replies_to(PROMOTIONS):
        return False
    repeat_until("error down", PROMOTIONS)
    repeat_until("ok", IDLE)
    assert "d unknown refused=b:down" in ask("status x"), ask("status x")
    assert ask("failover y")[0] == "none best=- primary=- refused=b:down"
    assert "refused=" not in ask("failover z")[0]
    return True


def check_flood_of_promotions():
    """Each is in doubt, until there's no room for doubts. Then nothing else is vouched for."""
    for first in range(2_000, len(BALLAST), 500):
        *others, last = BALLAST[first : first + 500]
        replies_to(promotions(others))
        is_refused = replies_to(promotions([last])) == {"error down"}
        lines = ask(f"status {last}")
        if lines is None:
            break
        assert not is_refused or lines[0].endswith(f" refused={LONG}:down"), (first, lines)

    assert ask("status z") is None and ask("failover z") is None and ask("failover") is None
    assert ask("failover y")[0] == "none best=- primary=- refused=b:down"
    time.sleep(11)
    assert "refused=" not in ask("failover z")[0]


@contextlib.contextmanager
def running_server():
    """Its log is dropped, since that has a line for each report that can't be saved."""
    with tempfile.TemporaryDirectory() as data, subprocess.Popen(
        COMMAND + ["--data", data], env=ENV, stdout=subprocess.PIPE, stderr=subprocess.DEVNULL
    ) as server:
        try:
            assert server.stdout.readline().startswith(b"listening")
            yield
        finally:
            server.kill()


def check_full_server():
    """Returns false if the store freed memory too late for that to be filled again."""
    BALLAST.clear()
    with running_server():
        fill_memory()
        if not check_promotions():
            return False
        check_flood_of_promotions()
        return True


if __name__ == "__main__":
    assert any(check_full_server() for _ in range(5)), "memory never stayed full"
