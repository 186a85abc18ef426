#!/usr/bin/env python3
"""Fills the built server's memory, and then promotes copies where that can't be saved."""
import hmac
import itertools
import os
import socket
import subprocess
import time

PORT = int(os.environ["PORT"])
KEY = "a key for the nodes to share"
TOKEN = "0123456789abcdef0123456789abcdef"
COMMAND = [os.environ["PROGRAM"], "--reports", f"127.0.0.1:{PORT}", "--listen", f"127.0.0.1:{PORT}"]
ENV = {**os.environ, "REPORT_KEY": KEY, "TOKENS": f"ann:{TOKEN}", "STET_MEMORY": "32M"}

FLEET = [f"fleet-{i}" for i in range(12_000)]
IDLE = [
    ("x", "a", "primary", "1-a/600"),
    ("x", "d", "replica", "1-a/600"),
    ("y", "a", "replica", "1-a/600"),
    ("y", "d", "replica", "1-a/600"),
]
COPIES = [("x", "b", "replica", "1-a/500"), ("y", "b", "replica", "1-a/600")]
PROMOTIONS = [
    ("x", "b", "primary", "2-b/900", "2-b=1-a/500"),
    ("y", "b", "primary", "2-b/900", "2-b=1-a/600"),
]

udp = socket.socket(type=socket.SOCK_DGRAM)
udp.settimeout(30)


def send(cluster, node, role, at, promotions=""):
    body = f"{cluster} {node} {time.time_ns() // 1_000_000} {role} {at} {at} {at} {promotions}"
    signature = hmac.new(KEY.encode(), body.encode(), "sha256").hexdigest()
    udp.sendto(f"{signature} {body}".encode(), ("127.0.0.1", PORT))


def replies_to(reports):
    """Reports go out 50 at a time, which fit in the socket's buffer."""
    time.sleep(0.001)  # A node's reports need different stamps.
    replies = set()
    for first in range(0, len(reports), 50):
        batch = reports[first : first + 50]
        for report in batch:
            send(*report)
        replies.update(udp.recv(100).decode().strip() for _ in batch)
    return replies


def ask(command):
    with socket.create_connection(("127.0.0.1", PORT), timeout=30) as connection:
        connection.sendall(f"auth {TOKEN}\n{command}\n".encode())
        lines = connection.makefile()
        assert lines.readline() == "ok 0\n"
        word, count = lines.readline().split()
        assert word == "ok", f"{command}: {word} {count}"
        return [lines.readline().strip() for _ in range(int(count))]


def fleet_at(offset):
    return [(cluster, "a", "primary", f"1-a/{offset}") for cluster in FLEET]


def fill_memory():
    """Long names fill most of it quickly, and then the fleet writes until no report fits."""
    assert replies_to([("y", "a", "primary", "1-a/600")]) == {"ok"}
    assert replies_to(IDLE + COPIES + fleet_at(1)) == {"ok"}
    node = "n" * 64
    for first in itertools.count(0, 500):
        ballast = [(f"{i:064}", node, "primary", f"1-{node}/1") for i in range(first, first + 500)]
        if replies_to(ballast) == {"error down"}:
            break
    assert any(replies_to(fleet_at(offset)) == {"error down"} for offset in range(2, 50))


def check_promotions():
    assert replies_to(IDLE) == {"ok"}
    assert ask("failover y")[0].startswith("safe ")
    assert replies_to(PROMOTIONS) == {"error down"}
    assert replies_to(IDLE) == {"ok"}
    assert "d unknown refused=b:down" in ask("status x"), ask("status x")
    assert ask("failover y")[0] == "none best=- primary=- refused=b:down"
    assert "refused=" not in ask(f"failover {FLEET[0]}")[0]


if __name__ == "__main__":
    # It logs each report that it can't save.
    with subprocess.Popen(
        COMMAND, env=ENV, stdout=subprocess.PIPE, stderr=subprocess.DEVNULL
    ) as server:
        try:
            assert server.stdout.readline().startswith(b"listening")
            fill_memory()
            check_promotions()
        finally:
            server.kill()
