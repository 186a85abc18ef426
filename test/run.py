#!/usr/bin/env python3
"""Runs the built server on real sockets: the largest cluster and datagram, a fleet, and a kill."""
import hmac
import os
import socket
import subprocess
import time

PORT = int(os.environ["PORT"])
KEY = "a key for the nodes to share"
TOKEN = "0123456789abcdef0123456789abcdef"
COMMAND = [os.environ["PROGRAM"], "--reports", f"127.0.0.1:{PORT}", "--listen", f"127.0.0.1:{PORT}"]
ENV = {**os.environ, "REPORT_KEY": KEY, "TOKENS": f"ann:{TOKEN}"}

LARGEST = "c" * 64
NODES = [f"{i:064}" for i in range(100)]

udp = socket.socket(type=socket.SOCK_DGRAM)
udp.settimeout(30)


def send(cluster, node, rest, padded_to=0):
    body = f"{cluster} {node} {time.time_ns() // 1_000_000} {rest}".ljust(padded_to - 65).encode()
    signature = hmac.new(KEY.encode(), body, "sha256").hexdigest().encode()
    udp.sendto(signature + b" " + body, ("127.0.0.1", PORT))


def report(*args, **options):
    time.sleep(0.001)  # A node's reports need different stamps.
    send(*args, **options)
    return udp.recv(100).decode().strip()


def ask(command, error=None):
    with socket.create_connection(("127.0.0.1", PORT), timeout=30) as connection:
        connection.sendall(f"auth {TOKEN}\n{command}\n".encode())
        lines = connection.makefile()
        assert lines.readline() == "ok 0\n"
        word, count = lines.readline().split()
        if error:
            assert (word, count) == ("error", error), f"{command}: {word} {count}"
            return None
        assert word == "ok", f"{command}: {word} {count}"
        return [lines.readline().strip() for _ in range(int(count))]


def at(position):
    return f"{position} {position} {position}"


def branch(generation):
    return f"{generation}-{NODES[0]}"


def fill_largest_cluster():
    """Every copy ends up 999 promotions behind, and the last one is stranded."""
    for n in range(2, 1001):
        rest = f"primary {at(f'{branch(n)}/{n * 100}')} {branch(n)}={branch(n - 1)}/{(n - 1) * 100}"
        assert report(LARGEST, NODES[0], rest, padded_to=8192) == "ok"
    for i in range(1, 100):
        assert report(LARGEST, NODES[i], f"replica {at(f'{branch(1)}/{i + 2}')}") == "ok"

    assert report(LARGEST, "extra", f"replica {at(f'{branch(1)}/1')}") == "error full"
    assert report(LARGEST, NODES[0], f"primary {at(f'{branch(1001)}/1')}") == "error full"
    assert report(LARGEST, NODES[0], f"primary {at(f'{branch(1000)}/1')}") == "error rewound"
    healths = ["rewound"] + ["unknown"] * 99
    assert ask(f"status {LARGEST}") == [
        f"{node} {health} refused={NODES[0]}:full" for node, health in zip(NODES, healths)
    ]
    assert ask(f"forget-node {LARGEST} {NODES[0]}") == []
    assert report(LARGEST, NODES[0], f"primary {at(f'{branch(1000)}/100000')}") == "ok"


def check_largest_cluster():
    assert len(ask(f"history {LARGEST}")) == 1000
    status = ask(f"status {LARGEST}")
    assert len(status) == 100
    assert " lag_bytes=99900 " in status[98], status[98]
    assert " stranded stranded_bytes=1 " in status[99], status[99]


def check_largest_failover():
    """Each copy has a byte more than the one before, so it would strand all that come after."""
    for i in range(1, 100):
        assert report(LARGEST, NODES[i], f"replica {at(f'{branch(1)}/{i}')}") == "ok"
    assert report(LARGEST, NODES[0], f"replica {at(f'{branch(1000)}/100000')}") == "ok"
    assert ask(f"priority {LARGEST} {NODES[99]} 100") == []

    verdict, *candidates, primary = ask(f"failover {LARGEST}")
    assert verdict == f"wait best={NODES[99]} primary={NODES[0]}:stopped", verdict
    assert [line.split()[0] for line in candidates] == NODES[:0:-1]
    assert candidates[0].endswith(f" strands={NODES[0]} priority=100"), candidates[0]
    assert candidates[-1].endswith(f" strands={','.join(NODES[:1] + NODES[2:])} priority=50")
    assert primary == f"{NODES[0]} excluded health=orphaned priority=50", primary

    fleet = ask("failover")
    assert [line.split()[0] for line in fleet] == ask("clusters")
    assert fleet[0] == f"{LARGEST} {verdict}", fleet[0]


def check_largest_drop():
    """Only the newest branch can go, once its primary has left it, and that makes room for one."""
    for needed in (999, 1000):
        ask(f"forget-branch {LARGEST} {branch(needed)}", error="needed")
    assert report(LARGEST, NODES[0], f"replica {at(f'{branch(999)}/99900')}") == "ok"
    *older, _ = ask(f"history {LARGEST}")
    assert ask(f"forget-branch {LARGEST} {branch(1000)}") == []
    assert ask(f"history {LARGEST}") == older[:-1] + [older[-1].replace("false", "true")]
    assert report(LARGEST, NODES[0], f"primary {at(f'{branch(1001)}/1')}") == "ok"


def report_fleet(clusters, offset):
    """Reports go out 50 at a time, which fit in the socket's buffer."""
    for first in range(0, clusters, 25):
        for i in range(first, first + 25):
            send(f"fleet-{i}", "a", f"primary {at(f'1-a/{offset}')}")
            send(f"fleet-{i}", "b", f"replica {at(f'1-a/{offset}')}")
        for _ in range(50):
            assert udp.recv(100) == b"ok\n"


def before_kill(server):
    for offset in (100, 200):
        report_fleet(2000, offset)
    assert ask("status fleet-1999") == [
        "a primary",
        "b healthy lag=0.000 lag_bytes=0 catch_up=0.000 loss=0.000 loss_bytes=0",
    ]
    fill_largest_cluster()
    check_largest_cluster()
    return ask(f"date {LARGEST} {branch(1000)}/1")


def after_kill(server, date):
    check_largest_cluster()
    assert ask(f"date {LARGEST} {branch(1000)}/1") == date
    check_largest_failover()
    check_largest_drop()
    assert ask(f"forget-node {LARGEST} {NODES[1]}") == []
    assert ask(f"forget-cluster {LARGEST}") == []
    assert len(ask("clusters")) == 2000
    server.terminate()
    assert server.wait(30) == 0


def with_server(check):
    with subprocess.Popen(COMMAND, env=ENV, stdout=subprocess.PIPE) as server:
        try:
            assert server.stdout.readline().startswith(b"listening")
            return check(server)
        finally:
            server.kill()


if __name__ == "__main__":
    assert subprocess.run(COMMAND, env={**ENV, "REPORT_KEY": "short"}, timeout=30).returncode == 2
    first_date = with_server(before_kill)
    with_server(lambda server: after_kill(server, first_date))
