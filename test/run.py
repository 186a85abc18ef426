#!/usr/bin/env python3
"""Runs the built server on real sockets: the largest cluster and datagram, a fleet, and a kill."""
import subprocess

from client import COMMAND, ENV, ask, error_from, report, running_server, send_reports

LARGEST_DATAGRAM = 8192
LARGEST = "c" * 64
NODES = [f"{i:064}" for i in range(100)]


def branch(generation):
    return f"{generation}-{NODES[0]}"


def fill_largest_cluster():
    """Every copy ends up 999 promotions behind, and the last one is stranded."""
    for n in range(2, 1001):
        end = f"{branch(n)}/{n * 100}"
        promotion = f"{branch(n)}={branch(n - 1)}/{(n - 1) * 100}"
        assert report(LARGEST, NODES[0], "primary", end, promotion, LARGEST_DATAGRAM) == "ok"
    for i in range(1, 100):
        assert report(LARGEST, NODES[i], "replica", f"{branch(1)}/{i + 2}") == "ok"

    assert report(LARGEST, "extra", "replica", f"{branch(1)}/1") == "error full"
    assert report(LARGEST, NODES[0], "primary", f"{branch(1001)}/1") == "error full"
    assert report(LARGEST, NODES[0], "primary", f"{branch(1000)}/1") == "error rewound"
    healths = ["rewound"] + ["unknown"] * 99
    assert ask(f"status {LARGEST}") == [
        f"{node} {health} refused={NODES[0]}:full" for node, health in zip(NODES, healths)
    ]
    assert ask(f"forget-node {LARGEST} {NODES[0]}") == []
    assert report(LARGEST, NODES[0], "primary", f"{branch(1000)}/100000") == "ok"


def check_largest_cluster():
    assert len(ask(f"history {LARGEST}")) == 1000
    status = ask(f"status {LARGEST}")
    assert len(status) == 100
    assert " lag_bytes=99900 " in status[98], status[98]
    assert " stranded stranded_bytes=1 " in status[99], status[99]


def check_largest_failover():
    """Each copy has a byte more than the one before, so it would strand all that come after."""
    for i in range(1, 100):
        assert report(LARGEST, NODES[i], "replica", f"{branch(1)}/{i}") == "ok"
    assert report(LARGEST, NODES[0], "replica", f"{branch(1000)}/100000") == "ok"
    assert ask(f"priority {LARGEST} {NODES[99]} 100") == []

    verdict, *candidates, primary = ask(f"failover {LARGEST}")
    assert verdict == f"wait best={NODES[99]} primary={NODES[0]}:stopped", verdict
    assert [line.split()[0] for line in candidates] == NODES[:0:-1]
    assert candidates[0].endswith(f" strands={NODES[0]} priority=100"), candidates[0]
    assert candidates[-1].endswith(f" strands={','.join(NODES[:1] + NODES[2:])} priority=50")
    assert primary == f"{NODES[0]} excluded health=orphaned priority=50", primary

    fleet = ask("failover")
    assert [line.split()[0] for line in fleet] == ask("clusters")
    assert fleet[0] == f"{LARGEST} {verdict}", fleet[0]


def check_largest_drop():
    """Only the newest branch can go, once its primary has left it, and that makes room for one."""
    for needed in (999, 1000):
        assert error_from(f"forget-branch {LARGEST} {branch(needed)}") == "needed"
    assert report(LARGEST, NODES[0], "replica", f"{branch(999)}/99900") == "ok"
    *older, _ = ask(f"history {LARGEST}")
    assert ask(f"forget-branch {LARGEST} {branch(1000)}") == []
    assert ask(f"history {LARGEST}") == older[:-1] + [older[-1].replace("false", "true")]
    assert report(LARGEST, NODES[0], "primary", f"{branch(1001)}/1") == "ok"


def report_fleet(clusters, offset):
    reports = [
        (f"fleet-{i}", node, role, f"1-a/{offset}")
        for i in range(clusters)
        for node, role in [("a", "primary"), ("b", "replica")]
    ]
    assert send_reports(reports) == ["ok"] * len(reports)


def before_kill():
    """Returns a date that has to outlast it."""
    for offset in (100, 200):
        report_fleet(2000, offset)
    assert ask("status fleet-1999") == [
        "a primary",
        "b healthy lag=0.000 lag_bytes=0 catch_up=0.000 loss=0.000 loss_bytes=0",
    ]
    fill_largest_cluster()
    check_largest_cluster()
    return ask(f"date {LARGEST} {branch(1000)}/1")


def after_kill(date):
    check_largest_cluster()
    assert ask(f"date {LARGEST} {branch(1000)}/1") == date
    check_largest_failover()
    check_largest_drop()
    assert ask(f"forget-node {LARGEST} {NODES[1]}") == []
    assert ask(f"forget-cluster {LARGEST}") == []
    assert len(ask("clusters")) == 2000


if __name__ == "__main__":
    assert subprocess.run(COMMAND, env={**ENV, "REPORT_KEY": "short"}, timeout=30).returncode == 2
    with running_server():
        first_date = before_kill()
    with running_server() as server:
        after_kill(first_date)
        server.terminate()
        assert server.wait(30) == 0
