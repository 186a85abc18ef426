#!/usr/bin/env python3
"""Fills the built server's memory, and then promotes copies where that can't be saved."""
import time

from client import ErrorReply, ask, error_from
from low_memory import COPIES, IDLE, PROMOTIONS, repeat_until, replies_to, small_server

LONG = "n" * 64
BALLAST = []


def new_clusters(count):
    BALLAST.extend([f"{len(BALLAST) + i:064}" for i in range(count)])
    return [(cluster, LONG, "primary", f"1-{LONG}/1") for cluster in BALLAST[-count:]]


def promotions(clusters):
    return [(cluster, LONG, "primary", f"2-{LONG}/9") for cluster in clusters]


def fill_memory():
    """The store frees some after it has written its rows out, so this goes on until it stays full."""
    repeat_until("ok", [("y", "a", "primary", "1-a/600"), ("z", "a", "primary", "1-a/600")])
    repeat_until("ok", IDLE + COPIES)
    for _ in range(20):
        while replies_to(new_clusters(500)) != {"error down"}:
            assert len(BALLAST) < 200_000
        time.sleep(3)
        if "error down" in replies_to(new_clusters(500)):
            break

    # Doubts take memory too, so with these the store is well over its limit.
    replies_to(promotions(BALLAST[:2_000]))


def check_promotions():
    """Returns false if there was room for them after all."""
    repeat_until("ok", IDLE)
    assert ask("failover y")[0].startswith("safe ")
    if "ok" in replies_to(PROMOTIONS):
        return False
    repeat_until("error down", PROMOTIONS)
    repeat_until("ok", IDLE)
    assert "d unknown refused=b:down" in ask("status x"), ask("status x")
    assert ask("failover y")[0] == "none best=- primary=- refused=b:down"
    assert "refused=" not in ask("failover z")[0]
    return True


def check_flood_of_promotions():
    """Each is in doubt, until there's no room for doubts. Then nothing else is vouched for."""
    for first in range(2_000, len(BALLAST), 500):
        *others, last = BALLAST[first : first + 500]
        replies_to(promotions(others))
        is_refused = replies_to(promotions([last])) == {"error down"}
        try:
            lines = ask(f"status {last}")
        except ErrorReply as error:
            assert error.reason == "down", error
            break
        assert not is_refused or lines[0].endswith(f" refused={LONG}:down"), (first, lines)

    for command in ("status z", "failover z", "failover"):
        assert error_from(command) == "down", command
    assert ask("failover y")[0] == "none best=- primary=- refused=b:down"
    time.sleep(11)
    assert "refused=" not in ask("failover z")[0]


def check_full_server():
    """Returns false if the store freed memory too late for that to be filled again."""
    BALLAST.clear()
    with small_server():
        fill_memory()
        if not check_promotions():
            return False
        check_flood_of_promotions()
        return True


if __name__ == "__main__":
    assert any(check_full_server() for _ in range(5)), "memory never stayed full"
