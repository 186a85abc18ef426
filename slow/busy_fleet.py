#!/usr/bin/env python3
"""Promotes copies after 12,000 busy clusters have filled memory. It takes about two minutes.

Run it with the built server's path in PROGRAM and a free port in PORT.
"""
import itertools
import pathlib
import sys
import time

sys.path.insert(0, str(pathlib.Path(__file__).resolve().parent.parent / "test"))
from client import ask
from low_memory import COPIES, IDLE, PROMOTIONS, repeat_until, replies_to, small_server


def seconds():
    """Has the fleet write every second, and yields its replies."""
    for offset in itertools.count(1):
        began = time.monotonic()
        yield replies_to([(f"fleet-{i}", "a", "primary", f"1-a/{offset}") for i in range(12_000)])
        time.sleep(max(0, began + 1 - time.monotonic()))


with small_server():
    repeat_until("ok", [("y", "a", "primary", "1-a/600")])
    fleet = seconds()
    while "error down" not in next(fleet):
        replies_to(IDLE + COPIES)
    for _ in itertools.islice(fleet, 20):
        replies_to(IDLE + COPIES)
    for _ in itertools.islice(fleet, 30):
        assert replies_to(PROMOTIONS) == {"error down"}
        assert replies_to(IDLE) == {"ok"}
        assert "d unknown refused=b:down" in ask("status x")
        assert ask("failover y")[0] == "none best=- primary=- refused=b:down"
        assert "refused=" not in ask("failover fleet-0")[0]
