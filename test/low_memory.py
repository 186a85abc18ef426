"""A server with little memory, and two clusters that promote a copy once it's full.

In x the promotion strands d, and y is ready for a switchover.
"""
import contextlib
import subprocess
import tempfile

from client import running_server, send_reports

IDLE = [
    ("x", "a", "primary", "1-a/600"),
    ("x", "d", "replica", "1-a/600"),
    ("y", "a", "replica", "1-a/600"),
    ("y", "d", "replica", "1-a/600"),
]
COPIES = [("x", "b", "replica", "1-a/500"), ("y", "b", "replica", "1-a/600")]
PROMOTIONS = [
    ("x", "b", "primary", "2-b/900", "2-b=1-a/500"),
    ("y", "b", "primary", "2-b/900", "2-b=1-a/600"),
]


@contextlib.contextmanager
def small_server():
    """Its log is dropped, since that has a line for each report that can't be saved."""
    with tempfile.TemporaryDirectory() as data:
        with running_server(["--data", data], {"STET_MEMORY": "32M"}, log=subprocess.DEVNULL):
            yield


def replies_to(reports):
    """Returns the different replies. At its memory limit the server may stop any task, so a
    datagram can be lost there as it can on a network."""
    return set(send_reports(reports, timeout=2))


def repeat_until(reply, reports):
    for report in reports:
        assert any(replies_to([report]) == {reply} for _ in range(10)), (report, reply)
