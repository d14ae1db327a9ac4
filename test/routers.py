#!/usr/bin/env python3
"""Sends the built server a router's longest runs and largest messages."""
import socket

from harness import SYSLOG, ask, running, wait_until_saved


def check_flapping_link(folder):
    with running(folder), socket.create_connection(SYSLOG) as device:
        device.sendall(b"<11>1 - web1 - - - - disk failed\n")
        for i in range(30_000):
            header = b"<187>%d: rtr1: Jan  6 09:00:%02d.%03d:" % (i + 1, *divmod(i, 1_000))
            device.sendall(header + b" %LINK-3-UPDOWN: Gi0/1 down\n")
        wait_until_saved(30_001)
        counts = [line[3] for line in ask("history rtr1") if line[0] == "run"]
        assert counts == ["30000"], f"the repeats made {len(counts)} runs"
        assert [line[-1] for line in ask("history web1")] == ["failed"]


def check_largest_from_router(folder):
    """Each message is 64 KiB, most of which is either its text or its counter."""
    stamp = b": rtr1: Jan  6 2027 09:00:00 CET: "
    filler = 65_536 - len(b"<187>1" + stamp)
    with running(folder), socket.create_connection(SYSLOG) as device:
        for digit in b"1", b"2":
            device.sendall(b"<187>" + digit + stamp + b"x" * filler + b"\n")
        for digit in b"1", b"2":
            device.sendall(b"<187>" + digit * filler + stamp + b"x\n")
        wait_until_saved(4)
        runs = [(line[3], line[-2], len(line[-1])) for line in ask("history rtr1")]
        assert runs == [("2", 'zone="CET"]', filler), ("2", 'zone="CET"]', 1)]


def check_largest_with_unset_clock(folder):
    header = b"<189>1: rtr1: *Mar  1 1993 00:00:41.123: "
    with running(folder):
        with socket.socket(type=socket.SOCK_DGRAM) as device:
            device.sendto(header.ljust(65_507, b"x"), SYSLOG)
        with socket.create_connection(SYSLOG) as device:
            device.sendall(header.ljust(65_536, b"x") + b"\n")
        wait_until_saved(2)
        sizes = sorted(len(header) + len(line[-1]) for line in ask("search host=rtr1 since=15m"))
        assert sizes == [65_507, 65_536], "the messages weren't dated on arrival"


check_flapping_link("flapping")
check_largest_from_router("largest-router")
check_largest_with_unset_clock("unset-clock")
