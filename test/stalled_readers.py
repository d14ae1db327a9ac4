#!/usr/bin/env python3
"""Checks that readers who stall on old snapshots can't use up the built server's memory."""
import contextlib
import socket

from harness import (
    BUDGET, SYSLOG, ask, begin, largest, running, wait_until_saved, with_longest_host,
)


def check_stalled_readers(folder, request, count, debug_message):
    """Each reader stops partway through an answer, whose runs the next `count` messages replace."""
    with running(folder), contextlib.ExitStack() as stack:
        device = stack.enter_context(socket.create_connection(SYSLOG, timeout=60))
        for turn in range(50):
            numbers = range(turn * count, (turn + 1) * count)
            device.sendall(b"".join(debug_message(i) + b"\n" for i in numbers))
            device.sendall(b"<11>1 - gate - - - - fire\n")
            wait_until_saved((turn + 1) * (count + 1))
            stack.enter_context(begin(request, buffer_size=4096))
        assert [line[3] for line in ask("history gate severity=error")] == ["50"]


def short(i):
    return (b"<15>1 - chatty - - - - %d" % i).ljust(1_200, b"x")


check_stalled_readers("stalled", "history chatty", BUDGET // 350_000, lambda i: largest(i, b"x"))
check_stalled_readers("stalled-short", "history chatty", BUDGET // 8_000, short)
check_stalled_readers("stalled-hosts", "hosts", BUDGET // 4_000, with_longest_host)
