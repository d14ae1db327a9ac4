#!/usr/bin/env python3
"""Sends errors by UDP beside a backlog that makes the server rewrite a large journal.

It takes about two minutes, 1 GiB of memory and 3 GiB of the disk, so the gate doesn't run it. Run
it in an empty folder, with PROGRAM and PORT as test/harness.py says. BUDGET_MB changes the budget.
"""
import os
import pathlib
import socket
import sys

sys.path.insert(0, str(pathlib.Path(__file__).resolve().parent.parent / "test"))
from harness import FIRE, SYSLOG, ask, datagrams, running, wait_until_saved, within_budget

BUDGET = int(os.environ.get("BUDGET_MB", 4_096)) << 20
LINE_COUNT = 3_000_000 * BUDGET // (4 << 30)


def debug_line(j):
    return (b"<191>1 - sw%d - - - - %d " % (j % 200, j)).ljust(500, b"x") + b"\n"


with running("data", BUDGET), within_budget("data", BUDGET):
    with datagrams(10_000, lambda _: (FIRE + b" ").ljust(500, b"x")) as sent:
        with socket.create_connection(SYSLOG) as device, device.makefile("wb") as stream:
            stream.writelines(debug_line(j) for j in range(LINE_COUNT))
    wait_until_saved(LINE_COUNT + sent.value)
    assert ask("count host host=gate") == [f"count gate 1 {sent.value} 0".split()]
