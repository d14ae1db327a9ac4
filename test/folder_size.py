#!/usr/bin/env python3
"""Floods the built server far past its budget, and checks the real size of its folder."""
import socket

from harness import (
    BUDGET, SYSLOG, ask, largest, running, wait_until_saved, with_longest_host, within_budget,
)


def check_flood(folder, count, debug_message):
    with running(folder), within_budget(folder):
        with socket.socket(type=socket.SOCK_DGRAM) as device:
            device.sendto(b"<11>1 - gate - - - - fire", SYSLOG)
        wait_until_saved(1)
        with socket.create_connection(SYSLOG) as device, device.makefile("wb") as stream:
            stream.writelines(debug_message(i) + b"\n" for i in range(count))
        wait_until_saved(1 + count)

    # The server was killed. The error has survived, and every debug message is accounted for.
    with running(folder) as server:
        assert [line[-1] for line in ask("history gate severity=error")] == ["fire"]
        counted = sum(int(line[3]) for line in ask("discarded nobody"))
        for _, host in ask("hosts"):
            lines = ask(f"history {host}")
            counted += sum(int(line[3]) for line in lines if line[0] != "unattributed")
        assert counted == 1 + count, f"{counted} of {1 + count} messages are accounted for"
        server.terminate()
        assert server.wait(30) == 0


check_flood("smallest", BUDGET // 100, lambda i: b"<191>%d" % i)
check_flood("largest", BUDGET // 30_000, lambda i: largest(i, b"x"))
check_flood("escaped", BUDGET // 100_000, lambda i: largest(i, b"\xfb"))
check_flood("repeated", BUDGET // 10_000, lambda i: largest(0, b"x"))
check_flood("many-hosts", BUDGET // 500, with_longest_host)
