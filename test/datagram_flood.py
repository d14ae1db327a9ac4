#!/usr/bin/env python3
"""Sends the built server datagrams faster than it can save them, with the least memory."""
import socket
import time

from harness import FIRE, MOST_DEVICES, SYSLOG, ask, connected, datagrams, running


def debug_message(j):
    return b"<191>Jan  6 09:00:00 u%d stp[4]: port %d " % (j % 200, j)


def send_ten_errors():
    with socket.create_connection(SYSLOG) as device:
        device.sendall((FIRE + b"\n") * 10)


def check_errors_by_tcp(folder):
    with running(folder) as server, datagrams(100_000, debug_message):
        time.sleep(5)
        send_ten_errors()
        deadline = time.monotonic() + 15
        while ask("count host host=gate") != ["count gate 1 10 0".split()]:
            assert time.monotonic() < deadline, "the flood shut out TCP"
            time.sleep(0.2)

        send_ten_errors()
        time.sleep(1)
        server.terminate()
        assert server.wait(60) == 0

    with running(folder):
        assert ask("count host host=gate") == ["count gate 1 20 0".split()]


def check_most_memory(folder):
    """The smallest datagrams fill the inbox, while every connection holds the largest message."""
    with running(folder) as server:
        with connected(MOST_DEVICES) as devices:
            for device in devices:
                device.sendall(b"<11>1 - gate - - - - ".ljust(65_536, b"x"))
            with datagrams(100_000, lambda j: b"<15>1 - %x a b c [] d" % j, count=800_000):
                pass
        server.terminate()
        assert server.wait(60) == 0

    with running(folder):
        assert ask("count host host=gate")[-1] == f"count gate 1 {MOST_DEVICES} 0".split()


check_errors_by_tcp("errors")
check_most_memory("memory")
