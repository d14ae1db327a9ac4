#!/usr/bin/env python3
"""Has many senders compete for the built server, with the least memory that it allows."""
import contextlib
import socket
import time

from harness import SYSLOG, ask, running, wait_until_saved


@contextlib.contextmanager
def connected(count):
    with contextlib.ExitStack() as stack:
        devices = [stack.enter_context(socket.create_connection(SYSLOG, 60)) for _ in range(count)]
        time.sleep(1)
        yield devices


def check_burst(folder, device_count, line, count):
    with running(folder), connected(device_count) as devices:
        for device in devices:
            device.sendall(line * count)
        wait_until_saved(device_count * count)
        assert ask("count host") == [f"count 127.0.0.1 1 {device_count * count} 0".split()]


check_burst("jams", 500, b"<11>paper jam\n", 1_200)
check_burst("letters", 70, b"x\n", 8_192)
