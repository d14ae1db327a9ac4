#!/usr/bin/env python3
"""Has many senders compete for the built server, with the least memory that it allows."""
import contextlib
import resource
import socket
import time

from harness import FIRE, SYSLOG, ask, datagrams, running, wait_until_saved


@contextlib.contextmanager
def connected(count):
    with contextlib.ExitStack() as stack:
        devices = [stack.enter_context(socket.create_connection(SYSLOG, 60)) for _ in range(count)]
        time.sleep(1)
        yield devices


def check_burst(folder, device_count, line, count):
    with running(folder), connected(device_count) as devices:
        for device in devices:
            device.sendall(line * count)
        wait_until_saved(device_count * count)
        assert ask("count host") == [f"count 127.0.0.1 1 {device_count * count} 0".split()]


def check_debug_backlog(folder):
    line = b"<191>Jan  6 09:00:00 sw%d stp[4]: port %d hello timer\n"
    with running(folder, 1 << 30), connected(2_000) as devices:
        with datagrams(2_000, lambda _: FIRE, count=20_000):
            time.sleep(0.5)
            for i, device in enumerate(devices):
                device.sendall(b"".join(line % (i, j) for j in range(300)))
        wait_until_saved(620_000)
        assert ask("count host host=gate") == ["count gate 1 20000 0".split()]


_, most_files = resource.getrlimit(resource.RLIMIT_NOFILE)
resource.setrlimit(resource.RLIMIT_NOFILE, (most_files, most_files))
check_debug_backlog("backlog")
check_burst("jams", 500, b"<11>paper jam\n", 1_200)
check_burst("letters", 70, b"x\n", 8_192)
