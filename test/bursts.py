#!/usr/bin/env python3
"""Has many senders compete for the built server, with the least memory that it allows."""
import resource
import time

from harness import FIRE, MOST_DEVICES, ask, connected, datagrams, running, wait_until_saved

LARGEST = b"<15>".ljust(65_536, b"\xfb")  # It takes four times that once it's escaped.


def check_burst(folder, device_count, line, count):
    with running(folder), connected(device_count) as devices:
        for device in devices:
            device.sendall(line * count)
        wait_until_saved(device_count * count)
        assert ask("count host") == [f"count 127.0.0.1 1 {device_count * count} 0".split()]


def check_debug_backlog(folder):
    line = b"<191>Jan  6 09:00:00 sw%d stp[4]: port %d hello timer\n"
    with running(folder, 1 << 30), connected(2_000) as devices:
        with datagrams(2_000, lambda _: FIRE, count=20_000):
            time.sleep(0.5)
            for i, device in enumerate(devices):
                device.sendall(b"".join(line % (i, j) for j in range(300)))
        wait_until_saved(620_000)
        assert ask("count host host=gate") == ["count gate 1 20000 0".split()]


def check_any_crowd(folder, stream, count):
    """As many devices as fit send `count` messages each, and all hang up, beside a gateway."""
    with running(folder), datagrams(1_000, lambda _: FIRE, count=2_000):
        with connected(MOST_DEVICES) as devices:
            for device in devices:
                device.sendall(stream)
            time.sleep(0.5)
        wait_until_saved(2_000 + MOST_DEVICES * count)
        assert ask("count host host=gate")[-1] == "count gate 1 2000 0".split()


def check_shutdown_of_crowd(folder):
    """The shutdown cuts off as many unfinished messages as there can be, all at one moment."""
    with running(folder) as server, connected(MOST_DEVICES) as devices:
        for device in devices:
            device.sendall(LARGEST)
        server.terminate()
        assert server.wait(120) == 0

    with running(folder):
        assert ask("status")[0] == ["received", str(MOST_DEVICES)]


_, most_files = resource.getrlimit(resource.RLIMIT_NOFILE)
resource.setrlimit(resource.RLIMIT_NOFILE, (most_files, most_files))
check_debug_backlog("backlog")
check_burst("jams", 500, b"<11>paper jam\n", 1_200)
check_burst("letters", 70, b"x\n", 8_192)

# Each of these takes far more memory or time than its size suggests, or none of the inbox.
check_any_crowd("unfinished", LARGEST, 1)
check_any_crowd("overlong", b"<15>".ljust(100_000, b"x") + b"\n", 1)
check_any_crowd("counted", b"4 <7>x" * 1_000, 1_000)
check_any_crowd("empty", b"\n" * 20_000, 0)
check_shutdown_of_crowd("shutdown")
