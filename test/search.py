#!/usr/bin/env python3
"""Puts the heaviest searches and counts to the built server, with the least memory that it allows."""
import contextlib
import select
import socket

from harness import FIRE, SYSLOG, ask, begin, running, wait_until_saved

SMALLEST_BUDGET = 32 << 20  # The sizes here depend on it, so BUDGET_MB doesn't apply.


def save(by_tcp, by_udp=()):
    expected = int(ask("status")[0][1]) + len(by_tcp) + len(by_udp)
    with socket.socket(type=socket.SOCK_DGRAM) as device:
        for message in by_udp:
            device.sendto(message, SYSLOG)
    with socket.create_connection(SYSLOG, timeout=60) as device:
        device.sendall(b"".join(message + b"\n" for message in by_tcp))
    wait_until_saved(expected, seconds=60)


def with_largest_app(i, filler):
    return (b"<15>1 - chatty %d" % i).ljust(65_528, filler) + b" - - - x"


def longest(request, word):
    return request + word * ((4_096 - len(request)) // len(word))


def check_heavy_requests(folder, request):
    """Senders and light readers are all served before any of a crowd of heavy requests is."""
    with running(folder, 128 << 20), contextlib.ExitStack() as stack:
        save([with_largest_app(i, b"\xaa") for i in range(80)])
        crowd = [stack.enter_context(begin(request)) for _ in range(60)]
        save([FIRE] * 100, by_udp=[FIRE] * 100)
        assert [line[4] for line in ask("search has=fire")] == ["200"]
        assert ask("count host host=g*") == [["count", "gate", "1", "200", "0"]]
        assert not select.select(crowd, [], [], 0)[0], "the others waited for a heavy request"


def check_stalled_readers(folder, request, count, message):
    """A crowd asks at once, and more stall one by one, with no new message to outdate them."""
    with running(folder, SMALLEST_BUDGET), contextlib.ExitStack() as stack:
        save([message(i) for i in range(count)])
        whole = ask(request)
        for crowd in [18] + [1] * 18:  # Only 40 readers fit in this memory.
            for reader in [stack.enter_context(begin(request)) for _ in range(crowd)]:
                assert select.select([reader], [], [], 60)[0], "a reader got no answer"
        assert ask(request) == whole

        save([message(count + i) for i in range(count)] + [FIRE])
        assert [line[-1] for line in ask("search severity=error")] == ["fire"]


def check_full_store(folder):
    """The store is full of the smallest runs, and each has a host and an app of its own."""
    with running(folder, SMALLEST_BUDGET):
        save([with_own_host_and_app(i) for i in range(50_000)])
        stored = int(ask("status")[1][1])
        unattributed, discarded, omitted, _ = ask("search last=1")
        assert int(unattributed[3]) + int(discarded[3]) + stored == 50_000
        assert omitted == ["omitted", str(stored - 1), str(stored - 1)]

        kept, named = range(50_000 - stored, 50_000), range(int(unattributed[3]), 50_000)
        for request, values in [
            ("search", [f"h{i}" for i in kept]),
            ("search last=1000000", [f"h{i}" for i in kept]),
            ("count app", sorted(f"a{i}" for i in kept)),
            ("count host", sorted(f"h{i}" for i in named)),
        ]:
            lines = ask(request)
            assert lines[:2] == [unattributed, discarded]
            assert [line[1] for line in lines[2:]] == values


def with_own_host_and_app(i):
    return b"<15>1 2027-01-05T00:00:00Z h%d a%d - - - x" % (i, i)


check_full_store("full")
check_stalled_readers("stalled-apps", "count app", 90, lambda i: with_largest_app(i, b"a"))
check_stalled_readers("stalled-hosts", "count host", 40_000, with_own_host_and_app)
check_stalled_readers("stalled-search", "search", 40_000, with_own_host_and_app)

# Each of these begins and ends as much of the app does, so it's slow to rule out.
check_heavy_requests("texts", longest("search last=1", r" lacks=aa\a"))
check_heavy_requests("patterns", longest("count host", r" app=*aa\a*"))
