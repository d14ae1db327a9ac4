#!/usr/bin/env python3
"""Puts the heaviest searches and counts to the built server, with the least memory that it allows.

PROGRAM is the server, and PORT and the port after it are free.
"""
import contextlib
import os
import select
import socket
import subprocess
import time

PROGRAM, PORT = os.environ["PROGRAM"], int(os.environ["PORT"])
SYSLOG, READERS = ("127.0.0.1", PORT), ("127.0.0.1", PORT + 1)


@contextlib.contextmanager
def running(folder, budget_mb=32):
    arguments = f"--listen 127.0.0.1:{PORT} --read-port {PORT + 1} --data {folder}"
    server = subprocess.Popen(
        [PROGRAM, *arguments.split(), "--budget", f"{budget_mb}M"],
        stdout=subprocess.PIPE,
        env={"STET_MEMORY": f"{budget_mb + 128}M", "BACKUP_SENT": "none"},
    )
    try:
        assert server.stdout.readline() and server.stdout.readline(), "the server didn't start"
        yield
    finally:
        server.kill()
        server.wait()


def begin(request):
    """Sends a request, and reads none of its answer."""
    reader = socket.socket()
    reader.settimeout(60)
    reader.setsockopt(socket.SOL_SOCKET, socket.SO_RCVBUF, 32 << 10)
    reader.connect(READERS)
    reader.sendall(request.encode() + b"\n")
    return reader


def ask(request):
    """Returns the words of each line of the answer."""
    with begin(request) as reader, reader.makefile("rb") as stream:
        lines = []
        for line in stream:
            if line == b"end\n":
                return lines
            lines.append(line.decode().split())
    raise AssertionError(f"the answer to {request[:40]} was cut short")


def save(by_tcp, by_udp=()):
    expected = int(ask("status")[0][1]) + len(by_tcp) + len(by_udp)
    with socket.socket(type=socket.SOCK_DGRAM) as device:
        for message in by_udp:
            device.sendto(message, SYSLOG)
    with socket.create_connection(SYSLOG, timeout=60) as device:
        device.sendall(b"".join(message + b"\n" for message in by_tcp))
    deadline = time.monotonic() + 60
    while (received := int(ask("status")[0][1])) != expected:
        assert time.monotonic() < deadline, f"{received} of {expected} messages were saved"
        time.sleep(0.02)


def with_largest_app(i, filler):
    return (b"<15>1 - chatty %d" % i).ljust(65_528, filler) + b" - - - x"


def longest(request, word):
    return request + word * ((4_096 - len(request)) // len(word))


def check_heavy_requests(folder, request):
    """Senders and light readers are all served before any of a crowd of heavy requests is."""
    with running(folder, budget_mb=128), contextlib.ExitStack() as stack:
        save([with_largest_app(i, b"\xaa") for i in range(80)])
        crowd = [stack.enter_context(begin(request)) for _ in range(60)]
        fire = b"<11>1 - gate - - - - fire"
        save([fire] * 100, by_udp=[fire] * 100)
        assert [line[4] for line in ask("search has=fire")] == ["200"]
        assert ask("count host host=g*") == [["count", "gate", "1", "200", "0"]]
        assert not select.select(crowd, [], [], 0)[0], "the others waited for a heavy request"


def check_stalled_readers(folder, request, count, message):
    """A crowd asks at once, and more stall one by one, with no new message to outdate them."""
    with running(folder), contextlib.ExitStack() as stack:
        save([message(i) for i in range(count)])
        whole = ask(request)
        for crowd in [18] + [1] * 18:  # Only 40 readers fit in this memory.
            for reader in [stack.enter_context(begin(request)) for _ in range(crowd)]:
                assert select.select([reader], [], [], 60)[0], "a reader got no answer"
        assert ask(request) == whole

        save([message(count + i) for i in range(count)] + [b"<11>1 - gate - - - - fire"])
        assert [line[-1] for line in ask("search severity=error")] == ["fire"]


def check_full_store(folder):
    """The store is full of the smallest runs, and each has a host and an app of its own."""
    with running(folder):
        save([from_new_host(i) for i in range(50_000)])
        stored = int(ask("status")[1][1])
        unattributed, discarded, omitted, _ = ask("search last=1")
        assert int(unattributed[3]) + int(discarded[3]) + stored == 50_000
        assert omitted == ["omitted", str(stored - 1), str(stored - 1)]

        kept, named = range(50_000 - stored, 50_000), range(int(unattributed[3]), 50_000)
        for request, values in [
            ("search", [f"h{i}" for i in kept]),
            ("search last=1000000", [f"h{i}" for i in kept]),
            ("count app", sorted(f"a{i}" for i in kept)),
            ("count host", sorted(f"h{i}" for i in named)),
        ]:
            lines = ask(request)
            assert lines[:2] == [unattributed, discarded]
            assert [line[1] for line in lines[2:]] == values


def from_new_host(i):
    return b"<15>1 2027-01-05T00:00:00Z h%d a%d - - - x" % (i, i)


check_full_store("full")
check_stalled_readers("stalled-apps", "count app", 90, lambda i: with_largest_app(i, b"a"))
check_stalled_readers("stalled-hosts", "count host", 40_000, from_new_host)
check_stalled_readers("stalled-search", "search", 40_000, from_new_host)

# Each of these begins and ends as much of the app does, so it's slow to rule out.
check_heavy_requests("texts", longest("search last=1", r" lacks=aa\a"))
check_heavy_requests("patterns", longest("count host", r" app=*aa\a*"))
