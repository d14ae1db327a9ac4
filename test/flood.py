#!/usr/bin/env python3
"""Floods the built server far past its budget, and checks the real size of its folder."""
import contextlib
import signal
import socket

from harness import (
    BUDGET, SYSLOG, ask, begin, least_memory, running, start, wait_until_saved, within_budget,
)


def check_flood(folder, count, debug_message):
    with running(folder), within_budget(folder):
        with socket.socket(type=socket.SOCK_DGRAM) as device:
            device.sendto(b"<11>1 - gate - - - - fire", SYSLOG)
        wait_until_saved(1)
        with socket.create_connection(SYSLOG) as device, device.makefile("wb") as stream:
            stream.writelines(debug_message(i) + b"\n" for i in range(count))
        wait_until_saved(1 + count)

    # The server was killed. The error has survived, and every debug message is accounted for.
    with running(folder) as server:
        assert [line[-1] for line in ask("history gate severity=error")] == ["fire"]
        counted = sum(int(line[3]) for line in ask("discarded nobody"))
        for _, host in ask("hosts"):
            lines = ask(f"history {host}")
            counted += sum(int(line[3]) for line in lines if line[0] != "unattributed")
        assert counted == 1 + count, f"{counted} of {1 + count} messages are accounted for"
        server.terminate()
        assert server.wait(30) == 0


def check_crowd(folder):
    with running(folder) as server:
        with socket.socket(type=socket.SOCK_DGRAM) as device:
            device.sendto(b"<11>1 - big - - - - ".ljust(65_507, b"x"), SYSLOG)
        devices = [socket.create_connection(SYSLOG) for _ in range(200)]
        for device in devices:
            device.sendall(b"<11>1 - gate - - - - jam\n")
        wait_until_saved(201)

        # These have arrived by the time of the signal, but most haven't been read.
        for device in devices:
            device.sendall(b"<11>1 - gate - - - - jam\n" * 999)
        server.terminate()
        assert server.wait(30) == 0

    with running(folder):
        assert [line[3] for line in ask("history gate")] == ["200000"]
        assert [len(line[-1]) for line in ask("history big")] == [65_487]


def check_flapping_link(folder):
    with running(folder), socket.create_connection(SYSLOG) as device:
        device.sendall(b"<11>1 - web1 - - - - disk failed\n")
        for i in range(30_000):
            header = b"<187>%d: rtr1: Jan  6 09:00:%02d.%03d:" % (i + 1, *divmod(i, 1_000))
            device.sendall(header + b" %LINK-3-UPDOWN: Gi0/1 down\n")
        wait_until_saved(30_001)
        counts = [line[3] for line in ask("history rtr1") if line[0] == "run"]
        assert counts == ["30000"], f"the repeats made {len(counts)} runs"
        assert [line[-1] for line in ask("history web1")] == ["failed"]


def check_largest_from_router(folder):
    """Each message is 64 KiB, most of which is either its text or its counter."""
    stamp = b": rtr1: Jan  6 2027 09:00:00 CET: "
    filler = 65_536 - len(b"<187>1" + stamp)
    with running(folder), socket.create_connection(SYSLOG) as device:
        for digit in b"1", b"2":
            device.sendall(b"<187>" + digit + stamp + b"x" * filler + b"\n")
        for digit in b"1", b"2":
            device.sendall(b"<187>" + digit * filler + stamp + b"x\n")
        wait_until_saved(4)
        runs = [(line[3], line[-2], len(line[-1])) for line in ask("history rtr1")]
        assert runs == [("2", 'zone="CET"]', filler), ("2", 'zone="CET"]', 1)]


def check_largest_with_unset_clock(folder):
    header = b"<189>1: rtr1: *Mar  1 1993 00:00:41.123: "
    with running(folder):
        with socket.socket(type=socket.SOCK_DGRAM) as device:
            device.sendto(header.ljust(65_507, b"x"), SYSLOG)
        with socket.create_connection(SYSLOG) as device:
            device.sendall(header.ljust(65_536, b"x") + b"\n")
        wait_until_saved(2)
        sizes = sorted(len(header) + len(line[-1]) for line in ask("search host=rtr1 since=15m"))
        assert sizes == [65_507, 65_536], "the messages weren't dated on arrival"


def check_queued_datagrams(folder):
    for _ in range(5):  # The server may notice either the signal or the datagrams first.
        with running(folder) as server, socket.socket(type=socket.SOCK_DGRAM) as device:
            server.send_signal(signal.SIGSTOP)  # as if it were busy
            for _ in range(200):
                device.sendto(b"<11>1 - gate - - - - jam", SYSLOG)
            server.terminate()
            server.send_signal(signal.SIGCONT)
            assert server.wait(30) == 0

    with running(folder):
        received = int(ask("status")[0][1])
        assert received == 1_000, f"{received} of 1000 datagrams were saved"


def check_stalled_readers(folder, request, count, debug_message):
    """Each reader stops partway through an answer, whose runs the next `count` messages replace."""
    with running(folder), contextlib.ExitStack() as stack:
        device = stack.enter_context(socket.create_connection(SYSLOG, timeout=60))
        for turn in range(50):
            numbers = range(turn * count, (turn + 1) * count)
            device.sendall(b"".join(debug_message(i) + b"\n" for i in numbers))
            device.sendall(b"<11>1 - gate - - - - fire\n")
            wait_until_saved((turn + 1) * (count + 1))
            stack.enter_context(begin(request, buffer_size=4096))
        assert [line[3] for line in ask("history gate severity=error")] == ["50"]


def largest(i, filler):
    return (b"<15>1 - chatty - - - - %d" % i).ljust(65_536, filler)


def short(i):
    return (b"<15>1 - chatty - - - - %d" % i).ljust(1_200, b"x")


def with_longest_host(i):
    return b"<191>1 - %0255d - - - - x" % i


too_little = least_memory(BUDGET) // 2
assert start("unused", too_little).wait(30) == 2, "a budget too large for memory was taken"
check_crowd("crowd")
check_flapping_link("flapping")
check_largest_from_router("largest-router")
check_largest_with_unset_clock("unset-clock")
check_queued_datagrams("queued")
check_flood("smallest", BUDGET // 100, lambda i: b"<191>%d" % i)
check_flood("largest", BUDGET // 30_000, lambda i: largest(i, b"x"))
check_flood("escaped", BUDGET // 100_000, lambda i: largest(i, b"\xfb"))
check_flood("repeated", BUDGET // 10_000, lambda i: largest(0, b"x"))
check_flood("many-hosts", BUDGET // 500, with_longest_host)
check_stalled_readers("stalled", "history chatty", BUDGET // 350_000, lambda i: largest(i, b"x"))
check_stalled_readers("stalled-short", "history chatty", BUDGET // 8_000, short)
check_stalled_readers("stalled-hosts", "hosts", BUDGET // 4_000, with_longest_host)
