#!/usr/bin/env python3
"""Stops the built server while messages are unread, and checks that it saves them."""
import signal
import socket

from harness import SYSLOG, ask, running, wait_until_saved


def check_crowd(folder):
    with running(folder) as server:
        with socket.socket(type=socket.SOCK_DGRAM) as device:
            device.sendto(b"<11>1 - big - - - - ".ljust(65_507, b"x"), SYSLOG)
        devices = [socket.create_connection(SYSLOG) for _ in range(200)]
        for device in devices:
            device.sendall(b"<11>1 - gate - - - - jam\n")
        wait_until_saved(201)

        # These have arrived by the time of the signal, but most haven't been read.
        for device in devices:
            device.sendall(b"<11>1 - gate - - - - jam\n" * 999)
        server.terminate()
        assert server.wait(30) == 0

    with running(folder):
        assert [line[3] for line in ask("history gate")] == ["200000"]
        assert [len(line[-1]) for line in ask("history big")] == [65_487]


def check_queued_datagrams(folder):
    for _ in range(5):  # The server may notice either the signal or the datagrams first.
        with running(folder) as server, socket.socket(type=socket.SOCK_DGRAM) as device:
            server.send_signal(signal.SIGSTOP)  # as if it were busy
            for _ in range(200):
                device.sendto(b"<11>1 - gate - - - - jam", SYSLOG)
            server.terminate()
            server.send_signal(signal.SIGCONT)
            assert server.wait(30) == 0

    with running(folder):
        received = int(ask("status")[0][1])
        assert received == 1_000, f"{received} of 1000 datagrams were saved"


check_crowd("crowd")
check_queued_datagrams("queued")
