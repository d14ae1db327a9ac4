#!/usr/bin/env python3
"""Sends to the built server from two addresses, which the simulated network can't do."""
import socket

from harness import SYSLOG, ask, running, wait_until_saved

with running("data"):
    for second, address in enumerate(["127.0.0.1", "127.0.0.2", "127.0.0.2"]):
        with socket.socket(type=socket.SOCK_DGRAM) as device:
            device.bind((address, 0))
            device.sendto(b"<11>1 2027-01-05T08:00:%02dZ gate - - - - fire" % second, SYSLOG)
        wait_until_saved(second + 1)

    assert [" ".join(line) for line in ask("history gate")] == [
        "run 2027-01-05T08:00:00.000Z 2027-01-05T08:00:00.000Z 1 error user 127.0.0.1 - - - - fire",
        "run 2027-01-05T08:00:01.000Z 2027-01-05T08:00:02.000Z 2 error user 127.0.0.2 - - - - fire",
    ]
