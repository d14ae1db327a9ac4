"""Runs the built server for the scripts.

PROGRAM is the server, and PORT and the port after it are free. BUDGET_MB tries a larger budget.
"""
import contextlib
import multiprocessing
import os
import socket
import subprocess
import threading
import time

PROGRAM, PORT = os.environ["PROGRAM"], int(os.environ["PORT"])
BUDGET = int(os.environ.get("BUDGET_MB", 32)) << 20
SYSLOG, READERS = ("127.0.0.1", PORT), ("127.0.0.1", PORT + 1)
MOST_DEVICES = 576  # that fit in the smallest budget's least memory
FIRE = b"<11>1 - gate - - - - fire"


def largest(i, filler):
    return (b"<15>1 - chatty - - - - %d" % i).ljust(65_536, filler)


def with_longest_host(i):
    return b"<191>1 - %0255d - - - - x" % i


def least_memory(budget):
    return budget + (128 << 20)


def start(folder, memory, budget=BUDGET):
    arguments = f"--listen 127.0.0.1:{PORT} --read-port {PORT + 1} --data {folder} --budget {budget}"
    return subprocess.Popen(
        [PROGRAM, *arguments.split()],
        stdout=subprocess.PIPE,
        env={"STET_MEMORY": str(memory), "BACKUP_SENT": "none"},
    )


@contextlib.contextmanager
def running(folder, budget=BUDGET):
    server = start(folder, least_memory(budget), budget)
    try:
        assert server.stdout.readline() and server.stdout.readline(), "the server didn't start"
        yield server
    finally:
        server.kill()
        server.wait()


def begin(request, buffer_size=32 << 10):
    """Sends a request, and reads none of its answer, so a long one stalls once the buffer is full."""
    reader = socket.socket()
    reader.settimeout(60)
    reader.setsockopt(socket.SOL_SOCKET, socket.SO_RCVBUF, buffer_size)
    reader.connect(READERS)
    reader.sendall(request.encode() + b"\n")
    return reader


def ask(request):
    """Returns the words of each line of the answer."""
    with begin(request) as reader, reader.makefile("rb") as stream:
        lines = []
        for line in stream:
            if line == b"end\n":
                return lines
            lines.append(line.decode().split())
    raise AssertionError(f"the answer to {request[:40]} was cut short")


def wait_until_saved(count, seconds=120):
    deadline = time.monotonic() + seconds
    while (received := int(ask("status")[0][1])) != count:
        assert time.monotonic() < deadline, f"{received} of {count} messages were saved"
        time.sleep(0.05)


@contextlib.contextmanager
def within_budget(folder, budget=BUDGET):
    sizes, is_done = [], threading.Event()

    def watch():
        while not is_done.wait(0.001):
            with contextlib.suppress(FileNotFoundError):
                sizes.append(sum(entry.stat().st_size for entry in os.scandir(folder)))

    threading.Thread(target=watch, daemon=True).start()
    began = time.monotonic()
    yield
    is_done.set()
    print(f"{folder}: {max(sizes) / budget:.0%} of the budget, {time.monotonic() - began:.1f} s")
    assert max(sizes) <= budget


@contextlib.contextmanager
def connected(count):
    with contextlib.ExitStack() as stack:
        devices = [stack.enter_context(socket.create_connection(SYSLOG, 60)) for _ in range(count)]
        time.sleep(1)
        yield devices


def send_datagrams(rate, message, count, sent, is_done):
    with socket.socket(type=socket.SOCK_DGRAM) as device:
        began, number = time.monotonic(), 0
        while number < count and not is_done.wait(0.0005):
            # After a delay it catches up a little at a time, so that it never sends a burst.
            due = min(int((time.monotonic() - began) * rate), number + rate // 200, count)
            for number in range(number + 1, due + 1):
                device.sendto(message(number), SYSLOG)
            sent.value = number


@contextlib.contextmanager
def datagrams(rate, message, count=None):
    """Sends `rate` a second until the block ends, or all of `count`. Yields a counter of them."""
    processes = multiprocessing.get_context("fork")
    sent, is_done = processes.RawValue("q"), processes.Event()
    arguments = rate, message, count or 900 * rate, sent, is_done
    sender = processes.Process(target=send_datagrams, args=arguments, daemon=True)
    sender.start()
    try:
        yield sent
        if count:
            sender.join()
    finally:
        is_done.set()
        sender.join()
