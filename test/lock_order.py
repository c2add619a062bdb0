#!/usr/bin/env python3
"""Checks that busy workers get the lock in about the order that they came.

Usage: lock_order.py [MESSAGES [SECONDS [BATCHES]]]
"""
import contextlib
import fcntl
import json
import os
import shutil
import signal
import sys
import time
from concurrent.futures import ThreadPoolExecutor

from running import ask, batch, keyq, run, start

MESSAGES = int(sys.argv[1]) if len(sys.argv) > 1 else 100_000
SECONDS = int(sys.argv[2]) if len(sys.argv) > 2 else 8
BATCHES = int(sys.argv[3]) if len(sys.argv) > 3 else 100


def fill(messages, keys):
    shutil.rmtree("q", ignore_errors=True)
    keyq("init")
    batch({"op": "put", "key": f"k{n % keys}", "body": "x" * 100} for n in range(messages))


@contextlib.contextmanager
def by_commands():
    yield lambda: run("ack", json.loads(run("take").stdout)["receipt"])


@contextlib.contextmanager
def by_batch():
    with start("batch") as process:

        def handle_message():
            message = ask(process, op="take")
            time.sleep(0.01)
            ask(process, op="ack", receipt=message["receipt"])

        yield handle_message


def expect_equal_shares(worker, count):
    """Every ack has to be accepted too."""
    deadline = time.monotonic() + SECONDS
    handled = [0] * count

    def work(number):
        share = 0
        with worker() as handle_message:
            while time.monotonic() < deadline and sum(handled) < 50_000:
                handle_message()
                handled[number] += 1
                share += all(handled)  # Until then, some are still starting.
        return share

    with ThreadPoolExecutor(count) as pool:
        shares = list(pool.map(work, range(count)))
    print(f"{worker.__name__}: each handled from {min(shares)} to {max(shares)} messages")
    assert min(shares) >= 0.8 * max(shares) - 2


fill(MESSAGES, 1000)
expect_equal_shares(by_commands, 20)
fill(100_000, 5000)
expect_equal_shares(by_batch, BATCHES)

# Of three commands that wait, the first is killed and the second suspended.
folder = os.open("q", os.O_RDONLY)
fcntl.flock(folder, fcntl.LOCK_EX)
waiting = []
try:
    for _ in range(3):
        waiting.append(start("put", "ann", "x"))
        time.sleep(0.3)
    killed, suspended, last = waiting
    killed.kill()
    suspended.send_signal(signal.SIGSTOP)
    os.waitpid(suspended.pid, os.WUNTRACED)
    os.close(folder)
    assert last.wait(timeout=10) == 0
    suspended.send_signal(signal.SIGCONT)
    assert suspended.wait(timeout=10) == 0
finally:
    for process in waiting:
        process.kill()
