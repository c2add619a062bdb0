#!/usr/bin/env python3
"""Runs a producer and three workers at once on real files, and keeps killing the workers.

Each worker notes a message before it answers for it. A kill can make a message repeat, but it must
never make one go missing or come out of order.
"""
import os
import random
import threading
import time
from concurrent.futures import ThreadPoolExecutor

from running import Ended, ask, keyq, start

KEYS, PER_KEY = 8, 40
deadline = time.monotonic() + 100
seen = {f"key {k}": [] for k in range(KEYS)}
is_produced = threading.Event()


def produce():
    with start("batch") as process:
        for number in range(PER_KEY):
            for key in seen:
                assert ask(process, op="put", key=key, body=str(number))
    is_produced.set()


def work_until_empty(process, rng):
    while not (is_produced.is_set() and ask(process, op="status")["keys"] == 0):
        assert time.monotonic() < deadline, "the queue didn't drain"
        message = ask(process, may_refuse=True, op="take", lease=1)
        if not message:
            time.sleep(0.01)
            continue
        seen[message["key"]].append((int(message["body"]), message["attempt"]))
        answer = "fail" if rng.random() < 0.2 else "ack"
        ask(process, may_refuse=True, op=answer, receipt=message["receipt"])


def work(seed):
    rng = random.Random(seed)
    for life in range(9):
        with start("batch") as process:
            killer = threading.Timer(rng.uniform(0.01, 0.2), process.kill)
            if life < 8:
                killer.start()
            try:
                return work_until_empty(process, rng)
            except Ended:
                assert life < 8 and process.wait() == -9, "a worker's batch failed by itself"
            finally:
                killer.cancel()


options = ["--segment-size", "300", "--first-delay", "5ms", "--max-delay", "20ms"]
keyq("init", *options)
with ThreadPoolExecutor(4) as pool:
    for job in [pool.submit(produce)] + [pool.submit(work, seed) for seed in range(3)]:
        job.result()

for key, deliveries in seen.items():
    assert len(set(deliveries)) == len(deliveries), f"{key}: a delivery went to two workers"
    # A worker that was slow enough to lose its lease may note a repeat late, so this looks at when
    # each message was first seen.
    firsts = list(dict.fromkeys(number for number, _ in deliveries))
    assert firsts == list(range(PER_KEY)), f"{key}: {deliveries}"

# The next change clears up after any kill.
keyq("put", "last", "x")
kinds = sorted(name.split("-")[0] for name in os.listdir("q"))
assert kinds == ["head", "journal", "main"], os.listdir("q")
