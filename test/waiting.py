#!/usr/bin/env python3
"""Checks that healthy keys keep their speed while parking or a repack has to wait.

Each queue is compared with a twin that has no obstacle. It counts processor time, since other tests
share the disk.

Usage: waiting.py [MESSAGES]
"""
import json
import os
import resource
import shutil
import subprocess
import sys

from running import ask, batch, keyq, run, start

MESSAGES = int(sys.argv[1]) if len(sys.argv) > 1 else 100_000


def rounds_in_batch(folder):
    with start("batch", folder=folder, stderr=subprocess.DEVNULL) as process:
        for _ in range(100):
            ask(process, op="put", key="new", body="x")
            ask(process, op="ack", receipt=ask(process, op="take")["receipt"])


def rounds_by_commands(folder):
    for _ in range(5):
        run("put", "new", "x", folder=folder)
        run("ack", json.loads(run("take", folder=folder).stdout)["receipt"], folder=folder)


def seconds_for(rounds, folder):
    before = sum(resource.getrusage(resource.RUSAGE_CHILDREN)[:2])
    rounds(folder)
    return sum(resource.getrusage(resource.RUSAGE_CHILDREN)[:2]) - before


def start_twins(messages, keys, body_size):
    """Returns the requests that would fail each key's first message."""
    keyq("init", "--first-delay=1h", "--max-delay=8h", f"--segment-size={16 * MESSAGES}")
    body = "x" * body_size
    batch({"op": "put", "key": f"k{n % keys}", "body": body} for n in range(messages))
    taken = batch([{"op": "take", "lease": 3600}] * keys)
    shutil.copytree("q", "twin")
    return [{"op": "fail", "receipt": message["receipt"]} for message in taken]


def on_both(requests):
    for folder in "q", "twin":
        batch(requests, folder=folder, may_warn=True)


def main_segments():
    return sorted(name for name in os.listdir("q") if name.startswith("main-"))


def compare(title, moved_away):
    for rounds in rounds_in_batch, rounds_by_commands:
        tries = [(seconds_for(rounds, "q"), seconds_for(rounds, "twin")) for _ in range(3)]
        waiting, healthy = map(min, zip(*tries))
        print(f"{title}, {rounds.__name__}: {waiting:.3f} s against {healthy:.3f} s")
        assert waiting < 2 * healthy

    assert keyq("status") != keyq("status", folder="twin")
    for name in moved_away:
        os.replace(name, f"q/{name}")
    on_both([{"op": "retry", "key": "k0"}])
    for place in "main", "parked":
        usage, twins = (keyq("status", folder=folder)[0][place] for folder in ("q", "twin"))
        assert usage["messages"] == twins["messages"] and usage["bytes"] <= twins["bytes"]
    shutil.rmtree("q")
    shutil.rmtree("twin")


on_both(start_twins(MESSAGES, 1000, 300))
lost = keyq("show", "k333")[0]["segment"]
os.rename(f"q/{lost}", lost)
drained = [n for n in range(1000) if n % 3 and not 280 <= n <= 380]
requests = [{"op": "retry", "key": f"k{n}"} for n in drained]
for first in range(0, MESSAGES, 1000):
    for n in drained:
        receipt = f"{first + n + 1}.{1 if first else 2}.k{n}"
        requests += [{"op": "take"}, {"op": "ack", "receipt": receipt}]
on_both(requests)
compare("a repack's file is missing", [lost])

failures = start_twins(MESSAGES, MESSAGES // 10, 300)
last_three = main_segments()[-3:]
for lost in last_three:
    os.rename(f"q/{lost}", lost)
on_both(failures)
compare("parking's files are missing", last_three)

failures = start_twins(MESSAGES // 100, 1, 30_000)
lost = main_segments()[-2]
os.rename(f"q/{lost}", lost)
with open(f"q/{lost}", "wb") as file:
    file.write(bytes(os.path.getsize(lost)))
on_both(failures)
compare("parking's file is damaged", [lost])
