#!/usr/bin/env python3
"""Checks that healthy keys keep their speed while parking or a repack has to wait.

Each queue is compared with a twin that has no obstacle. It counts processor time, since other tests
share the disk.

Usage: waiting.py [MESSAGES]
"""
import json
import os
import resource
import shutil
import subprocess
import sys

PROGRAM = os.environ["PROGRAM"]
MESSAGES = int(sys.argv[1]) if len(sys.argv) > 1 else 100_000


def keyq(folder, *arguments, requests=()):
    lines = "".join(json.dumps(request) + "\n" for request in requests)
    command = [PROGRAM, folder, *arguments]
    done = subprocess.run(command, input=lines, text=True, capture_output=True)
    assert done.returncode == 0, done.stderr
    return [json.loads(line) for line in done.stdout.splitlines()]


def batch(folder, requests):
    return [reply["ok"] for reply in keyq(folder, "batch", requests=requests)]


def rounds_in_batch(folder):
    streams = dict(stdin=subprocess.PIPE, stdout=subprocess.PIPE, stderr=subprocess.DEVNULL)
    with subprocess.Popen([PROGRAM, folder, "batch"], text=True, **streams) as process:

        def ask(**request):
            print(json.dumps(request), file=process.stdin, flush=True)
            return json.loads(process.stdout.readline())["ok"]

        for _ in range(100):
            ask(op="put", key="new", body="x")
            ask(op="ack", receipt=ask(op="take")["receipt"])


def rounds_by_commands(folder):
    for _ in range(5):
        keyq(folder, "put", "new", "x")
        keyq(folder, "ack", keyq(folder, "take")[0]["receipt"])


def seconds_for(rounds, folder):
    before = sum(resource.getrusage(resource.RUSAGE_CHILDREN)[:2])
    rounds(folder)
    return sum(resource.getrusage(resource.RUSAGE_CHILDREN)[:2]) - before


def start_twins(messages, keys, body_size):
    """Returns the requests that would fail each key's first message."""
    keyq("q", "init", "--first-delay=1h", "--max-delay=8h", f"--segment-size={16 * MESSAGES}")
    body = "x" * body_size
    batch("q", ({"op": "put", "key": f"k{n % keys}", "body": body} for n in range(messages)))
    taken = batch("q", [{"op": "take", "lease": 3600}] * keys)
    shutil.copytree("q", "twin")
    return [{"op": "fail", "receipt": message["receipt"]} for message in taken]


def on_both(requests):
    for folder in "q", "twin":
        batch(folder, requests)


def main_segments():
    return sorted(name for name in os.listdir("q") if name.startswith("main-"))


def compare(title, moved_away):
    for rounds in rounds_in_batch, rounds_by_commands:
        tries = [(seconds_for(rounds, "q"), seconds_for(rounds, "twin")) for _ in range(3)]
        waiting, healthy = map(min, zip(*tries))
        print(f"{title}, {rounds.__name__}: {waiting:.3f} s against {healthy:.3f} s")
        assert waiting < 2 * healthy

    assert keyq("q", "status") != keyq("twin", "status")
    for name in moved_away:
        os.replace(name, f"q/{name}")
    on_both([{"op": "retry", "key": "k0"}])
    for place in "main", "parked":
        usage, twins = (keyq(folder, "status")[0][place] for folder in ("q", "twin"))
        assert usage["messages"] == twins["messages"] and usage["bytes"] <= twins["bytes"]
    shutil.rmtree("q")
    shutil.rmtree("twin")


on_both(start_twins(MESSAGES, 1000, 300))
lost = keyq("q", "show", "k333")[0]["segment"]
os.rename(f"q/{lost}", lost)
drained = [n for n in range(1000) if n % 3 and not 280 <= n <= 380]
requests = [{"op": "retry", "key": f"k{n}"} for n in drained]
for start in range(0, MESSAGES, 1000):
    for n in drained:
        receipt = f"{start + n + 1}.{1 if start else 2}.k{n}"
        requests += [{"op": "take"}, {"op": "ack", "receipt": receipt}]
on_both(requests)
compare("a repack's file is missing", [lost])

failures = start_twins(MESSAGES, MESSAGES // 10, 300)
last_three = main_segments()[-3:]
for lost in last_three:
    os.rename(f"q/{lost}", lost)
on_both(failures)
compare("parking's files are missing", last_three)

failures = start_twins(MESSAGES // 100, 1, 30_000)
lost = main_segments()[-2]
os.rename(f"q/{lost}", lost)
with open(f"q/{lost}", "wb") as file:
    file.write(bytes(os.path.getsize(lost)))
on_both(failures)
compare("parking's file is damaged", [lost])
