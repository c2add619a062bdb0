#!/usr/bin/env python3
"""Fails many keys and retries them all, first in copies of the queue where that's killed partway.

Usage: retry.py [KEYS]
"""
import shutil
import sys
import time

from running import batch, keyq, start

KEYS = int(sys.argv[1]) if len(sys.argv) > 1 else 100_000


def head_of(folder):
    with open(f"{folder}/head", "rb") as file:
        return file.read()


def retry_until(should_kill):
    """Returns the states of the keys afterward."""
    shutil.copytree("q", "killed")
    with start("retry", "--all", folder="killed") as process:
        while process.poll() is None and not should_kill():
            time.sleep(0.001)
        process.kill()
    rows = keyq("blocked", folder="killed")
    assert len(rows) == KEYS
    shutil.rmtree("killed")
    return {row["retry"] for row in rows}


keyq("init", "--first-delay", "1h", "--max-delay", "8h")
ids = range(1, KEYS + 1)
batch({"op": "put", "key": f"key-{id}", "body": str(id)} for id in ids)
taken = batch({"op": "take", "lease": 3600} for _ in ids)
batch({"op": "fail", "receipt": message["receipt"]} for message in taken)

assert retry_until(lambda: True) in ({"delayed"}, {"ready"})
# Its first commit has to have every key.
assert retry_until(lambda: head_of("killed") != head_of("q")) == {"ready"}

assert keyq("retry", "--all") == [{"retried": KEYS}]
taken = batch({"op": "take", "lease": 3600} for _ in ids)
assert [(it["id"], it["attempt"], it["body"]) for it in taken] == [(id, 2, str(id)) for id in ids]
