#!/usr/bin/env python3
"""Blocks a key that has half of a large backlog, and checks that the rest drains around it.

Usage: backlog.py [MESSAGES [KEYS]]
"""
import os
import sys

from running import batch, keyq

MESSAGES = int(sys.argv[1]) if len(sys.argv) > 1 else 200_000
KEYS = int(sys.argv[2]) if len(sys.argv) > 2 else 5_000


def key_of(id):
    return "stuck" if id % 2 else f"customer-{id // 2 % KEYS}"


def body_of(id):
    return f"{id:0100}"


def drain(ids):
    """Expects exactly these messages, in this order."""
    requests = []
    for id in ids:
        requests += [{"op": "take"}, {"op": "ack", "receipt": f"{id}.1.{key_of(id)}"}]
    replies = batch(requests)
    assert [message["body"] for message in replies[::2]] == [body_of(id) for id in ids]


def files_of(place):
    return [name for name in os.listdir("q") if name.startswith(place)]


keyq("init", "--segment-size", "4000000", "--first-delay", "1h", "--max-delay", "1h")
ids = range(1, MESSAGES + 1)
batch({"op": "put", "key": key_of(id), "body": body_of(id)} for id in ids)

[poison] = keyq("take")
keyq("fail", poison["receipt"])
[blockage] = keyq("blocked")
assert blockage["held_messages"] == MESSAGES // 2 - 1

drain(ids[1::2])
assert not files_of("main") and files_of("parked")

keyq("skip", "stuck", "1")
drain(ids[2::2])
assert not files_of("parked")

# A message may be larger than a segment, and than the buffers on its way.
large = "é" * 10_000_000
batch([{"op": "put", "key": "large", "body": large}])
keyq("fail", keyq("take")[0]["receipt"])
[listed] = keyq("show", "large")
assert listed["body"] == large and listed["segment"].startswith("parked")

# These replies are too large to wait for one commit, and each request is still carried out once.
put, show = {"op": "put", "key": "small", "body": "x"}, {"op": "show", "key": "large"}
replies = batch([put, show, put, show, put])
assert [reply["id"] for reply in replies[::2]] == [MESSAGES + 2, MESSAGES + 3, MESSAGES + 4]
assert replies[1::2] == [[listed], [listed]] and len(keyq("show", "small")) == 3
