#!/usr/bin/env python3
"""Keeps many messages, pages through them, and then discards, requeues and purges them.

Usage: kept.py [MESSAGES [BODY_SIZE]]
"""
import os
import sys

from running import batch, keyq

MESSAGES = int(sys.argv[1]) if len(sys.argv) > 1 else 100_000
BODY_SIZE = int(sys.argv[2]) if len(sys.argv) > 2 else 100


def key_of(id):
    return "busy" if id <= MESSAGES // 2 else f"customer-{id}"


def body_of(id):
    return str(id).zfill(BODY_SIZE)


def about(op, id):
    return {"op": op, "key": key_of(id), "id": id}


def requests_to_keep(ids):
    for id in ids:
        yield {"op": "take"}
        yield {"op": "fail", "receipt": f"{id}.1.{key_of(id)}", "reason": "no such city"}
        yield about("skip", id)


keyq("init", "--segment-size", "1000000")
ids = range(1, MESSAGES + 1)

# If both halves were unfinished at once, parked and new messages would take turns.
for half in ids[: MESSAGES // 2], ids[MESSAGES // 2 :]:
    batch({"op": "put", "key": key_of(id), "body": body_of(id)} for id in half)
    batch(requests_to_keep(half))

[full] = keyq("status")
assert full["keys"] == 0 and full["skipped"]["messages"] == MESSAGES

pages = batch({"op": "skipped", "after": after} for after in range(0, MESSAGES, 20))
assert [row["body"] for page in pages for row in page] == [body_of(id) for id in ids]

batch(about("discard", id) for id in ids if id % 10 != 1)
assert keyq("status")[0]["skipped"]["bytes"] < full["skipped"]["bytes"] / 2

left = ids[::10]
requeued = left[: len(left) // 2]
stored = batch(about("requeue", id) for id in requeued)
assert keyq("purge", "--older-than", "0s") == [{"discarded": len(left) - len(requeued)}]

requests = []
for id, new in zip(requeued, stored):
    requests += [{"op": "take"}, {"op": "ack", "receipt": f"{new['id']}.1.{key_of(id)}"}]
delivered = [(message["original_id"], message["body"]) for message in batch(requests)[::2]]
assert delivered == [(id, body_of(id)) for id in requeued]
assert sorted(name.split("-")[0] for name in os.listdir("q")) == ["head", "journal"]
