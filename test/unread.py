#!/usr/bin/env python3
"""Checks that a command whose warnings nobody reads doesn't hold up the others."""
import os
import time

from running import keyq, run, start


def full_pipe():
    reader, writer = os.pipe()
    os.set_blocking(writer, False)
    try:
        while True:
            os.write(writer, b"x")
    except BlockingIOError:
        os.set_blocking(writer, True)
    return reader, writer


# Ann's message is behind a link, so she can't be parked, and each try warns of that.
keyq("init", "--segment-size", "1")
keyq("put", "ann", "one")
keyq("put", "bo", "two")
os.rename("q/main-00000001", "elsewhere")
os.symlink("../elsewhere", "q/main-00000001")
assert "warning" in run("take").stderr
time.sleep(10)  # The next change then tries again.

reader, writer = full_pipe()
stuck = start("put", "cy", "three", stderr=writer)
try:
    deadline = time.monotonic() + 20
    while "three" not in run("show", "cy", timeout=20).stdout:
        assert time.monotonic() < deadline, "the put wasn't made"
    run("ack", "2.1.bo", timeout=20)
    assert stuck.poll() is None, "it should still be waiting to warn"
finally:
    stuck.kill()
    stuck.wait()
