#!/usr/bin/env python3
"""Checks that a command whose warnings nobody reads doesn't hold up the others."""
import os
import subprocess
import time

PROGRAM = os.environ["PROGRAM"]


def keyq(*arguments):
    done = subprocess.run([PROGRAM, "q", *arguments], capture_output=True, text=True, timeout=20)
    assert done.returncode == 0, done.stderr
    return done


def full_pipe():
    reader, writer = os.pipe()
    os.set_blocking(writer, False)
    try:
        while True:
            os.write(writer, b"x")
    except BlockingIOError:
        os.set_blocking(writer, True)
    return reader, writer


# Ann's message is behind a link, so she can't be parked, and each try warns of that.
keyq("init", "--segment-size", "1")
keyq("put", "ann", "one")
keyq("put", "bo", "two")
os.rename("q/main-00000001", "elsewhere")
os.symlink("../elsewhere", "q/main-00000001")
assert "warning" in keyq("take").stderr
time.sleep(10)  # The next change then tries again.

reader, writer = full_pipe()
stuck = subprocess.Popen([PROGRAM, "q", "put", "cy", "three"], stdout=subprocess.DEVNULL, stderr=writer)
try:
    deadline = time.monotonic() + 20
    while "three" not in keyq("show", "cy").stdout:
        assert time.monotonic() < deadline, "the put wasn't made"
    keyq("ack", "2.1.bo")
    assert stuck.poll() is None, "it should still be waiting to warn"
finally:
    stuck.kill()
    stuck.wait()
