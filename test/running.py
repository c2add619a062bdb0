"""How the scripts run the built program. This isn't a test itself."""
import json
import os
import subprocess
import time

PROGRAM = os.environ["PROGRAM"]


def run(*arguments, requests=(), folder="q", timeout=None):
    """Runs a command that has to succeed, and returns its finished process."""
    lines = "".join(json.dumps(request) + "\n" for request in requests)
    command = [PROGRAM, folder, *arguments]
    started = time.monotonic()
    done = subprocess.run(command, input=lines, text=True, capture_output=True, timeout=timeout)
    done.seconds = time.monotonic() - started
    assert done.returncode == 0, done.stderr
    return done


def keyq(*arguments, may_warn=False, **options):
    """Returns the rows that a command prints, and logs how long it took."""
    done = run(*arguments, **options)
    assert may_warn or not done.stderr, done.stderr
    print(f"{arguments[0]}: {done.seconds:.3f} s")
    return [json.loads(line) for line in done.stdout.splitlines()]


def batch(requests, **options):
    """Returns the results of requests that all have to be accepted."""
    return [reply["ok"] for reply in keyq("batch", requests=requests, **options)]


def start(*arguments, folder="q", stderr=None):
    streams = dict(stdin=subprocess.PIPE, stdout=subprocess.PIPE, stderr=stderr)
    return subprocess.Popen([PROGRAM, folder, *arguments], **streams)


class Ended(Exception):
    """A batch ended before it had replied."""


def ask(process, may_refuse=False, **request):
    """Returns the result of one request to an open batch, or None if it's refused."""
    try:
        os.write(process.stdin.fileno(), json.dumps(request).encode() + b"\n")
    except BrokenPipeError:
        raise Ended
    line = process.stdout.readline()
    if not line.endswith(b"\n"):
        raise Ended
    reply = json.loads(line)
    assert may_refuse or "ok" in reply, reply
    return reply.get("ok")
