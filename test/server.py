"""Starts the built server for the scripts beside this file, and calls it.

It has no #! line, so `stet test --scripts` doesn't run it by itself.
"""
import contextlib
import json
import os
import subprocess
import time
import urllib.error
import urllib.request

TOKEN = "the-token-for-this-script"

# The port that's free for the script. It may also use the next few.
PORT = int(os.environ["PORT"])


def request(port, method, path, body=None):
    """Calls as the admin, and returns the reply's status and its bytes."""
    sent = urllib.request.Request(
        f"http://127.0.0.1:{port}{path}",
        method=method,
        data=None if body is None else json.dumps(body, separators=(",", ":")).encode(),
        headers={"authorization": f"Bearer {TOKEN}", "content-type": "application/json"},
    )
    try:
        reply = urllib.request.urlopen(sent, timeout=60)
    except urllib.error.HTTPError as refusal:
        reply = refusal
    return reply.status, reply.read()


def wait_until_ready(port):
    for _ in range(600):
        with contextlib.suppress(OSError):
            if request(port, "GET", "/healthz")[0] == 200:
                return
        time.sleep(0.1)
    raise SystemExit("the server didn't start")


@contextlib.contextmanager
def running(*ports):
    """Runs a copy of the server on each port. They start together, and share a database."""
    copies = [
        subprocess.Popen(
            [os.environ["PROGRAM"]], env={**os.environ, "ADMIN_TOKEN": TOKEN, "PORT": str(port)}
        )
        for port in ports
    ]
    try:
        for port in ports:
            wait_until_ready(port)
        yield
    finally:
        for copy in copies:
            copy.terminate()
            copy.wait()
