"""Starts the built program and calls it, for the scripts beside this one."""
import contextlib
import json
import os
import subprocess
import time
import urllib.error
import urllib.request

ADMIN, APP = "the-developer-token-for-this-test", "the-app-token-for-this-test"
slowest = {}


def call(method, route, *names, body=None, token=ADMIN, status=200):
    request = urllib.request.Request(
        os.environ["URL"] + route.format(*names), method=method,
        data=None if body is None else json.dumps(body).encode(),
        headers={"Authorization": f"Bearer {token}", "Content-Type": "application/json"})
    began = time.monotonic()
    try:
        reply = urllib.request.urlopen(request, timeout=60)
    except urllib.error.HTTPError as refusal:
        reply = refusal
    text = reply.read()
    assert reply.status == status, (method, route, reply.status, text[:300])
    slowest[method, route] = max(slowest.get((method, route), 0), time.monotonic() - began)
    return json.loads(text) if text else None


def seconds_for(action, *arguments):
    began = time.monotonic()
    action(*arguments)
    return time.monotonic() - began


def psql(command, rows=None):
    subprocess.run(["psql", os.environ["DATABASE_URL"], "-Xqc", command],
                   input=rows, text=True, check=True)


def wait_until_up():
    for _ in range(300):
        try:
            return urllib.request.urlopen(os.environ["URL"] + "/healthz", timeout=5)
        except OSError:
            time.sleep(0.1)
    raise SystemExit("the server didn't start")


@contextlib.contextmanager
def running(log=None):
    server = subprocess.Popen(
        [os.environ["PROGRAM"]], stderr=log,
        env={**os.environ, "ADMIN_TOKEN": ADMIN, "APP_TOKEN": APP})
    try:
        wait_until_up()
        yield
    finally:
        server.terminate()
        server.wait()
        for (method, route), seconds in slowest.items():
            print(f"{seconds:6.2f} s  {method} {route}")
