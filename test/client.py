"""What the scripts share: starting the built server, calling it, and loading rows."""
import json
import os
import subprocess
import time
import urllib.error
import urllib.request
from contextlib import contextmanager

ADMIN = "the-admin-token-for-this-script"


def call(token, method, path, body=None):
    request = urllib.request.Request(
        os.environ["URL"] + path, method=method,
        data=None if body is None else json.dumps(body).encode(),
        headers={"authorization": f"Bearer {token}", "content-type": "application/json"})
    with urllib.request.urlopen(request, timeout=150) as reply:
        return json.loads(reply.read() or "null")


def timed(token, method, path, body=None):
    started = time.monotonic()
    try:
        return call(token, method, path, body)
    finally:
        print(f"{time.monotonic() - started:6.2f} s  {method} {path}", flush=True)


def conflict(token, method, path, body):
    """Returns the message of the 409 that this request has to get."""
    try:
        timed(token, method, path, body)
    except urllib.error.HTTPError as refusal:
        assert refusal.code == 409
        return json.load(refusal)["error"]
    raise SystemExit(f"{method} {path} was accepted")


def load(statements):
    """Adds rows without the database's rules, which would add half to this script's time."""
    tables = ["lab_result", "residue_test", "pickup"]
    triggers = "; ".join(f"alter table {table} {{0}} trigger user" for table in tables)
    script = "; ".join([triggers.format("disable"), statements, "commit", triggers.format("enable")])
    subprocess.run(["psql", "-q", os.environ["DATABASE_URL"], "-c", f"begin; {script}"], check=True)


def wait_for_server():
    for _ in range(300):
        try:
            return call(ADMIN, "GET", "/policies")
        except OSError:
            time.sleep(0.1)
    raise SystemExit("the server didn't start")


def hire(role):
    account = call(ADMIN, "POST", "/accounts", dict(name=role, role=role))
    return call(ADMIN, "POST", f"/accounts/{account['id']}/token")["token"]


@contextmanager
def running_server():
    server = subprocess.Popen([os.environ["PROGRAM"]], env={**os.environ, "ADMIN_TOKEN": ADMIN})
    try:
        wait_for_server()
        yield
    finally:
        server.terminate()
        server.wait()
