"""Starts the built program for the scripts in test/, and calls it and its database."""
import contextlib
import datetime
import json
import os
import subprocess
import time
import urllib.error
import urllib.request

ADMIN_TOKEN = "the-admin-token-for-scripts"

# In UTC, as the server's is. It's read once, so that midnight can't shift a script's days.
TODAY = datetime.datetime.now(datetime.timezone.utc).date()


def date(day):
    """Spells a day, counted from today."""
    return str(TODAY + datetime.timedelta(days=day))


def on_day(day):
    """The fields for work that takes just this day."""
    return dict.fromkeys(["first_day", "last_day"], date(day))


def run_sql(statements):
    """Their current_date is the server's today."""
    settings = {**os.environ, "PGTZ": "UTC"}
    subprocess.run(["psql", os.environ["DATABASE_URL"], "-q", "-c", statements], env=settings, check=True)


def call(port, token, method, path, body=None):
    """Returns the reply's status and its JSON."""
    request = urllib.request.Request(
        f"http://127.0.0.1:{port}{path}",
        method=method,
        data=None if body is None else json.dumps(body).encode(),
        headers={"authorization": f"Bearer {token}", "content-type": "application/json"},
    )
    try:
        reply = urllib.request.urlopen(request, timeout=60)
    except urllib.error.HTTPError as refusal:
        reply = refusal
    with reply:
        return reply.status, json.loads(reply.read() or "null")


def ok(port, token, method, path, body=None):
    status, reply = call(port, token, method, path, body)
    assert status in (200, 201, 204), (method, path, status, reply)
    return reply


def all_breaches(port, token, since=""):
    """Follows `next` to the last page."""
    found, page = [], {"next": ""}
    while "next" in page:
        page = ok(port, token, "GET", f"/breaches?since={since}&after={page['next']}")
        found += page["items"]
    return found


def token_for(port, role):
    account = ok(port, ADMIN_TOKEN, "POST", "/accounts", {"name": role, "role": role})
    return ok(port, ADMIN_TOKEN, "POST", f"/accounts/{account['id']}/token")["token"]


@contextlib.contextmanager
def running(port):
    settings = {**os.environ, "PORT": str(port), "ADMIN_TOKEN": ADMIN_TOKEN}
    server = subprocess.Popen([os.environ["PROGRAM"]], env=settings)
    try:
        deadline = time.monotonic() + 60
        while True:
            try:
                ok(port, ADMIN_TOKEN, "GET", "/accounts")
                break
            except OSError:
                assert server.poll() is None and time.monotonic() < deadline, "it didn't start"
                time.sleep(0.1)
        yield server
    finally:
        server.terminate()
        server.wait()
