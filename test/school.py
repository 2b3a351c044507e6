"""Helpers for the scripts beside this file, which run the built server."""
import contextlib
import datetime
import json
import os
import subprocess
import time
import urllib.error
import urllib.request

ADMIN = "a token for these scripts alone"
PORTS = [int(os.environ["PORT"]), int(os.environ["PORT"]) + 1]
FIRST_DAY = datetime.date(2020, 1, 1)


def call(token, method, path, body=None, copy=0):
    request = urllib.request.Request(
        f"http://127.0.0.1:{PORTS[copy]}{path}",
        method=method,
        data=None if body is None else json.dumps(body, separators=(",", ":")).encode(),
        headers={"authorization": f"Bearer {token}", "content-type": "application/json"},
    )
    try:
        with urllib.request.urlopen(request, timeout=60) as reply:
            return reply.status, json.loads(reply.read() or "null")
    except urllib.error.HTTPError as refusal:
        return refusal.code, json.loads(refusal.read())


def succeed(*arguments):
    status, body = call(*arguments)
    assert status < 300, (arguments[1:3], status, body)
    return body


def add_person(role):
    id = succeed(ADMIN, "POST", "/accounts", {"name": "é" * 200, "role": role})["id"]
    return id, succeed(ADMIN, "POST", f"/accounts/{id}/token")["token"]


def day(number):
    return str(FIRST_DAY + datetime.timedelta(days=number))


def run_sql(statements):
    command = ["psql", "-q", "-v", "ON_ERROR_STOP=1", os.environ["DATABASE_URL"]]
    subprocess.run(command, check=True, text=True, input=statements)


def load(statements):
    """Saves rows that the routes would, but skips the database's rules, which would take minutes."""
    tables = ["lesson", "stretch", "signature"]
    off, on = ("".join(f"alter table {table} {verb} trigger user;" for table in tables) for verb in ["disable", "enable"])
    run_sql(f"begin; {off} {statements}; {on} commit; analyze account, sun_time, {', '.join(tables)}")


def wait_for_server(copy):
    deadline = time.monotonic() + 60
    while True:
        try:
            return call(ADMIN, "GET", "/me", copy=copy)
        except urllib.error.URLError:
            assert time.monotonic() < deadline, "the server didn't start"
            time.sleep(0.1)


@contextlib.contextmanager
def servers(copies):
    started = [
        subprocess.Popen([os.environ["PROGRAM"]], env={**os.environ, "PORT": str(port), "ADMIN_TOKEN": ADMIN})
        for port in PORTS[:copies]
    ]
    try:
        for copy in range(copies):
            wait_for_server(copy)
        yield
    finally:
        for server in started:
            server.terminate()
        for server in started:
            server.wait()
