"""Runs the built server for the scripts beside this file, and acts on it through its routes.

A helper that writes rows by SQL belongs in loading.py.
"""
import contextlib
import datetime
import json
import os
import subprocess
import time
import urllib.error
import urllib.request

ADMIN = "a token for these scripts alone"
PORTS = [int(os.environ["PORT"]), int(os.environ["PORT"]) + 1]
FIRST_DAY = datetime.date(2020, 1, 1)


def call(token, method, path, body=None, copy=0):
    request = urllib.request.Request(
        f"http://127.0.0.1:{PORTS[copy]}{path}",
        method=method,
        data=None if body is None else json.dumps(body, separators=(",", ":")).encode(),
        headers={"authorization": f"Bearer {token}", "content-type": "application/json"},
    )
    try:
        with urllib.request.urlopen(request, timeout=60) as reply:
            return reply.status, json.loads(reply.read() or "null")
    except urllib.error.HTTPError as refusal:
        return refusal.code, json.loads(refusal.read())


def succeed(*arguments):
    status, body = call(*arguments)
    assert status < 300, (arguments[1:3], status, body)
    return body


def all_items(path):
    """Returns a list's items from all of its pages."""
    items, page = [], {"next": ""}
    while "next" in page:
        page = succeed(ADMIN, "GET", f"{path}{'&' if '?' in path else '?'}after={page['next']}")
        items += page["items"]
    return items


@contextlib.contextmanager
def timed(what):
    began = time.monotonic()
    yield
    print(f"{what} took {time.monotonic() - began:.2f} s.")


def day(number):
    return str(FIRST_DAY + datetime.timedelta(days=number))


def add_person(role):
    id = succeed(ADMIN, "POST", "/accounts", {"name": "é" * 200, "role": role})["id"]
    return id, succeed(ADMIN, "POST", f"/accounts/{id}/token")["token"]


def add_location(name="Town", time_zone="UTC"):
    return succeed(ADMIN, "POST", "/locations", {"name": name, "time_zone": time_zone})["id"]


def supply_sun(location, dates, sunset="18:00", **marks):
    days = [{"date": date, "sunrise": "07:00", "sunset": sunset} for date in dates]
    return call(ADMIN, "POST", f"/locations/{location}/sun-times", {"days": days, **marks})


def lesson(learner, location, starts_at, ends_at):
    """Returns the body that records it."""
    return {"learner_id": learner, "location_id": location, "starts_at": starts_at, "ends_at": ends_at}


def cosign(instructor, learner, body):
    """Records a lesson, signs it with both tokens, and returns its id."""
    id = succeed(instructor, "POST", "/lessons", body)["id"]
    for token in [instructor, learner]:
        succeed(token, "POST", f"/lessons/{id}/sign")
    return id


def set_requirements(total_hours, night_hours, cap):
    succeed(ADMIN, "PUT", "/requirements", {"total_hours": total_hours, "night_hours": night_hours, "daily_cap_minutes": cap})


def certify(learner, copy=0):
    return call(ADMIN, "POST", f"/learners/{learner}/certificates", copy=copy)


def wait_for_server(copy):
    deadline = time.monotonic() + 60
    while True:
        try:
            return call(ADMIN, "GET", "/me", copy=copy)
        except urllib.error.URLError:
            assert time.monotonic() < deadline, "the server didn't start"
            time.sleep(0.1)


@contextlib.contextmanager
def servers(copies):
    started = [
        subprocess.Popen([os.environ["PROGRAM"]], env={**os.environ, "PORT": str(port), "ADMIN_TOKEN": ADMIN})
        for port in PORTS[:copies]
    ]
    try:
        for copy in range(copies):
            wait_for_server(copy)
        yield
    finally:
        for server in started:
            server.terminate()
        for server in started:
            server.wait()
