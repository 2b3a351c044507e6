#!/usr/bin/env python3
"""Revokes tokens that are in use, on two copies of the built server."""
import http.client
import os
import subprocess
import threading
import time
from concurrent.futures import ThreadPoolExecutor

from school import ADMIN, PORTS, add_location, add_person, call, day, servers, succeed

PSQL = ["psql", "-qAt", os.environ["DATABASE_URL"]]


def works(token):
    return call(token, "GET", "/me")[0] == 200


def held_on_another_copy(method):
    dan, token = add_person("admin")
    path = f"/accounts/{dan}/token"
    held = http.client.HTTPConnection("127.0.0.1", PORTS[0], timeout=60)
    held.request("POST", path, b"{", {"authorization": f"Bearer {token}", "content-length": "2"})
    time.sleep(0.2)
    issued = succeed(ADMIN, method, path, None, 1)
    held.send(b"}")
    assert held.getresponse().status == 401
    assert not works(token) and (method == "DELETE" or works(issued["token"]))


def wait_until_blocked(count):
    query = "select count(*) from pg_stat_activity where datname = current_database() and wait_event_type = 'Lock'"
    deadline = time.monotonic() + 20
    while int(subprocess.check_output([*PSQL, "-c", query])) < count:
        assert time.monotonic() < deadline, "a request didn't wait for the lock"


def behind_a_slow_revocation(pool):
    """The write's transaction begins while the revocation's is waiting, so its snapshot has the token."""
    dan, token = add_person("admin")
    with subprocess.Popen(PSQL, stdin=subprocess.PIPE, stdout=subprocess.PIPE, text=True) as blocker:
        print(f"begin; select id from account where id = {dan} for update;", file=blocker.stdin, flush=True)
        blocker.stdout.readline()
        revoked = pool.submit(call, ADMIN, "DELETE", f"/accounts/{dan}/token", copy=1)
        wait_until_blocked(1)
        added = pool.submit(call, token, "POST", "/locations", {"name": "Mole's", "time_zone": "UTC"})
        wait_until_blocked(2)
    assert (revoked.result()[0], added.result()[0]) == (204, 401)


def replacing_without_a_pause(pool, copy):
    dan, first = add_person("admin")
    path, tokens, has_begun, is_revoked = f"/accounts/{dan}/token", [first], threading.Event(), threading.Event()

    def keep_replacing():
        while True:
            is_too_late = is_revoked.is_set()
            status, body = call(tokens[-1], "POST", path)
            has_begun.set()
            if status != 201 or is_too_late:
                return status
            tokens.append(body["token"])

    last_status = pool.submit(keep_replacing)
    has_begun.wait()
    try:
        assert call(ADMIN, "DELETE", path, copy=copy)[0] == 204
    finally:
        is_revoked.set()
    assert last_status.result() == 401
    assert not any(map(works, tokens))


def writing_on_many_connections(pool, request_for):
    """The writes always overlap, and mustn't keep the revocation waiting for a gap."""
    dan, first = add_person("admin")
    tokens, is_revoked = [first], threading.Event()

    def keep_writing(number):
        while not is_revoked.is_set():
            status, body = call(tokens[-1], "POST", *request_for(dan, number), copy=number % 2)
            if status == 201:
                tokens.append(body["token"])

    writers = [pool.submit(keep_writing, number) for number in range(12)]
    time.sleep(0.5)
    try:
        assert call(ADMIN, "DELETE", f"/accounts/{dan}/token")[0] == 204
    finally:
        is_revoked.set()
    for writer in writers:
        writer.result()
    assert not any(map(works, tokens))


def revoking_each_other(pool):
    pair = [add_person("admin"), add_person("admin")]
    statuses = list(pool.map(lambda i: call(pair[i][1], "DELETE", f"/accounts/{pair[1 - i][0]}/token", copy=i)[0], [0, 1]))
    assert sorted(statuses) == [204, 401], statuses
    assert [works(token) for _, token in pair] == [status == 204 for status in statuses]


with servers(copies=2), ThreadPoolExecutor(12) as pool:
    held_on_another_copy("DELETE")
    held_on_another_copy("POST")
    behind_a_slow_revocation(pool)
    for number in range(50):
        replacing_without_a_pause(pool, copy=number % 2)
    for _ in range(20):
        revoking_each_other(pool)

    towns = [add_location(f"Town {n}") for n in range(12)]
    days = {"days": [{"date": day(n), "sunrise": "07:00", "sunset": "18:00"} for n in range(1000)]}
    for _ in range(3):
        writing_on_many_connections(pool, lambda dan, _: (f"/accounts/{dan}/token", None))
        writing_on_many_connections(pool, lambda _, number: (f"/locations/{towns[number]}/sun-times", days))
