#!/usr/bin/env python3
"""Revokes tokens that are in use, on two copies of the built server."""
import http.client
import threading
import time
from concurrent.futures import ThreadPoolExecutor

from school import ADMIN, PORTS, add_person, call, servers, succeed


def works(token):
    return call(token, "GET", "/me")[0] == 200


def held_on_another_copy(method):
    dan, token = add_person("admin")
    path = f"/accounts/{dan}/token"
    held = http.client.HTTPConnection("127.0.0.1", PORTS[0], timeout=60)
    held.request("POST", path, b"{", {"authorization": f"Bearer {token}", "content-length": "2"})
    time.sleep(0.2)
    issued = succeed(ADMIN, method, path, None, 1)
    held.send(b"}")
    assert held.getresponse().status == 401
    assert not works(token) and (method == "DELETE" or works(issued["token"]))


def replacing_without_a_pause(pool, copy):
    dan, first = add_person("admin")
    path, tokens, has_begun, is_revoked = f"/accounts/{dan}/token", [first], threading.Event(), threading.Event()

    def keep_replacing():
        while True:
            is_too_late = is_revoked.is_set()
            status, body = call(tokens[-1], "POST", path)
            has_begun.set()
            if status != 201 or is_too_late:
                return status
            tokens.append(body["token"])

    last_status = pool.submit(keep_replacing)
    has_begun.wait()
    try:
        assert call(ADMIN, "DELETE", path, copy=copy)[0] == 204
    finally:
        is_revoked.set()
    assert last_status.result() == 401
    assert not any(map(works, tokens))


def revoking_each_other(pool):
    pair = [add_person("admin"), add_person("admin")]
    statuses = list(pool.map(lambda i: call(pair[i][1], "DELETE", f"/accounts/{pair[1 - i][0]}/token", copy=i)[0], [0, 1]))
    assert sorted(statuses) == [204, 401], statuses
    assert [works(token) for _, token in pair] == [status == 204 for status in statuses]


with servers(copies=2), ThreadPoolExecutor(12) as pool:
    held_on_another_copy("DELETE")
    held_on_another_copy("POST")
    for number in range(50):
        replacing_without_a_pause(pool, copy=number % 2)
    for _ in range(20):
        revoking_each_other(pool)
