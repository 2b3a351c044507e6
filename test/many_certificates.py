#!/usr/bin/env python3
"""Issues very many certificates and a very long one, on two copies of the built server, and corrects their sun times."""
import datetime
import time
from concurrent.futures import ThreadPoolExecutor

from loading import add_learners
from school import ADMIN, add_location, all_items, call, certify, servers, set_requirements, succeed, supply_sun

YEAR = [str(datetime.date(2026, 1, 1) + datetime.timedelta(days=n)) for n in range(365)]
LONGEST_NAME = "é" * 200


def supply_year(denver, sunset, **marks):
    began = time.monotonic()
    reply = supply_sun(denver, YEAR, sunset, **marks)
    seconds = time.monotonic() - began
    print(f"A year of sunsets at {sunset} took {seconds:.2f} s.")
    assert seconds < 10
    return reply


def valid_ids():
    return sorted(certificate["id"] for certificate in all_items("/certificates?status=valid"))


def thousand_certificates(denver):
    """Each learner drove from 16:30 to 17:30 on 40 dates."""
    learners = add_learners(1_000_000, [40] * 1000, denver, [f"{date} 16:30" for date in YEAR[::9]], name=LONGEST_NAME)
    with ThreadPoolExecutor(10) as pool:
        replies = list(pool.map(certify, [learners[0]] * 10, [0, 1] * 5))
        assert [body["code"] for status, body in replies if status != 201] == ["already_certified"] * 9, replies
        replies += pool.map(certify, learners[1:], [0, 1] * 500)
    ids = sorted(body["id"] for status, body in replies if status == 201)
    assert len(ids) == 1000, [reply for reply in replies[10:] if reply[0] != 201]

    assert supply_year(denver, "16:59")[0] == 204
    status, refusal = supply_year(denver, "17:30")
    assert status == 409 and " 1000 " in refusal["error"] and f"id is {ids[0]}." in refusal["error"], refusal
    assert valid_ids() == ids
    assert supply_year(denver, "17:30", withdraw_certificates=True)[0] == 204
    assert valid_ids() == []


def long_certificate(denver):
    """One learner drove for five minutes, 28 times a day, all year."""
    starts = [f"{date} {hour}:{minute}" for date in YEAR for hour in range(9, 23) for minute in ["00", "30"]]
    [learner] = add_learners(2_000_000, [365 * 28], denver, starts, minutes=5, name=LONGEST_NAME)
    status, issued = certify(learner)
    assert status == 201 and len(issued["lessons"]) == 365 * 28, status
    for part in ["day", "night"]:
        assert sum(lesson["credited"][part] for lesson in issued["lessons"]) == issued["hours"][f"{part}_minutes"]

    succeed(ADMIN, "POST", f"/lessons/{issued['lessons'][0]['id']}/void", {"reason": "é" * 1000})
    assert succeed(ADMIN, "GET", f"/certificates/{issued['id']}") == issued
    succeed(ADMIN, "POST", f"/certificates/{issued['id']}/withdraw", {"reason": "é" * 1000})


def races(denver):
    """Each learner has four hours at night, which is one more than they need."""
    learners = add_learners(3_000_000, [4] * 60, denver, [f"{date} 20:00" for date in YEAR[:4]], name=LONGEST_NAME)

    def void(lesson, copy=0):
        return call(ADMIN, "POST", f"/lessons/{lesson['id']}/void", {"reason": "Wrong time"}, copy=copy)

    with ThreadPoolExecutor(2) as pool:
        for number, learner in enumerate(learners):
            lessons = succeed(ADMIN, "GET", f"/lessons?learner_id={learner}")["items"]
            if number % 2:
                assert certify(learner)[0] == 201
                rival = pool.submit(void, lessons[0])
                allowed = [(200, 409), (409, 200)]
            else:
                assert void(lessons[0])[0] == 200
                rival = pool.submit(certify, learner)
                allowed = [(201, 409), (409, 200)]
            voided = pool.submit(void, lessons[1], copy=1)
            assert (rival.result()[0], voided.result()[0]) in allowed, (rival.result(), voided.result())


with servers(copies=2):
    set_requirements(3, 1, 120)
    denver = add_location("Denver", "America/Denver")
    assert supply_year(denver, "17:00")[0] == 204
    thousand_certificates(denver)
    long_certificate(denver)
    races(denver)
