#!/usr/bin/env python3
"""Issues very many certificates and a very long one, on two copies of the built server, and corrects their sun times."""
import datetime
import time
from concurrent.futures import ThreadPoolExecutor

from school import ADMIN, call, load, servers, succeed

YEAR = [str(datetime.date(2026, 1, 1) + datetime.timedelta(days=n)) for n in range(365)]


def supply_year(sunset, **marks):
    days = [{"date": date, "sunrise": "07:00", "sunset": sunset} for date in YEAR]
    began = time.monotonic()
    reply = call(ADMIN, "POST", "/locations/1/sun-times", {"days": days, **marks})
    seconds = time.monotonic() - began
    print(f"A year of sunsets at {sunset} took {seconds:.2f} s.")
    assert seconds < 10
    return reply


def add_learners(first, count, starts, minutes):
    """Gives each learner an instructor, and a cosigned lesson at each local time that `starts` selects."""
    learners = f"generate_series({first}, {first + 2 * count - 1}, 2) learner"
    load(f"""
        insert into account (id, name, role)
          select learner + side, repeat('é', 200), (array['learner', 'instructor'])[side + 1]
          from {learners}, generate_series(0, 1) side;
        with added as (
          insert into lesson (learner_id, instructor_id, location_id, starts_at, ends_at)
          select learner, learner + 1, 1, at, at + '{minutes} minutes'
          from {learners}, (select local at time zone 'America/Denver' as at from ({starts}) start (local)) times
          returning id, starts_at at time zone 'America/Denver' as local)
        insert into stretch (lesson_id, location_id, date, start_time, end_time)
          select id, 1, local::date, local::time, local::time + '{minutes} minutes' from added;
        insert into signature (lesson_id, signer_id)
          select id, unnest(array[learner_id, instructor_id]) from lesson where learner_id >= {first}
        """)
    return range(first, first + 2 * count, 2)


def certify(learner, copy=0):
    return call(ADMIN, "POST", f"/learners/{learner}/certificates", copy=copy)


def valid_ids():
    ids, page = [], {"next": ""}
    while "next" in page:
        page = succeed(ADMIN, "GET", f"/certificates?status=valid&after={page['next']}")
        ids += [certificate["id"] for certificate in page["items"]]
    return sorted(ids)


def thousand_certificates():
    """Each learner drove from 16:30 to 17:30 on 40 dates."""
    starts = "select timestamp '2026-01-01 16:30' + n * interval '9 days' from generate_series(0, 39) n"
    learners = add_learners(1_000_000, 1000, starts, 60)
    with ThreadPoolExecutor(10) as pool:
        replies = list(pool.map(certify, [learners[0]] * 10, [0, 1] * 5))
        assert [body["code"] for status, body in replies if status != 201] == ["already_certified"] * 9, replies
        replies += pool.map(certify, learners[1:], [0, 1] * 500)
    ids = sorted(body["id"] for status, body in replies if status == 201)
    assert len(ids) == 1000, [reply for reply in replies[10:] if reply[0] != 201]

    assert supply_year("16:59")[0] == 204
    status, refusal = supply_year("17:30")
    assert status == 409 and " 1000 " in refusal["error"] and f"id is {ids[0]}." in refusal["error"], refusal
    assert valid_ids() == ids
    assert supply_year("17:30", withdraw_certificates=True)[0] == 204
    assert valid_ids() == []


def long_certificate():
    """One learner drove for five minutes, 28 times a day, all year."""
    starts = """
        select timestamp '2026-01-01 09:00' + n * interval '1 day' + slot * interval '30 minutes'
        from generate_series(0, 364) n, generate_series(0, 27) slot
        """
    [learner] = add_learners(2_000_000, 1, starts, 5)
    status, issued = certify(learner)
    assert status == 201 and len(issued["lessons"]) == 365 * 28, status
    for part in ["day", "night"]:
        assert sum(lesson["credited"][part] for lesson in issued["lessons"]) == issued["hours"][f"{part}_minutes"]

    succeed(ADMIN, "POST", f"/lessons/{issued['lessons'][0]['id']}/void", {"reason": "é" * 1000})
    assert succeed(ADMIN, "GET", f"/certificates/{issued['id']}") == issued
    succeed(ADMIN, "POST", f"/certificates/{issued['id']}/withdraw", {"reason": "é" * 1000})


def races():
    """Each learner has four hours at night, which is one more than they need."""
    starts = "select timestamp '2026-01-01 20:00' + n * interval '1 day' from generate_series(0, 3) n"

    def void(lesson, copy=0):
        return call(ADMIN, "POST", f"/lessons/{lesson['id']}/void", {"reason": "Wrong time"}, copy=copy)

    with ThreadPoolExecutor(2) as pool:
        for number, learner in enumerate(add_learners(3_000_000, 60, starts, 60)):
            lessons = succeed(ADMIN, "GET", f"/lessons?learner_id={learner}")["items"]
            if number % 2:
                assert certify(learner)[0] == 201
                rival = pool.submit(void, lessons[0])
                allowed = [(200, 409), (409, 200)]
            else:
                assert void(lessons[0])[0] == 200
                rival = pool.submit(certify, learner)
                allowed = [(201, 409), (409, 200)]
            voided = pool.submit(void, lessons[1], copy=1)
            assert (rival.result()[0], voided.result()[0]) in allowed, (rival.result(), voided.result())


with servers(copies=2):
    succeed(ADMIN, "PUT", "/requirements", {"total_hours": 3, "night_hours": 1, "daily_cap_minutes": 120})
    succeed(ADMIN, "POST", "/locations", {"name": "Denver", "time_zone": "America/Denver"})
    assert supply_year("17:00")[0] == 204
    thousand_certificates()
    long_certificate()
    races()
