#!/usr/bin/env python3
"""Runs the routes that read many learners' lessons on the built server, where each logbook is very long."""
import time

from school import ADMIN, call, day, load, run_sql, servers, succeed


def timed(*request):
    began = time.monotonic()
    reply = call(ADMIN, *request)
    print(f"{request[0]} {request[1]} took {time.monotonic() - began:.2f} s.")
    return reply


def add_learners(first, lengths):
    """Gives each learner an instructor, and a cosigned lesson from 17:30 to 18:30 on that many dates."""
    people = f"(select {first} + 2 * (n - 1) as learner, length from unnest(array{lengths}) with ordinality each (length, n)) people"
    load(f"""
        insert into account (id, name, role)
          select learner + side, 'Person', (array['learner', 'instructor'])[side + 1]
          from {people}, generate_series(0, 1) side;
        with added as (
          insert into lesson (learner_id, instructor_id, location_id, starts_at, ends_at)
          select learner, learner + 1, 1, at, at + '1 hour'
          from {people}, generate_series(0, length - 1) n,
            lateral (select timestamptz '{day(0)} 17:30Z' + n * interval '24 hours' as at) start
          returning id, (starts_at at time zone 'UTC')::date as date)
        insert into stretch (lesson_id, location_id, date, start_time, end_time)
          select id, 1, date, '17:30', '18:30' from added;
        insert into signature (lesson_id, signer_id)
          select id, unnest(array[learner_id, instructor_id]) from lesson where learner_id >= {first}
        """)
    return list(range(first, first + 2 * len(lengths), 2))


def move_first_sunset(sunset, **marks):
    return timed("POST", "/locations/1/sun-times", {"days": [{"date": day(0), "sunrise": "07:00", "sunset": sunset}], **marks})


def long_logbooks_in_a_row():
    *done, beginner = add_learners(1000, [1500] * 200 + [0])
    for query in ["", "?limit=1", ""]:
        status, page = timed("GET", f"/reports/night-shortfall{query}")
        assert status == 200, page
        assert [(line["learner"]["id"], line["night_minutes_lacking"]) for line in page["items"]] == [(beginner, 600)], page

    for learner in done:
        succeed(ADMIN, "POST", f"/learners/{learner}/certificates")
    assert move_first_sunset("18:05") == (204, None)
    for learner in done:
        hours = succeed(ADMIN, "GET", f"/learners/{learner}/hours")
        assert (hours["day_minutes"], hours["night_minutes"]) == (45_005, 44_995)
        assert len(succeed(ADMIN, "GET", f"/certificates?learner_id={learner}&status=valid")["items"]) == 1


with servers(copies=1):
    # The loaded lessons don't overlap, and checking that would take over a minute.
    run_sql("alter table lesson drop constraint learner_in_one_lesson, drop constraint instructor_in_one_lesson")
    succeed(ADMIN, "PUT", "/requirements", {"total_hours": 50, "night_hours": 10, "daily_cap_minutes": 120})
    succeed(ADMIN, "POST", "/locations", {"name": "Town", "time_zone": "UTC"})
    for start in range(0, 1500, 750):
        days = [{"date": day(n), "sunrise": "07:00", "sunset": "18:00"} for n in range(start, start + 750)]
        succeed(ADMIN, "POST", "/locations/1/sun-times", {"days": days})
    long_logbooks_in_a_row()
