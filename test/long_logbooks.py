#!/usr/bin/env python3
"""Reads hours and the report from the built server, where there are very many lessons."""
from concurrent.futures import ThreadPoolExecutor

from school import ADMIN, add_person, day, load, servers, succeed


def add_town():
    town = succeed(ADMIN, "POST", "/locations", {"name": "Town", "time_zone": "UTC"})["id"]
    days = [{"date": day(n), "sunrise": "07:00", "sunset": "18:00"} for n in range(101)]
    succeed(ADMIN, "POST", f"/locations/{town}/sun-times", {"days": days})
    return town


def flood_of_false_entries(town):
    """An instructor records the same minute again and again, and voids it each time."""
    (instructor, _), (learner, token) = add_person("instructor"), add_person("learner")
    reads = [(token, f"/learners/{learner}/hours"), (ADMIN, "/reports/night-shortfall")]
    before = [succeed(caller, "GET", path) for caller, path in reads]
    load(f"""
        with added as (
          insert into lesson (learner_id, instructor_id, location_id, starts_at, ends_at, voided_at, voided_by, void_reason)
          select {learner}, {instructor}, {town}, '{day(0)} 20:00Z', '{day(0)} 20:01Z', now(), {instructor}, 'Oops'
          from generate_series(1, 250000) returning id)
        insert into stretch (lesson_id, location_id, date, start_time, end_time)
          select id, {town}, '{day(0)}', '20:00', '20:01' from added
        """)
    assert [succeed(caller, "GET", path) for caller, path in reads] == before


def long_reports_at_once(town):
    """Each report passes over 1,000 learners who are done. Of nine, some core has to serve three."""
    first = 1_000_000
    load(f"""
        insert into account (id, name, role)
          select {first} + 2 * n + side, 'Person', (array['learner', 'instructor'])[side + 1]
          from generate_series(1, 1001) n, generate_series(0, 1) side;
        with added as (
          insert into lesson (learner_id, instructor_id, location_id, starts_at, ends_at)
          select {first} + 2 * n, {first} + 2 * n + 1, {town}, at, at + '1 hour'
          from generate_series(1, 1000) n, generate_series(timestamptz '{day(0)} 23:30Z', '{day(99)} 23:30Z', '24 hours') at
          returning id, (starts_at at time zone 'UTC')::date as date)
        insert into stretch (lesson_id, location_id, date, start_time, end_time)
          select id, {town}, date + later, start_time, end_time
          from added, (values (0, time '23:30', time '24:00'), (1, '00:00', '00:30')) part (later, start_time, end_time);
        insert into signature (lesson_id, signer_id)
          select id, unnest(array[learner_id, instructor_id]) from lesson where learner_id > {first}
        """)

    with ThreadPoolExecutor(9) as pool:
        pages = list(pool.map(lambda _: succeed(ADMIN, "GET", f"/reports/night-shortfall?after={first}"), range(9)))
    for page in pages:
        assert [line["learner"]["id"] for line in page["items"]] == [first + 2002], page


with servers(copies=1):
    succeed(ADMIN, "PUT", "/requirements", {"total_hours": 50, "night_hours": 10, "daily_cap_minutes": 400})
    town = add_town()
    flood_of_false_entries(town)
    long_reports_at_once(town)
