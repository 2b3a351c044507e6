#!/usr/bin/env python3
"""Reads hours and the report from the built server, where there are very many lessons."""
from concurrent.futures import ThreadPoolExecutor

from loading import add_learners, add_sun_times, daily, load_without_rules
from school import ADMIN, add_location, add_person, day, servers, set_requirements, succeed


def flood_of_false_entries(town):
    """An instructor records the same minute again and again, and voids it each time."""
    (instructor, _), (learner, token) = add_person("instructor"), add_person("learner")
    reads = [(token, f"/learners/{learner}/hours"), (ADMIN, "/reports/night-shortfall")]
    before = [succeed(caller, "GET", path) for caller, path in reads]
    load_without_rules(f"""
        with added as (
          insert into lesson (learner_id, instructor_id, location_id, starts_at, ends_at, voided_at, voided_by, void_reason)
          select {learner}, {instructor}, {town}, '{day(0)} 20:00Z', '{day(0)} 20:01Z', now(), {instructor}, 'Oops'
          from generate_series(1, 250000) returning id)
        insert into stretch (lesson_id, location_id, date, start_time, end_time)
          select id, {town}, '{day(0)}', '20:00', '20:01' from added
        """)
    assert [succeed(caller, "GET", path) for caller, path in reads] == before


def long_reports_at_once(town):
    """Each report passes over 1,000 learners who are done. Of nine, some core has to serve three."""
    first = 1_000_000
    *_, beginner = add_learners(first, [100] * 1000 + [0], town, daily("23:30", 100))
    with ThreadPoolExecutor(9) as pool:
        pages = list(pool.map(lambda _: succeed(ADMIN, "GET", f"/reports/night-shortfall?after={first - 1}"), range(9)))
    for page in pages:
        assert [line["learner"]["id"] for line in page["items"]] == [beginner], page


with servers(copies=1):
    set_requirements(50, 10, 400)
    town = add_location()
    add_sun_times(town, 101)
    flood_of_false_entries(town)
    long_reports_at_once(town)
