#!/usr/bin/env python3
"""Checks that very many void lessons neither stop nor change a learner's hours and the report."""
from loading import add_sun_times, load_without_rules
from school import ADMIN, add_location, add_person, day, servers, set_requirements, succeed


def flood_of_false_entries(town):
    """An instructor records the same minute again and again, and voids it each time."""
    (instructor, _), (learner, token) = add_person("instructor"), add_person("learner")
    reads = [(token, f"/learners/{learner}/hours"), (ADMIN, "/reports/night-shortfall")]
    before = [succeed(caller, "GET", path) for caller, path in reads]
    load_without_rules(f"""
        with added as (
          insert into lesson (learner_id, instructor_id, location_id, starts_at, ends_at, voided_at, voided_by, void_reason)
          select {learner}, {instructor}, {town}, '{day(0)} 20:00Z', '{day(0)} 20:01Z', now(), {instructor}, 'Oops'
          from generate_series(1, 250000) returning id)
        insert into stretch (lesson_id, location_id, date, start_time, end_time)
          select id, {town}, '{day(0)}', '20:00', '20:01' from added
        """)
    assert [succeed(caller, "GET", path) for caller, path in reads] == before


with servers(copies=1):
    set_requirements(50, 10, 400)
    town = add_location()
    add_sun_times(town, 1)
    flood_of_false_entries(town)
