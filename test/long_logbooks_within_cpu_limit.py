#!/usr/bin/env python3
"""Checks that many long logbooks in a row don't take the report or new sun times past a request's CPU limit."""
from concurrent.futures import ThreadPoolExecutor

from loading import add_learners, add_sun_times, daily, drop_constraints
from school import ADMIN, add_location, certify, day, servers, set_requirements, succeed, supply_sun, timed


def long_logbooks_in_a_row(town):
    *done, beginner = add_learners(1000, [1500] * 200 + [0], town, daily("17:30", 1500))
    for query in ["", "?limit=1", ""]:
        with timed(f"The report{query}"):
            page = succeed(ADMIN, "GET", f"/reports/night-shortfall{query}")
        assert [(line["learner"]["id"], line["night_minutes_lacking"]) for line in page["items"]] == [(beginner, 600)], page

    def minutes_and_certificates(learner):
        hours = succeed(ADMIN, "GET", f"/learners/{learner}/hours")
        valid = succeed(ADMIN, "GET", f"/certificates?learner_id={learner}&status=valid")["items"]
        return hours["day_minutes"], hours["night_minutes"], len(valid)

    with ThreadPoolExecutor(3) as pool:
        assert [status for status, _ in pool.map(certify, done)] == [201] * 200
        with timed("Moving a sunset"):
            assert supply_sun(town, [day(0)], "18:05") == (204, None)
        assert list(pool.map(minutes_and_certificates, done)) == [(45_005, 44_995, 1)] * 200


with servers(copies=1):
    drop_constraints()
    set_requirements(50, 10, 120)
    town = add_location()
    add_sun_times(town, 1500)
    long_logbooks_in_a_row(town)
