#!/usr/bin/env python3
"""Checks that the report misses nobody in a large school. LEARNERS sets how many it has to pass over."""
import os

from loading import add_learners, add_sun_times, daily
from school import ADMIN, add_location, all_items, servers, set_requirements, succeed, timed


def report_of_several_batches():
    added = [succeed(ADMIN, "POST", "/accounts", {"name": "New", "role": "learner"})["id"] for _ in range(250)]
    assert [line["learner"]["id"] for line in all_items("/reports/night-shortfall")] == added


def report_of_large_school(location, size):
    """The report's worst case: every learner has 100 lessons, and only the last lacks night hours."""
    first = 1_000_000
    *_, last = add_learners(first, [100] * size, location, daily("17:30", 100), last_is_unsigned=True, under_rules=True)
    with timed(f"The report on {size} learners"):
        [line] = succeed(ADMIN, "GET", f"/reports/night-shortfall?after={first - 1}")["items"]
    assert line["learner"]["id"] == last, line
    assert line["instructors"][0]["pending_lessons"] == 100, line


with servers(copies=1):
    set_requirements(50, 10, 400)
    town = add_location()
    add_sun_times(town, 100)
    report_of_several_batches()
    report_of_large_school(town, size=int(os.environ.get("LEARNERS", 500)))
