#!/usr/bin/env python3
"""Checks that the built server runs several long reports at once, and turns none away."""
from concurrent.futures import ThreadPoolExecutor

from loading import add_learners, add_sun_times, daily
from school import ADMIN, add_location, servers, set_requirements, succeed


def long_reports_at_once(town):
    """Each report passes over 1,000 learners who are done. Of nine, some core has to serve three."""
    *_, beginner = add_learners(1_000_000, [100] * 1000 + [0], town, daily("23:30", 100))
    with ThreadPoolExecutor(9) as pool:
        pages = list(pool.map(lambda _: succeed(ADMIN, "GET", "/reports/night-shortfall"), range(9)))
    for page in pages:
        assert [line["learner"]["id"] for line in page["items"]] == [beginner], page


with servers(copies=1):
    set_requirements(50, 10, 400)
    town = add_location()
    add_sun_times(town, 101)
    long_reports_at_once(town)
