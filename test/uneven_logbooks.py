#!/usr/bin/env python3
"""Runs the routes that read many learners' lessons on the built server, where logbooks have all lengths."""
import random

from loading import add_learners, add_sun_times, daily, drop_constraints
from school import add_location, all_items, certify, day, servers, set_requirements, supply_sun, timed


def uneven_logbooks(town):
    """However the lessons are spread among learners, none is passed over or counted twice."""
    draw = random.Random(1)

    # The server reads 20,000 lessons or 200 learners at a time.
    lengths = [21_000, 20_000, 19_998] * 5 + [draw.choice([2, 4, 20, 22, 100, 3000]) for _ in range(60)] + [0] * 150
    draw.shuffle(lengths)
    learners = dict(zip(add_learners(10_000, lengths, town, daily("17:30", 21_000)), lengths))

    # Each lesson has 30 minutes of night. Some learners are certified with an hour of it to spare,
    # and some with none.
    certified, spare = {}, {}
    for learner, length in learners.items():
        if length >= 100:
            spare[learner] = draw.choice([0, 1])
            set_requirements(length // 2, length // 2 - spare[learner], 120)
            status, issued = certify(learner)
            assert status == 201, issued
            certified[learner] = issued["id"]
    set_requirements(50, 10, 120)

    lacking = [(learner, 600 - 30 * length) for learner, length in learners.items() if length < 20]
    report = all_items("/reports/night-shortfall")
    assert [(line["learner"]["id"], line["night_minutes_lacking"]) for line in report] == lacking

    with timed("Moving a sunset"):
        assert supply_sun(town, [day(0)], "18:05", withdraw_certificates=True) == (204, None)
    withdrawn = all_items("/certificates?status=withdrawn")
    assert {each["id"] for each in withdrawn} == {id for learner, id in certified.items() if spare[learner] == 0} != set()


with servers(copies=1):
    drop_constraints()
    town = add_location()
    add_sun_times(town, 21_000)
    uneven_logbooks(town)
