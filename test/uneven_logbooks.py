#!/usr/bin/env python3
"""Runs the routes that read many learners' lessons on the built server, where logbooks have all lengths."""
import random

from school import ADMIN, servers, succeed
from town import add_learners, certify, move_sunset, open_town, set_requirements


def whole_report(after):
    lines, page = [], {"next": after}
    while "next" in page:
        page = succeed(ADMIN, "GET", f"/reports/night-shortfall?after={page['next']}")
        lines += [(line["learner"]["id"], line["night_minutes_lacking"]) for line in page["items"]]
    return lines


def uneven_logbooks():
    """However the lessons are spread among learners, none is passed over or counted twice."""
    draw = random.Random(1)

    # The server reads 20,000 lessons or 200 learners at a time.
    lengths = [21_000, 20_000, 19_998] * 5 + [draw.choice([2, 4, 20, 22, 100, 3000]) for _ in range(60)] + [0] * 150
    draw.shuffle(lengths)
    learners = dict(zip(add_learners(10_000, lengths), lengths))

    # Each lesson has 30 minutes of night. Some learners are certified with an hour of it to spare,
    # and some with none.
    certified, spare = {}, {}
    for learner, length in learners.items():
        if length >= 100:
            spare[learner] = draw.choice([0, 1])
            set_requirements(length // 2, length // 2 - spare[learner])
            certified[learner] = certify(learner)
    set_requirements(50, 10)

    lacking = [(learner, 600 - 30 * length) for learner, length in learners.items() if length < 20]
    assert whole_report(after=0) == lacking

    assert move_sunset(0, "18:05", withdraw_certificates=True) == (204, None)
    withdrawn = succeed(ADMIN, "GET", "/certificates?status=withdrawn")["items"]
    assert {each["id"] for each in withdrawn} == {id for learner, id in certified.items() if spare[learner] == 0} != set()


with servers(copies=1):
    open_town(dates=21_000)
    uneven_logbooks()
