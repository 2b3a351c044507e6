#!/usr/bin/env python3
"""Runs the routes that read many learners' lessons on the built server, where each logbook is very long."""
from concurrent.futures import ThreadPoolExecutor

from school import ADMIN, servers, succeed
from town import add_learners, certify, move_sunset, open_town, timed


def long_logbooks_in_a_row():
    *done, beginner = add_learners(1000, [1500] * 200 + [0])
    for query in ["", "?limit=1", ""]:
        status, page = timed("GET", f"/reports/night-shortfall{query}")
        assert status == 200, page
        assert [(line["learner"]["id"], line["night_minutes_lacking"]) for line in page["items"]] == [(beginner, 600)], page

    def minutes_and_certificates(learner):
        hours = succeed(ADMIN, "GET", f"/learners/{learner}/hours")
        valid = succeed(ADMIN, "GET", f"/certificates?learner_id={learner}&status=valid")["items"]
        return hours["day_minutes"], hours["night_minutes"], len(valid)

    with ThreadPoolExecutor(3) as pool:
        list(pool.map(certify, done))
        assert move_sunset(0, "18:05") == (204, None)
        assert list(pool.map(minutes_and_certificates, done)) == [(45_005, 44_995, 1)] * 200


with servers(copies=1):
    open_town(dates=1500)
    long_logbooks_in_a_row()
