#!/usr/bin/env python3
"""Runs two copies of the built server on one database. Races them, and sends the largest requests."""
import os
from concurrent.futures import ThreadPoolExecutor

from loading import add_learners, daily
from school import ADMIN, add_location, add_person, all_items, call, day, servers, set_requirements, succeed, timed


def lesson(learner, location, starts_at, ends_at):
    return {"learner_id": learner, "location_id": location, "starts_at": starts_at, "ends_at": ends_at}


def add_location_with_three_years():
    location = add_location()
    days = [{"date": day(n), "sunrise": "07:00", "sunset": "18:00"} for n in range(1200)]
    path = f"/locations/{location}/sun-times"
    assert call(ADMIN, "POST", path, {"days": days})[0] == 413
    status, refusal = call(ADMIN, "POST", path, {"days": days[:1095] + [{**days[1095], "sunset": "06:00"}]})
    assert (status, refusal["code"]) == (400, "sun_times_unlikely") and "days[1095]" in refusal["error"], refusal
    assert succeed(ADMIN, "GET", path)["items"] == []
    succeed(ADMIN, "POST", path, {"days": [{**entry, "sunset": "07:00", "polar": True} for entry in days[:920]]})
    succeed(ADMIN, "POST", path, {"days": days[:1096]})
    assert succeed(ADMIN, "GET", path)["items"] == days[:366]
    return location


def race(location):
    instructors = [add_person("instructor") for _ in range(8)]
    learners = [add_person("learner") for _ in range(8)]

    def enter(number, entry):
        # Even rounds share the learner, and odd ones the instructor.
        instructor, learner = (0, entry) if number % 2 else (entry, 0)
        body = lesson(learners[learner][0], location, f"{day(number)}T09:0{entry}:00Z", f"{day(number)}T10:00:00Z")
        status, reply = call(instructors[instructor][1], "POST", "/lessons", body, copy=entry % 2)
        return status, reply.get("code")

    def enter_alone(number, pair):
        body = lesson(learners[pair][0], location, f"{day(number)}T12:00:00Z", f"{day(number)}T13:00:00Z")
        return call(instructors[pair][1], "POST", "/lessons", body, copy=pair % 2)[0]

    with ThreadPoolExecutor(8) as pool:
        for number in range(40):
            outcomes = sorted(pool.map(enter, [number] * 8, range(8)))
            busy = "instructor_busy" if number % 2 else "learner_busy"
            assert outcomes == [(201, None)] + [(409, busy)] * 7, outcomes

            # Entries that have nobody in common all get in.
            statuses = list(pool.map(enter_alone, [number] * 8, range(8)))
            assert statuses == [201] * 8, statuses


def longest_lesson(location):
    (_, instructor), (learner_id, learner) = add_person("instructor"), add_person("learner")
    body = lesson(learner_id, location, f"{day(0)}T12:00:00Z", f"{day(1)}T12:00:00Z")
    id = succeed(instructor, "POST", "/lessons", body)["id"]
    for token in [instructor, learner]:
        succeed(token, "POST", f"/lessons/{id}/sign")

    hours = succeed(learner, "GET", f"/learners/{learner_id}/hours")
    credited = [date["credited"] for date in hours["dates"]]
    assert credited == [{"day": 40, "night": 360}, {"day": 0, "night": 400}], hours
    succeed(ADMIN, "POST", f"/lessons/{id}/void", {"reason": "é" * 1000})
    return learner_id


def report_of_several_batches(last_learner):
    added = [succeed(ADMIN, "POST", "/accounts", {"name": "New", "role": "learner"})["id"] for _ in range(250)]
    assert [line["learner"]["id"] for line in all_items("/reports/night-shortfall", after=last_learner)] == added


def report_of_large_school(location, size):
    """The report's worst case: every learner has 100 lessons, and only the last lacks night hours."""
    first = 1_000_000
    *_, last = add_learners(first, [100] * size, location, daily("17:30", 100), last_is_unsigned=True, under_rules=True)
    with timed(f"The report on {size} learners"):
        [line] = succeed(ADMIN, "GET", f"/reports/night-shortfall?after={first - 1}")["items"]
    assert line["learner"]["id"] == last, line
    assert line["instructors"][0]["pending_lessons"] == 100, line


with servers(copies=2):
    set_requirements(50, 10, 400)
    town = add_location_with_three_years()
    race(town)
    report_of_several_batches(longest_lesson(town))
    report_of_large_school(town, size=int(os.environ.get("LEARNERS", 500)))
