#!/usr/bin/env python3
"""Sends the built server the most sun times that a request can hold, and the longest lesson."""
from school import ADMIN, add_location, add_person, call, cosign, day, lesson, servers, set_requirements, succeed


def three_years_of_sun_times(location):
    days = [{"date": day(n), "sunrise": "07:00", "sunset": "18:00"} for n in range(1200)]
    path = f"/locations/{location}/sun-times"
    assert call(ADMIN, "POST", path, {"days": days})[0] == 413
    status, refusal = call(ADMIN, "POST", path, {"days": days[:1095] + [{**days[1095], "sunset": "06:00"}]})
    assert (status, refusal["code"]) == (400, "sun_times_unlikely") and "days[1095]" in refusal["error"], refusal
    assert succeed(ADMIN, "GET", path)["items"] == []
    succeed(ADMIN, "POST", path, {"days": [{**entry, "sunset": "07:00", "polar": True} for entry in days[:920]]})
    succeed(ADMIN, "POST", path, {"days": days[:1096]})
    assert succeed(ADMIN, "GET", path)["items"] == days[:366]


def longest_lesson(location):
    (_, instructor), (learner_id, learner) = add_person("instructor"), add_person("learner")
    id = cosign(instructor, learner, lesson(learner_id, location, f"{day(0)}T12:00:00Z", f"{day(1)}T12:00:00Z"))

    hours = succeed(learner, "GET", f"/learners/{learner_id}/hours")
    credited = [date["credited"] for date in hours["dates"]]
    assert credited == [{"day": 40, "night": 360}, {"day": 0, "night": 400}], hours
    succeed(ADMIN, "POST", f"/lessons/{id}/void", {"reason": "é" * 1000})


with servers(copies=1):
    set_requirements(50, 10, 400)
    town = add_location()
    three_years_of_sun_times(town)
    longest_lesson(town)
