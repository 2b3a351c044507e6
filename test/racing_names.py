#!/usr/bin/env python3
"""Races corrections of the longest names on two copies of the built server."""
from concurrent.futures import ThreadPoolExecutor

from school import ADMIN, add_location, add_person, call, cosign, day, lesson, servers, set_requirements, succeed, supply_sun


def longest(label):
    return str(label).ljust(200, "🚗")


def try_to_add(name, copy):
    return call(ADMIN, "POST", "/locations", {"name": name, "time_zone": "UTC"}, copy)


def rename(location, name, copy=0):
    return call(ADMIN, "PATCH", f"/locations/{location}", {"name": name}, copy)


def location_names():
    return {location["id"]: location["name"] for location in succeed(ADMIN, "GET", "/locations")["items"]}


def race_for_one_name(pool, locations):
    """Odd rounds also try to add a location with that name."""
    for number in range(60):
        name, expected = longest(f"round {number}"), location_names()
        added = [pool.submit(try_to_add, name, copy) for copy in range(2) if number % 2]
        renamed = [pool.submit(rename, id, name, id % 2) for id in locations]
        replies = [request.result() for request in added + renamed]
        refusals = [(status, body.get("code")) for status, body in replies if status >= 300]
        assert refusals == [(409, "name_taken")] * (len(replies) - 1), replies

        [winner] = [body["id"] for status, body in replies if status < 300]
        assert location_names() == {**expected, winner: name}


def race_to_swap(pool, first, second):
    names = location_names()
    for _ in range(20):
        replies = list(pool.map(rename, [first, second], [names[second], names[first]], [0, 1]))
        assert [(status, body.get("code")) for status, body in replies] == [(409, "name_taken")] * 2, replies
    assert location_names() == names


def race_with_lessons(pool, location):
    """Each lesson is recorded and signed while its two people and its location are renamed."""
    (instructor_id, instructor), (learner_id, learner) = add_person("instructor"), add_person("learner")

    def drive(date):
        assert supply_sun(location, [date])[0] == 204
        cosign(instructor, learner, lesson(learner_id, location, f"{date}T17:30:00Z", f"{date}T18:30:00Z"))

    for number in range(40):
        driven = pool.submit(drive, day(number))
        for path in [f"/locations/{location}", f"/accounts/{instructor_id}", f"/accounts/{learner_id}"] * 2:
            succeed(ADMIN, "PATCH", path, {"name": longest(number)}, 1)
        driven.result()

    hours = succeed(learner, "GET", f"/learners/{learner_id}/hours")
    assert (hours["learner"]["name"], hours["day_minutes"], hours["night_minutes"]) == (longest(39), 1200, 1200), hours


with servers(copies=2), ThreadPoolExecutor(8) as pool:
    set_requirements(50, 10, 120)
    towns = [add_location(longest(f"town {number}")) for number in range(6)]
    race_for_one_name(pool, towns)
    race_to_swap(pool, *towns[:2])
    race_with_lessons(pool, towns[0])
