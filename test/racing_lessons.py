#!/usr/bin/env python3
"""Races overlapping lessons on two copies of the built server."""
from concurrent.futures import ThreadPoolExecutor

from loading import add_sun_times
from school import add_location, add_person, call, day, lesson, servers


def race(location):
    instructors = [add_person("instructor") for _ in range(8)]
    learners = [add_person("learner") for _ in range(8)]

    def enter(number, entry):
        # Even rounds share the learner, and odd ones the instructor.
        instructor, learner = (0, entry) if number % 2 else (entry, 0)
        body = lesson(learners[learner][0], location, f"{day(number)}T09:0{entry}:00Z", f"{day(number)}T10:00:00Z")
        status, reply = call(instructors[instructor][1], "POST", "/lessons", body, copy=entry % 2)
        return status, reply.get("code")

    def enter_alone(number, pair):
        body = lesson(learners[pair][0], location, f"{day(number)}T12:00:00Z", f"{day(number)}T13:00:00Z")
        return call(instructors[pair][1], "POST", "/lessons", body, copy=pair % 2)[0]

    with ThreadPoolExecutor(8) as pool:
        for number in range(40):
            outcomes = sorted(pool.map(enter, [number] * 8, range(8)))
            busy = "instructor_busy" if number % 2 else "learner_busy"
            assert outcomes == [(201, None)] + [(409, busy)] * 7, outcomes

            # Entries that have nobody in common all get in.
            statuses = list(pool.map(enter_alone, [number] * 8, range(8)))
            assert statuses == [201] * 8, statuses


with servers(copies=2):
    town = add_location()
    add_sun_times(town, 40)
    race(town)
