"""Helpers for the scripts that load very long logbooks. The sun is up from 07:00 to 18:00, in UTC."""
import time

from school import ADMIN, call, day, load, run_sql, succeed


def open_town(dates):
    # Checking the loaded lessons for overlaps and missing rows would take minutes.
    run_sql(r"""
        select format('alter table %s drop constraint %I', conrelid::regclass, conname) from pg_constraint
        where contype in ('x', 'f') and conrelid::regclass::text in ('lesson', 'stretch', 'signature') \gexec
        """)
    set_requirements(50, 10)
    succeed(ADMIN, "POST", "/locations", {"name": "Town", "time_zone": "UTC"})
    run_sql(f"insert into sun_time select 1, date '{day(0)}' + n, '07:00', '18:00' from generate_series(0, {dates} - 1) n")


def timed(*request):
    began = time.monotonic()
    reply = call(ADMIN, *request)
    print(f"{request[0]} {request[1]} took {time.monotonic() - began:.2f} s.")
    return reply


def add_learners(first, lengths):
    """Gives each learner an instructor, and a cosigned lesson from 17:30 to 18:30 on that many dates."""
    people = f"(select {first} + 2 * (n - 1) as learner, length from unnest(array{lengths}) with ordinality each (length, n)) people"
    load(f"""
        insert into account (id, name, role)
          select learner + side, 'Person', (array['learner', 'instructor'])[side + 1]
          from {people}, generate_series(0, 1) side;
        with added as (
          insert into lesson (learner_id, instructor_id, location_id, starts_at, ends_at)
          select learner, learner + 1, 1, at, at + '1 hour'
          from {people}, generate_series(0, length - 1) n,
            lateral (select timestamptz '{day(0)} 17:30Z' + n * interval '24 hours' as at) start
          returning id, (starts_at at time zone 'UTC')::date as date)
        insert into stretch (lesson_id, location_id, date, start_time, end_time)
          select id, 1, date, '17:30', '18:30' from added;
        insert into signature (lesson_id, signer_id)
          select id, unnest(array[learner_id, instructor_id]) from lesson where learner_id >= {first}
        """)
    return list(range(first, first + 2 * len(lengths), 2))


def set_requirements(total_hours, night_hours):
    succeed(ADMIN, "PUT", "/requirements", {"total_hours": total_hours, "night_hours": night_hours, "daily_cap_minutes": 120})


def certify(learner):
    return succeed(ADMIN, "POST", f"/learners/{learner}/certificates")["id"]


def move_sunset(number, sunset, **marks):
    return timed("POST", "/locations/1/sun-times", {"days": [{"date": day(number), "sunrise": "07:00", "sunset": sunset}], **marks})
