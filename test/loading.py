"""Fills the database by SQL, with more rows than the routes could save in time.

A helper that goes through the routes belongs in school.py.
"""
import os
import subprocess

from school import day

LESSON_TABLES = ["lesson", "stretch", "signature"]
ANALYZE = f"analyze account, sun_time, {', '.join(LESSON_TABLES)}"


def run_sql(statements):
    command = ["psql", "-q", "-v", "ON_ERROR_STOP=1", os.environ["DATABASE_URL"]]
    subprocess.run(command, check=True, text=True, input=statements)


def load_without_rules(statements):
    """Skips the database's rules, which would take minutes. Its constraints still apply."""
    off, on = ("".join(f"alter table {table} {verb} trigger user;" for table in LESSON_TABLES) for verb in ["disable", "enable"])
    run_sql(f"begin; {off} {statements}; {on} commit; {ANALYZE}")


def drop_constraints():
    """Checking the longest logbooks for overlaps and missing rows would take minutes too."""
    run_sql(rf"""
        select format('alter table %s drop constraint %I', conrelid::regclass, conname) from pg_constraint
        where contype in ('x', 'f') and conrelid::regclass::text = any(array{LESSON_TABLES}) \gexec
        """)


def add_sun_times(location, dates):
    """The sun is up from 07:00 to 18:00 on that many dates, from day 0."""
    run_sql(f"insert into sun_time select {location}, date '{day(0)}' + n, '07:00', '18:00' from generate_series(0, {dates} - 1) n")


def daily(time, dates):
    """Returns that local time on that many dates, from day 0."""
    return [f"{day(number)} {time}" for number in range(dates)]


def add_learners(first_id, lengths, location, starts, minutes=60, name="Person", last_is_unsigned=False, under_rules=False):
    """Adds a learner for each of `lengths`, with an instructor and that many cosigned lessons. Returns their ids.

    Each learner's lessons begin at the first so many of `starts`, which are local times.
    """
    assert max(lengths) <= len(starts)
    learners = range(first_id, first_id + 2 * len(lengths), 2)
    people = f"(select {first_id} + 2 * (n - 1) as learner, length from unnest(array{lengths}) with ordinality each (length, n)) people"
    zone, duration = f"(select time_zone from location where id = {location})", f"interval '{minutes} minutes'"

    def lessons(begin, end):
        return f"""
            with added as (
              insert into lesson (learner_id, instructor_id, location_id, starts_at, ends_at)
              select learner, learner + 1, {location}, at, at + {duration}
              from {people}, generate_series({begin}, least({end}, length) - 1) n,
                lateral (select ('{{{",".join(starts[begin:end])}}}'::timestamp[])[n - {begin} + 1] at time zone {zone} as at) start
              returning id, starts_at at time zone {zone} as starts, ends_at at time zone {zone} as ends)
            insert into stretch (lesson_id, location_id, date, start_time, end_time)
              select id, {location}, date, greatest(starts, date)::time, case when ends < date + 1 then ends::time else '24:00' end
              from added, lateral (values (starts::date), (starts::date + 1)) dates (date) where date < ends;
            """

    accounts = f"""
        insert into account (id, name, role)
          select learner + side, '{name}', (array['learner', 'instructor'])[side + 1]
          from {people}, generate_series(0, 1) side;
        """
    signatures = f"""
        insert into signature (lesson_id, signer_id)
          select id, unnest(array[learner_id, instructor_id]) from lesson
          where learner_id between {first_id} and {learners[-2 if last_is_unsigned else -1]};
        """
    if under_rules:
        # A lesson has to be committed with its stretches. Checking them all at once would take too
        # much temporary space, so each start has a transaction of its own.
        run_sql(accounts + "".join(lessons(n, n + 1) for n in range(len(starts))) + signatures + ANALYZE)
    else:
        load_without_rules(accounts + lessons(0, len(starts)) + signatures)
    return list(learners)
