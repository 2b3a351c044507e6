# Learner Hours Logbook

An HTTP service on Postgres where learner drivers and instructors cosign lessons, and track day and night hours toward a license. [NOTES.md](NOTES.md) has the open questions and the finer rules.

- **A lesson earns credit once both people have signed it.** Recording a lesson doesn't sign it.
- **Night** is from sunset to sunrise at the lesson's location, and dates are that location's too.
- **When a date runs over the cap,** its night minutes count first, and day minutes fill what's left.
- **To correct a lesson,** void it and record it again, and have both people sign the new one. Either of them can void it until both have signed, and after that only an administrator can. The void lesson stays on record, with who voided it and why.

## Running it
It needs Postgres 14 or later. `stet build` writes the program to tmp/main.

    export ADMIN_TOKEN=$(openssl rand -hex 16)
    DATABASE_URL=postgres://user:password@localhost/logbook tmp/main

It creates its tables, and listens on 127.0.0.1:8080 unless `HOST` and `PORT` say otherwise. `HOSTS` lists the names that it answers to. Several copies can share a database. To try it on a development database, run `kit/bin/with-database tmp/main`.

In another shell with the same `ADMIN_TOKEN`, this takes an empty school to its first credit:

    api() { curl -s -X "$2" "127.0.0.1:8080$3" -H "Authorization: Bearer $1" ${4:+--json} ${4:+"$4"}; echo; }
    api $ADMIN_TOKEN PUT /requirements '{"total_hours":50,"night_hours":10,"daily_cap_minutes":120}'
    api $ADMIN_TOKEN POST /locations '{"name":"Denver","time_zone":"America/Denver"}'
    api $ADMIN_TOKEN POST /locations/1/sun-times '{"days":[{"date":"2026-12-01","sunrise":"07:02","sunset":"16:36"}]}'
    api $ADMIN_TOKEN POST /accounts '{"name":"Ivy","role":"instructor"}'
    api $ADMIN_TOKEN POST /accounts '{"name":"Ann","role":"learner"}'
    IVY=$(api $ADMIN_TOKEN POST /accounts/2/token | cut -d'"' -f4)
    ANN=$(api $ADMIN_TOKEN POST /accounts/3/token | cut -d'"' -f4)
    api $IVY POST /lessons '{"learner_id":3,"location_id":1,"starts_at":"2026-12-01T16:00:00-07:00","ends_at":"2026-12-01T17:30:00-07:00"}'
    api $IVY POST /lessons/1/sign
    api $ANN POST /lessons/1/sign
    api $ANN GET /learners/3/hours    # 36 day minutes and 54 night minutes
    api $ADMIN_TOKEN GET /reports/night-shortfall

## Routes
| Route | Who | What it does |
|-|-|-|
| `GET /me` | Anyone signed in | Shows the caller's account |
| `GET /accounts?role=` | Anyone signed in | Lists accounts. Learners see the instructors, and instructors the learners |
| `POST /accounts` | Administrator | Adds a `learner`, an `instructor` or an `admin` |
| `POST`, `DELETE /accounts/:id/token` | Administrator | Issues a token in place of the last one, or revokes it |
| `GET`, `PUT /requirements` | Anyone signed in reads, an administrator writes | The required hours and the daily cap |
| `GET`, `POST /locations` | The same | The locations |
| `GET /locations/:id/sun-times?from=&to=`, `POST` | The same | Sunrise and sunset by date. A `POST` adds or replaces the dates that it has, up to about three years' worth |
| `POST /lessons` | Instructor | Records a lesson. An overlap gets 409, with the code `instructor_busy` or `learner_busy` |
| `GET /lessons?status=&learner_id=&instructor_id=`, `GET /lessons/:id` | Its two people, or an administrator | Shows lessons, latest first. A status is `pending`, `cosigned` or `void` |
| `POST /lessons/:id/sign` | Its two people | Signs it |
| `POST /lessons/:id/void` | See above | Voids it, given `{"reason":"…"}` |
| `GET /learners/:id/hours` | That learner, or an administrator | The minutes credited and lacking, and what was driven and credited on each date |
| `GET /reports/night-shortfall` | Administrator | The learners who lack night hours, each with their instructors |
| `GET /healthz` | Anyone | Says whether the server is ready |

A list comes as `{"items":[…],"next":"…"}`. Pass `next` as `?after=` for the following page, and `?limit=` for a shorter one. An error comes as `{"error":"…"}`, often with a `code` or a `field`. A write that's sent again with the same `Idempotency-Key` header is only done once, except that each request for a token gets a new one.

## What's checked, and how
**Proved,** for any lessons, sun times and requirements that the credit code is given:
- A lesson that lacks a signature, or is void, earns nothing.
- Each date earns all of its cosigned minutes up to the cap, and no more, with night minutes first.
- A minute counts as night exactly if it's between sunset and sunrise, and nobody is credited with more day or night than they drove.
- A learner's totals are the sums of those dates, and they're complete exactly when they meet both requirements. Those are the totals that their route returns, and they never have more night than was driven in cosigned lessons.
- A lesson's stretches, its parts on each local date, have every minute from its start to its end once, at the date and time that the given zone's clocks showed. That holds across midnight and any change of the clocks, from 1970 to 9998.
- Of the learners that the night report reads, a page has the first who lack night hours, and nobody else. It says where the next page starts, and the report doesn't end until the database has no more learners to give.
- The check on a new lesson's times passes exactly those that are over, start and end on whole minutes, last from a minute to 24 hours, and aren't before 1970. A refusal gives a reason that's true.

**Enforced by the database** on every write, and tested: nobody is in two lessons at once, only a lesson's two people have signatures on it, a lesson's people, place and times never change, only an administrator voids a cosigned one, nobody signs a void one, and an account's role and a location's zone never change.

Credit is read from a lesson's stretches. The database saves a lesson only with stretches that are at its location and add up to its length, and none can be added, changed or removed later. It checks their dates and times only loosely: each has to be between 12 hours behind UTC and 14 ahead. Postgres's own time zones can be older than the server's, so an exact check would refuse real lessons.

**Only tested:** finding the right lessons, signatures and sun times to give the credit code, finding a location's zone, saving the stretches that were worked out, reading the learners for the night report, the minutes and instructors that it shows beside each, and who may see or do what. The tests compare the server with a minute-by-minute model, crash it during a write, and race two real copies.

Credit is worked out on each read, so the report's time grows with the lessons that it has to pass over. A page that passed over 10,000 learners with 100 lessons each took 6 seconds, and a request may take 30.
