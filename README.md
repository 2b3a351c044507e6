# Learner Hours Logbook

Learner drivers need proof of supervised practice to get a license. This HTTP service keeps that proof for a driving school, in Postgres. An instructor records a lesson, and once both people have signed it, it counts toward the learner's day and night hours. The school's administrators can see who still lacks night hours. When a learner's hours are complete, they can issue a certificate, which a licensing office checks by its code.

[NOTES.md](NOTES.md) has the finer rules, and [AGENTS.md](AGENTS.md) says how to work on the code.

## Running it
It needs Postgres 14 or later. These commands build it, start it on a development database, and wait until it's ready:

    stet build
    export ADMIN_TOKEN=$(openssl rand -hex 16)
    kit/bin/with-database tmp/main &
    curl -s --retry 30 --retry-delay 1 --retry-connrefused 127.0.0.1:8080/healthz

In the same shell, these take an empty school through one lesson to its credit and a certificate:

    api() { curl -s -X "$2" "127.0.0.1:8080$3" -H "Authorization: Bearer $1" ${4:+--json} ${4:+"$4"}; echo; }
    api $ADMIN_TOKEN PUT /requirements '{"total_hours":1,"night_hours":1,"daily_cap_minutes":120}'
    api $ADMIN_TOKEN POST /locations '{"name":"Denver","time_zone":"America/Denver"}'
    api $ADMIN_TOKEN POST /locations/1/sun-times '{"days":[{"date":"2026-12-01","sunrise":"07:02","sunset":"16:36"}]}'
    api $ADMIN_TOKEN POST /accounts '{"name":"Ivy","role":"instructor"}'
    api $ADMIN_TOKEN POST /accounts '{"name":"Ann","role":"learner"}'
    IVY=$(api $ADMIN_TOKEN POST /accounts/2/token | cut -d'"' -f4)
    ANN=$(api $ADMIN_TOKEN POST /accounts/3/token | cut -d'"' -f4)

    api $IVY POST /lessons '{"learner_id":3,"location_id":1,"starts_at":"2026-12-01T16:00:00-07:00","ends_at":"2026-12-01T17:40:00-07:00"}'
    api $ADMIN_TOKEN GET /reports/night-shortfall
    api $IVY POST /lessons/1/sign
    api $ANN POST /lessons/1/sign
    api $ANN GET /learners/3/hours

    CODE=$(api $ADMIN_TOKEN POST /learners/3/certificates | grep -o '"code":"[^"]*' | cut -d'"' -f4)
    curl -s 127.0.0.1:8080/verify/$CODE

The report lists Ann as lacking 60 night minutes, since recording a lesson doesn't sign it. After both signatures she has 36 day minutes and 64 night minutes, and the last reply says that her certificate is `valid`. `kill $!` stops the server.

For a real school, run `tmp/main` with `DATABASE_URL` set to an address such as `postgres://user:password@localhost/logbook`. The server creates its own tables, and several copies can share a database. It listens on 127.0.0.1:8080 unless `HOST` and `PORT` say otherwise, and `HOSTS` lists the names that it answers to.

`ADMIN_TOKEN` is the token of account 1, the first administrator, and needs at least 16 bytes. **It mustn't have white space at either end,** such as a file's last newline. The server would start, but the token would get 401.

### Upgrading
**Stop every older copy when you upgrade, and don't go back to one.** An older copy may let a revoked token write, tell an office an account's corrected name in place of the certified one, or save a correction without checking certificates. Builds from before certificates won't start again on the upgraded database.

## How it works
### Lessons and credit
Night is from sunset to sunrise at the lesson's location, and dates are that location's too. When a date runs over the daily cap, its night minutes count first, and day minutes fill what's left.

To correct a lesson, void it, record it again, and have both people sign the new one. Either of them can void it until both have signed, and after that only an administrator can. The void lesson stays on record, with who voided it and why.

### Certificates
A certificate keeps the learner's name, hours, requirements and cosigned lessons as they were when it was issued. An office needs no token to check its code, and is told only `learner_name`, `issued_at`, `requirements`, `status` and `withdrawn_at`.

**`valid` promises an office** that the school hasn't withdrawn the certificate, and that it's *backed* right now: its own lessons, less any since voided, meet the requirements shown, under the cap shown and the school's current sun times. It doesn't promise that those are the office's requirements or the school's latest, that every lesson and minute on the certificate still stands, or that whoever has the code is the learner.

- While it's valid, its learner's hours and the night report use its requirements and cap. Later lessons earn hours, but don't join it or back it.
- A void or a request for sun times that would leave it unbacked gets 409 `breaks_certificate`, and nothing is saved. With `"withdraw_certificates":true` beside `reason` or `days`, the request goes through, and withdraws exactly the certificates that it breaks.
- A withdrawal is final, and the certificate stays on record. Its learner is under the school's requirements again, and may be issued a new one.

### Names
An administrator can correct the name of any account or location, any number of times, within the limits of a new name. The correction shows at once, even beside lessons that were signed earlier.

**A certificate keeps the names that it was issued with,** and those are what an office is told. For one with the new names, withdraw it and issue another. That has a new code, and has to meet the school's current requirements, so check those before you withdraw.

### Tokens
Only the current `ADMIN_TOKEN` signs in as account 1. To replace it, change that setting and restart every copy.

Once any other token has been revoked or replaced, a write that has it gets 401 and changes nothing, on every copy and whenever it began. A read that had already begun may finish. A revocation waits for those of the token's writes that are already being saved, so it takes as long as they do. An administrator may replace or revoke their own token.

**Administrators are trusted with the tokens that they issue.** One could sign as someone else, by issuing that person's token, and the lesson wouldn't show it. So when an administrator leaves, revoke their token and replace the tokens that they issued, including those of other administrators. The database doesn't record who issued a token, so if in doubt, replace them all. Change `ADMIN_TOKEN` too if they knew it.

### Sun times
Times are local, and on the 24-hour clock. A date is *ordinary* if its sunrise is before 12:00 and its sunset is 13:00 or later. Any other gets 400 `sun_times_unlikely`, unless its own entry has `"polar":true`. That mark only lets the times in. It changes no credit, isn't listed, and may be on an ordinary date too. Times that look the wrong way round get `sun_times_swapped`, marked or not. The first bad entry decides the error, and nothing of a refused request is saved.

**A wrong time that looks ordinary, or is marked polar, is believed.** Times that are already saved aren't checked again, and count until they're replaced.

A date has one sunrise and one sunset. Near the poles, about one date a year has a second, and the minutes between midnight and the one that's left out are counted wrongly.

## Routes
| Route | Who | What it does |
|-|-|-|
| `GET /me` | Signed in | Shows the caller's account |
| `GET /accounts?role=` | Signed in | Lists accounts. Learners see the instructors, and instructors the learners |
| `POST /accounts` | Administrator | Adds a `learner`, an `instructor` or an `admin` |
| `PATCH /accounts/:id`, `/locations/:id` | Administrator | Corrects its name, given `{"name":"…"}`. Another location's name gets 409 `name_taken` |
| `POST`, `DELETE /accounts/:id/token` | Administrator | Issues a token in place of the last one, or revokes it. Account 1 gets 409 `token_is_setting` |
| `GET /requirements`, `/locations`, `/locations/:id/sun-times?from=&to=` | Signed in | Shows them |
| `PUT /requirements` | Administrator | Sets the required hours and the daily cap |
| `POST /locations` | Administrator | Adds a location |
| `POST /locations/:id/sun-times` | Administrator | Adds or replaces up to about three years' dates, or two and a half if each has `polar` |
| `POST /lessons` | Instructor | Records a lesson. An overlap gets 409 `instructor_busy` or `learner_busy` |
| `GET /lessons?status=&learner_id=&instructor_id=`, `/lessons/:id` | Its two people, or an administrator | Shows lessons, latest first. A status is `pending`, `cosigned` or `void` |
| `POST /lessons/:id/sign` | Its two people | Signs it |
| `POST /lessons/:id/void` | Its two people while it's pending, or an administrator | Voids it, given `{"reason":"…"}` |
| `GET /learners/:id/hours` | That learner, or an administrator | Shows the minutes credited and lacking, and what was driven and credited on each date |
| `GET /reports/night-shortfall` | Administrator | Lists the learners who lack night hours, with their instructors |
| `POST /learners/:id/certificates` | Administrator | Issues a certificate, or gets 409 `already_certified` or `not_complete` |
| `GET /certificates?learner_id=&status=`, `/certificates/:id` | Its learner, or an administrator | Shows certificates, newest first. The list leaves out `hours` and `lessons`. A status is `valid` or `withdrawn` |
| `POST /certificates/:id/withdraw` | Administrator | Withdraws it, given `{"reason":"…"}`, or gets 409 `withdrawn` |
| `GET /verify/:code` | Anyone | Checks a certificate by its code, in capitals or small letters |
| `GET /healthz` | Anyone | Says whether the server is ready, without checking the database |

Signing, issuing a certificate, and issuing or revoking a token take only an empty body or the JSON `{}`. A field that a route doesn't take gets 400. So does a query parameter, even an empty one, with the code `unknown_parameter`, except on `/verify/:code` and `/healthz`. On other routes, a caller without a valid token gets 401, whatever their body or query.

A list comes as `{"items":[…],"next":"…"}`. Pass `next` as `?after=` for the following page, and `?limit=` for a shorter one. An error comes as `{"error":"…"}`, often with a `code` or a `field`.

A write that's sent again within a day with the same `Idempotency-Key` header is only done once, except that each request for a token gets a new one. **The repeat gets the first reply,** so it can show a certificate as `valid` after its withdrawal.

## Limits on size
The figures here depend on the machine. A request may take 30 seconds, and gets 500 if it computes for 250 ms without a pause.

**A logbook should stay under about 50,000 cosigned lessons,** counting one that crosses midnight as two, since each logbook is read whole. Any number of learners may have that many, within a request's 30 seconds. Issuing a certificate worked at 80,000 lessons and failed at 120,000. Hours and the report worked at 120,000 and failed at 200,000, and checking a certificate for a void or new sun times reads the same lessons. One logbook that's too long stops the report when it reaches that learner.

**The report slows down with the lessons that it passes over,** since it works out credit on each read, and reads on until its page is full. With 100 lessons each, passing over 10,000 learners who are done took 11 seconds, and passing over 25,000 ran out of time and got 504.

**New sun times slow down with the certificates that they affect,** which are those of each learner who has a lesson there on one of the dates. A year's dates took about a second for 1,000 certificates of 40 lessons each. It took up to six while other lessons were being recorded and signed without a pause, since a conflict makes it start again. Other writes wait at most two seconds for it, so on a busy server it may fail with some 2,000 such certificates, or with 200 of 1,500 lessons each, which took three to five seconds. Nothing is then saved, and it can be sent again at a quiet time. Send such requests one at a time, since together they make each other start again, and get 503 after 30 seconds.

## What's checked, and how
### What is proved
These hold for any lessons, sun times and requirements that the code reads from the database.

These are about credit:
- A lesson that lacks a signature, or is void, earns nothing.
- Each date earns all of its cosigned minutes up to the cap, and no more, with night minutes first.
- A minute counts as night exactly if it's between sunset and sunrise, and nobody is credited with more day or night than they drove.
- The totals in a learner's hours are the sums of what each date earns, and they're complete exactly when they meet both requirements.
- Hours and the report use the requirements and cap of a learner's valid certificate if one was found, and otherwise the school's.
- Of the learners that the night report reads, it lists all who lack night hours, and nobody else. Each page starts where the last one ended, and the last page comes only when there's nobody left to read.

These are about a new lesson:
- The check on its times passes exactly those that are over, start and end on whole minutes, last from a minute to 24 hours, and aren't before 1970. If it refuses, its reason is true.
- Its *stretches*, its parts on each local date, have every minute from its start to its end once, at the date and time that the given zone's clocks showed. That holds across midnight and any change of the clocks, from 1970 to 9998.

These are about sun times:
- Only one route can write them. Each date that it sends to the database is ordinary or marked polar, and has the times that were given.
- The check on a request's dates passes exactly if none is repeated, and each is ordinary, or is marked polar and doesn't look swapped. So without the mark, no sunset gets in as the 12-hour clock shows it, and no date on which the hour after noon is night.
- A day of any length whose middle is between 09:00 and 16:00 never looks swapped. A sunset before noon with a sunrise after noon always does.

These are about certificates:
- Nobody is issued one while they're short of the requirements on it.
- When a learner's credit is shared among their lessons, the shares add up to their day and night hours.
- The check of one certificate's backing passes exactly if those of its own lessons that are still cosigned meet its requirements under its cap.
- The check that follows a void or new sun times refuses if it finds any certificate unbacked, unless it's told to withdraw those. Then it sends exactly those to be withdrawn. No request for sun times succeeds without that check.

The proofs don't see what a SQL statement does or how a reply is written as JSON, and they trust the built-in list of time zones. A proof about a check doesn't show that a route gives it the right things and heeds its answer. That's only tested, and so is that a route accepts a valid request.

### What the database enforces
The database checks these on every write, and the tests check that it does.
- Nobody is in two lessons at once.
- Account 1 has no stored token.
- No two locations have the same name.
- No learner has two valid certificates, and only an administrator issues or withdraws one. None is removed or changed, except to be withdrawn, once.
- Only a lesson's two people have signatures on it, none is changed or removed, and none is added to a void lesson.
- Only an administrator voids a cosigned lesson, and nobody restores one.
- A lesson's people, place and times never change, and nor does an account's role or a location's zone.
- A lesson is saved with stretches that are at its location and add up to its length. None can be added, changed or removed later, so a signed lesson can't gain a minute.
- A stretch's local time is between 12 hours behind UTC and 14 ahead. The database doesn't check it against the location's own zone, since Postgres's zones can be older than the server's, and it would then refuse real lessons.

### What is only tested
- The proved code is given the right learners, lessons, signatures, sun times, requirements, certificates and zone, and the stretches that it returns are saved.
- The routes send the right dates in a learner's hours, and the right minutes and instructors in the report.
- Every valid certificate stays backed, even when requests arrive together, and a correction withdraws one only when it's told to. That rests on finding all that a correction breaks, and on serializable transactions. The database doesn't check it, so a write from outside the server could break one.
- A certificate is issued under the school's current requirements, and saves and shows what it should. Each of its lessons has its own minutes and no more credit than that, with the earliest minutes credited first. An office is told only its five fields.
- Only an administrator corrects a name, and doing so changes no lesson, signature, credit or token, nor what an office is told.
- Refused sun times get the right error, and none of them is saved.
- Only `ADMIN_TOKEN` and the stored tokens sign in. On every route, a revoked or replaced token changes nothing, even if its request was half sent or raced the revocation.
- An unknown field on any write, or an unknown query parameter on any route that needs a token, is refused and changes nothing.
- People see and do only what they may. Every route gives an outsider the same reply with and without someone else's lesson, except for recording a lesson, as NOTES.md says.
- No route reads more into memory as pending and void lessons pile up, several long reports can run at once, and many long logbooks stop neither the report nor new sun times.

The tests also compare each date's credit with a minute-by-minute model, in zones on both sides of UTC, across changes of the clocks and under a polar sun. They crash the server during a write, and race two real copies.
