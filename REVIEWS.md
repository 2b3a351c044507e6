# Reviews

## 2027-01-07, at faa55b4
A second review, which looked where the one below didn't. **I found one bug.**

### Bug: an administrator can undo the revocation of their own token
**Input.** Dan is an administrator, with account 4.
1. With his token, Dan sends `POST /accounts/4/token` with `Content-Length: 2` and the body `{`, and holds back the last byte.
2. The owner sends `DELETE /accounts/4/token`, and gets 204. Dan's `GET /me` now gets 401.
3. A second later, Dan sends the `}`.

**The right answer** is that Dan's request is refused, and he has no token. README.md says to revoke the token of an administrator who leaves, and that had already succeeded.

**What the program did.** Dan got 201 with a new token, which signs in as an administrator. The owner's 204 gave no sign of that.
- The request works if it's finished within about three seconds of its start, and after that gets 503. But Dan needn't know when he'll be dismissed. A script that began one each second, and finished it on seeing a 401, got back in after 20 of 20 revocations, sent to either of two copies. Its last token then voided a cosigned lesson and withdrew the learner's certificate, which can't be undone.
- It doesn't take a slow body. A client that kept replacing its own token by ordinary requests, on one connection, outlasted 48 of 50 revocations. A shell loop of `curl` outlasted 1 of 30.
- Replacing Dan's token fails in the same way: the owner's new one got 401, and Dan's worked. His still worked after a restart with a new `ADMIN_TOKEN`.
- Other writes get through after the 204 too. A revoked administrator added an administrator and issued another's token, and a revoked instructor signed a lesson.

### What else I tried
- A school built through the routes alone, by 30 callers at once on two copies: 18,000 cosigned lessons, 300 certificates, and 210 corrections to sun times. No request failed, and the hours and the lists were right.
- Cutting the connection to the database 1,422 times during lessons, signatures, certificates and withdrawals, with retries under the same key. Nothing was lost or doubled. With the database away, `/verify` and a stored token got 503, and not 404 or 401.
- Upgrading a database from the first finished build (327b93d), restoring a dump, and giving the database's role another time zone, date style and isolation level. Everything read as before.
- Every minute of 2025 at 14 places, most of them near the poles, against the sun's computed height. Only the dates with two sunsets or two sunrises differed. That's item 8 below, and it was one date a year at 11 places, with up to 19 minutes of day counted as night.
- One `Idempotency-Key` used by different people and for different requests, repeats of writes, other methods, and 1,300 guesses at tokens and codes. Nobody got another's reply, and the guesses shut nobody out.
- The lists' filters and the report on 5,000 learners and 300,000 lessons, loaded by SQL. The slowest was an administrator's `GET /lessons?status=pending`, at up to 3 seconds.

### For the owner to decide
The nine below are still open. These are smaller, and README.md and NOTES.md don't give them:
- **Signing ignores its body.** `POST /lessons/:id/sign` with `{"agree":false}` gets 200, like any other signature, where the routes that take a body refuse a field that they don't know.
- **An unknown filter is ignored.** `GET /lessons?learner=5`, for `learner_id`, gives an administrator other learners' lessons with no warning.
- **A repeat shows a certificate as it was.** A request to issue one, sent again with its key after the certificate was withdrawn, gets 201 and `valid`. `/verify` says `withdrawn`.
- **An `ADMIN_TOKEN` that ends in a newline,** as one from a file may, lets the server start, but the token then gets 401.

## 2027-01-07, at 7625653
**I found no bug on input that a real school would have.** The limits below are for the owner to decide.

### What I tried
- Odd names, reasons, codes, zones, dates, times, ids and cursors. Each was refused with a 4xx or kept exactly.
- Lessons across midnight and changes of the clocks in 598 zones, against a separate minute-by-minute model of hours and of each lesson's credit on a certificate. Twelve zones differed, on a date in December 2026, where the model's zone data (2025b) is older than the server's (2026f). The rest agreed.
- On two copies: 40 overlapping entries at once, 20 requests with one `Idempotency-Key`, and 420 races among certificates, voids, sun times and names. No overlap, repeat or unbacked certificate got in.
- Strangers on other people's lessons, hours, certificates and names, and every list paged across both copies.
- Killing the server six times while 1,800 lessons were recorded and signed, with retries. None was lost or doubled.
- A certificate with 4,000 lessons and the longest names, and a year of sun times under 3,000 certificates while lessons were being signed (4 seconds). The large schools here and below were loaded by SQL, as the scripts in test/ do.

### For the owner to decide
README.md and NOTES.md don't give this limit:

1. **Very long logbooks stop the night report and corrections to sun times.** With 200 consecutive learners who each have 1,500 cosigned lessons, `GET /reports/night-shortfall` got 500, "this needs more CPU time than a request's limit of 250 ms", even with `limit=1`. With those learners certified, so did a request to move one date's sunset by five minutes, and it wasn't saved. It should have got 204, and the report 200. At 1,000 lessons each the report failed one time in three, and at 700 both worked. Under `stet run` both fail at 500 each. I don't count it as a bug, since a learner is unlikely to have so many lessons.

They name these gaps, or the rules behind them. I saw each, and it could hurt someone:

2. **Correcting a name can cost a learner their certificate.** The office is still told the old name. With the requirements raised from 1 hour to 2, withdrawing the certificate succeeded, and issuing the new one got 409 `not_complete`. A withdrawal can't be undone. This is the open question in NOTES.md.
3. **A wrong sun time or zone is believed.** With a sunset of 13:36 typed for 16:36, a lesson from 14:00 to 15:00 earned 60 night minutes and a `valid` certificate. With 04:36 marked polar, one from 18:00 to 19:00 earned 60 day minutes. At a Denver location that was given the zone UTC, one from 11:00 to 12:00 earned 60 night minutes, and a zone can't be corrected.
4. **An administrator can cosign a lesson alone,** by issuing both people's tokens. Those still worked after the administrator's own was revoked, and the lesson doesn't show it.
5. **An older build tells an office the wrong name.** The build at cea89eb starts on today's database. For a certificate issued to "Anne Smyth", whose account was then renamed, it said `valid` and "Someone Else".
6. **Any instructor can probe or block any learner's time.** One who had never taught the learner found the minute at which a lesson ended, and entered a pending one after it. With 300,000 pending entries, that learner's hours took 1.5 seconds and the report 3.
7. **The report ran out of time sooner than README.md says,** which is behind some 50,000 learners who are done. In a database of 6.7 million lessons, it passed over 10,000 learners with 100 lessons each in 12 seconds, and got 504 behind 25,000. The machine may account for that.
8. **A date with two sunsets is counted wrongly.** With sunsets at 00:05 and 23:55, a sunrise at 01:50 and the later sunset given, a lesson from 00:00 to 01:00 earned 60 night minutes, where 55 were night.
9. **Locations can have names that look the same.** "Café" with a composed accent, with a combining one and with a trailing space are three locations, so an instructor could pick the wrong one.
