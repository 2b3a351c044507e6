# Reviews

## 2027-01-07, at 7625653
**I found no bug on input that a real school would have.** The limits below are for the owner to decide.

### What I tried
- Odd names, reasons, codes, zones, dates, times, ids and cursors. Each was refused with a 4xx or kept exactly.
- Lessons across midnight and changes of the clocks in 598 zones, against a separate minute-by-minute model of hours and of each lesson's credit on a certificate. Twelve zones differed, on a date in December 2026, where the model's zone data (2025b) is older than the server's (2026f). The rest agreed.
- On two copies: 40 overlapping entries at once, 20 requests with one `Idempotency-Key`, and 420 races among certificates, voids, sun times and names. No overlap, repeat or unbacked certificate got in.
- Strangers on other people's lessons, hours, certificates and names, and every list paged across both copies.
- Killing the server six times while 1,800 lessons were recorded and signed, with retries. None was lost or doubled.
- A certificate with 4,000 lessons and the longest names, and a year of sun times under 3,000 certificates while lessons were being signed (4 seconds). The large schools here and below were loaded by SQL, as the scripts in test/ do.

### For the owner to decide
README.md and NOTES.md don't give this limit:

1. **Very long logbooks stop the night report and corrections to sun times.** With 200 consecutive learners who each have 1,500 cosigned lessons, `GET /reports/night-shortfall` got 500, "this needs more CPU time than a request's limit of 250 ms", even with `limit=1`. With those learners certified, so did a request to move one date's sunset by five minutes, and it wasn't saved. It should have got 204, and the report 200. At 1,000 lessons each the report failed one time in three, and at 700 both worked. Under `stet run` both fail at 500 each. I don't count it as a bug, since a learner is unlikely to have so many lessons.

They name these gaps, or the rules behind them. I saw each, and it could hurt someone:

2. **Correcting a name can cost a learner their certificate.** The office is still told the old name. With the requirements raised from 1 hour to 2, withdrawing the certificate succeeded, and issuing the new one got 409 `not_complete`. A withdrawal can't be undone. This is the open question in NOTES.md.
3. **A wrong sun time or zone is believed.** With a sunset of 13:36 typed for 16:36, a lesson from 14:00 to 15:00 earned 60 night minutes and a `valid` certificate. With 04:36 marked polar, one from 18:00 to 19:00 earned 60 day minutes. At a Denver location that was given the zone UTC, one from 11:00 to 12:00 earned 60 night minutes, and a zone can't be corrected.
4. **An administrator can cosign a lesson alone,** by issuing both people's tokens. Those still worked after the administrator's own was revoked, and the lesson doesn't show it.
5. **An older build tells an office the wrong name.** The build at cea89eb starts on today's database. For a certificate issued to "Anne Smyth", whose account was then renamed, it said `valid` and "Someone Else".
6. **Any instructor can probe or block any learner's time.** One who had never taught the learner found the minute at which a lesson ended, and entered a pending one after it. With 300,000 pending entries, that learner's hours took 1.5 seconds and the report 3.
7. **The report ran out of time sooner than README.md says,** which is behind some 50,000 learners who are done. In a database of 6.7 million lessons, it passed over 10,000 learners with 100 lessons each in 12 seconds, and got 504 behind 25,000. The machine may account for that.
8. **A date with two sunsets is counted wrongly.** With sunsets at 00:05 and 23:55, a sunrise at 01:50 and the later sunset given, a lesson from 00:00 to 01:00 earned 60 night minutes, where 55 were night.
9. **Locations can have names that look the same.** "Café" with a composed accent, with a combining one and with a trailing space are three locations, so an instructor could pick the wrong one.
