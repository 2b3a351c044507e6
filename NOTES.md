# Notes

## Rules that must always hold
Each of these holds even when requests arrive together.

1. Nobody is in two lessons at once.
2. A lesson earns nothing until its own instructor and its own learner have both signed it.
3. Nobody's signature ends up on a lesson that differs from the one they signed, and only an administrator can take back a lesson that both have signed.
4. Night credit is given only for minutes between sunset and sunrise where the lesson took place.
5. Each minute counts once, on its local date, and no date earns a learner more than their daily cap, which is their valid certificate's, or else the school's.
6. The administrator's report has every learner who lacks night hours, by their valid certificate's requirements or else the school's, and nobody else.
7. Learners and instructors see only their own lessons, and only a learner and the administrators see that learner's hours.
8. What a request reads into memory doesn't grow with the number of pending and void lessons.
9. A date that isn't ordinary, as README.md defines that, is never saved unless it was marked polar, and an ordinary one is never refused for its times.
10. Only the current `ADMIN_TOKEN` signs in as account 1, and any other token changes nothing once its revocation or replacement has succeeded.
11. Every valid certificate is backed: its own lessons, less those now void, meet its own requirements, under its own cap and the current sun times.
12. No learner has two valid certificates, and a new one has to meet the school's current requirements, even if it replaces a withdrawn one.
13. Nothing on a certificate changes after it's issued, not even a name that's corrected, except that it may be withdrawn, once.
14. A caller with no token learns nothing about a learner without a certificate's code, and with it only the learner's name as it was issued, the time of issue, the requirements, the status and the time of withdrawal.
15. Only an administrator changes a name, and that never costs anyone a lesson, a signature, a minute of credit or their token.
16. No two locations have the same name.
17. A write with a field or a query parameter that its route doesn't take changes nothing.

## Other rules
### Accounts and locations
- An account or a location can't be deleted.
- Earlier names aren't listed, and a location's old name is free at once.
- Two people may share a name. Locations' names are compared exactly, so "Denver" and "denver" are different.

### Lessons
- A lesson is refused until each of its dates has sun times, so that night is never guessed.
- A pending lesson blocks its two people's time, and a void one doesn't. One lesson may start as another ends, even at another location.
- One person can cosign a pending lesson even if the other's token has been revoked since they signed it. Signing twice changes nothing.
- Any instructor may record any number of lessons for any learner, and hundreds of thousands of entries slow that learner's hours and the report by seconds.
- An instructor whose entry overlaps another instructor's lesson is told only that the learner was busy. But by trying times, they can find out to the minute when that was. Lesson ids count up across the school, so they show how many lessons others have recorded.

### Sun times
- The minute that begins at sunset is night, and the one that begins at sunrise is day.
- Give each sunrise and sunset on the date that it falls in, even if the sun sets after midnight or rises before it. A sunset before the sunrise is refused as swapped, unless the sun rises before noon or sets at 18:00 or later.
- For a date on which the sun doesn't set, give the sunset as 24:00, and if it doesn't rise either, the sunrise as 00:00. For one on which it stays down, give two equal times and mark it polar.
- A request for sun times is read whole before its entries are judged, so a malformed field, such as a time of 25:00, is reported ahead of an earlier unlikely date. An entry that repeats a date gets `repeated_date`, whatever its times.

### Credit
- When the clocks change, a lesson earns the minutes that really passed.
- The cap is for each learner and date, across all instructors and locations. Minutes over it are lost, and don't carry over.
- New sun times and a new cap both reach back to lessons that are already signed. So lowering the cap can lower the hours of a learner who has no valid certificate, and raising it again restores them.
- Required hours are whole numbers, and night hours are a part of them, as in "50 hours, 10 of them at night".
- Until the requirements are set, lessons can be recorded and signed, but hours and the report get 409.
- The night report includes learners who have no lessons, and those whose token was revoked. It lists every instructor who has a pending or a cosigned lesson with the learner, the most recent first.

### Certificates
- On a certificate, a date's night credit goes to the night minutes that were driven first, and likewise its day credit. That goes by the time that really passed, even if the lessons were in different zones. A lesson that earned nothing is still listed.
- A certificate's code never has I, O, 0 or 1, which are easily misread.
- If the school requires no hours, a learner can be certified with no lessons.

### Requests
- An unknown query parameter is refused ahead of the caller's role and the body, and the error's `field` names the first one.
- A body is read as JSON whatever its `Content-Type`, so a form or any other kind gets 400. One that has only spaces isn't empty.
- A name has at most 200 characters, a reason at most 1,000, and a request's body at most 64 KiB.
