# Notes

## Open questions
None.

## Rules that must always hold
1. Nobody is in two lessons at once, even if both are entered at the same moment.
2. A lesson earns nothing until its own instructor and its own learner have both signed it.
3. Nobody's signature ends up on a lesson that differs from the one they signed, and only an administrator can take back a lesson that both have signed.
4. Night credit is given only for minutes between sunset and sunrise where the lesson took place.
5. Each minute counts once, on its local date, and no date earns a learner more than their daily cap, which is their valid certificate's, or else the school's.
6. The administrator's report has every learner who lacks night hours, by their valid certificate's requirements or else the school's, and nobody else.
7. Learners and instructors see only their own lessons, and only a learner and the administrators see that learner's hours.
8. What a request reads into memory doesn't grow with the number of pending and void lessons.
9. A date that isn't ordinary, as README.md defines that, is never saved unless it was marked polar, and an ordinary one is never refused for its times.
10. Only the current `ADMIN_TOKEN` signs in as account 1.
11. Every valid certificate is backed: its own lessons, less those now void, meet its own requirements, under its own cap and the current sun times. That holds even when requests arrive together.
12. No learner has two valid certificates, even when requests arrive together.
13. Nothing on a certificate changes after it's issued, except that it may be withdrawn, once.
14. A caller with no token learns nothing about a learner without a certificate's code, and with it only the learner's name as it was issued, the time of issue, the requirements, the status and the time of withdrawal.
15. Correcting a name never costs anyone a lesson, a signature, a minute of credit or their token.
16. Only an administrator changes a name.
17. No two locations have the same name, even when requests arrive together.
18. Once its revocation or replacement has succeeded, a token changes nothing, even when requests arrive together.
19. A write with a field or a query parameter that its route doesn't take changes nothing.
20. A corrected name doesn't reach a certificate that's already issued, and a new certificate has to meet the school's current requirements, even if it replaces a withdrawn one.

## Other rules
- An account has one role for good, and a location one time zone. Neither can be deleted.
- Any account's name can be corrected, including account 1's and one whose token is revoked. Earlier names aren't listed, and a location's old name is free at once.
- Two people may share a name. Locations' names are compared exactly, so "Denver" and "denver" are different.
- Revoking a token leaves its owner's signatures, so the other person can still cosign a pending lesson.
- A lesson is refused until each of its dates has sun times, so that night is never guessed.
- A lesson is recorded once it's over. It starts and ends on whole minutes, lasts at most 24 hours, and isn't before 1970.
- A pending lesson blocks its two people's time, and a void one doesn't. One lesson may start as another ends, even at another location.
- Any instructor may record any number of lessons for any learner. So by trying times, one can find out to the minute when a learner was in other lessons, and hundreds of thousands of entries slow that learner's hours and the report by seconds.
- An instructor whose entry overlaps another instructor's lesson is told only that the learner was busy. Lesson ids count up across the school, so they show how many lessons others have recorded.
- Signing a lesson twice changes nothing. A void lesson can't be signed or restored.
- The minute that begins at sunset is night, and the one that begins at sunrise is day.
- Give each sunrise and sunset on the date that it falls in, even if the sun sets after midnight or rises before it. A sunset before the sunrise is refused as swapped, marked polar or not, unless the sun rises before noon or sets at 18:00 or later.
- For a date on which the sun doesn't set, give the sunset as 24:00, and if it doesn't rise either, the sunrise as 00:00. For one on which it stays down, give two equal times and mark it polar.
- A request for sun times is read whole before its entries are judged, so a malformed field, such as a time of 25:00, is reported ahead of an earlier unlikely date. An entry that repeats a date gets `repeated_date`, whatever its times.
- Replacing a date's sun times changes the day and night minutes of lessons that are already signed, though not as a certificate shows them.
- When the clocks change, a lesson earns the minutes that really passed.
- The cap is for each learner and date, across all instructors and locations. Minutes over it are lost, and don't carry over.
- A new cap reaches back to earlier dates. So lowering it can lower the hours of a learner who has no valid certificate, and raising it again restores them.
- Night hours are a part of the required hours, as in "50 hours, 10 of them at night".
- Until the requirements are set, lessons can be recorded and signed, but hours and the report get 409. Required hours are whole numbers.
- The night report includes learners who have no lessons, and those whose token was revoked. It lists every instructor who has a pending or a cosigned lesson with the learner, the most recent first.
- On a certificate, a date's night credit goes to the night minutes that were driven first, and likewise its day credit. That goes by the time that really passed, even if the lessons were in different zones. A lesson that earned nothing is still listed.
- A certificate's code never has I, O, 0 or 1, which are easily misread.
- If the school requires no hours, a learner can be certified with no lessons.
- An unknown query parameter is refused ahead of the caller's role and the body, and the error's `field` names the first one.
- A body is read as JSON whatever its `Content-Type`, so a form or any other kind gets 400. One that has only spaces isn't empty.
- A name has at most 200 characters, a reason at most 1,000, and a request's body at most 64 KiB.
