# Notes

## Open questions
- **Should a new daily cap reach back to earlier dates?** Here it does, so that no date ever shows more than the cap. Lowering the cap can therefore lower a learner's hours, and raising it again restores them.
- **Are night hours a part of the required hours, or on top of them?** Here they're a part, as in "50 hours, 10 of them at night".
- **What if a lesson is on a date that has no sunrise and sunset yet?** Here it's refused until the administrator supplies them, so that night is never guessed.

## Rules that must always hold
1. Nobody is in two lessons at once, even if both are entered at the same moment.
2. A lesson earns nothing until its own instructor and its own learner have both signed it.
3. Nobody's signature ends up on a lesson that differs from the one they signed, and only an administrator can take back a lesson that both have signed.
4. Night credit is given only for minutes between sunset and sunrise where the lesson took place.
5. Each minute counts once, on its local date, and no date earns a learner more than the daily cap.
6. The administrator's report has every learner who lacks night hours, and nobody else.
7. Learners and instructors see only their own lessons, and only a learner and the administrators see that learner's hours.
