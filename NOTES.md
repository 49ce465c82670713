# Notes

## Open questions
- **What is the time limit?** The spec gives no number. Each class has its own, 3 seconds unless its teacher changes it. An answer is judged by the limit of the moment, so a new limit neither gives nor takes away mastery.
- **Can mastery be lost?** The spec says "exactly when", so no. A mastered family that is missed later is both mastered and shaky.
- **Does a quick answer count just after a wrong one,** when the student has been shown the solution? By "exactly when" it does, though it may not be real recall. The fact stays shaky, and comes back the next day.
- **Which facts are drilled?** Both parts run from 0 to 10, which gives 66 families and 242 facts, up to 10+10 and 20−10.

## Rules that must always hold
1. A family's facts come from its three numbers, and each fact belongs to exactly one family.
2. A fact is mastered exactly when it has three correct answers within the time limit, on three different calendar days in the school's time zone.
3. A wrong answer never makes a fact's next review later.
4. Families are reviewed whole, and a fact that was answered wrong or slowly comes back sooner than if it had been quick.
5. A tablet can post answers only for students in its own classroom.
6. An answer counts once, however often a tablet sends it.
7. A teacher never sees or changes another teacher's class.
