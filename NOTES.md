# Notes

## Open questions
None.

## Rules that must always hold
1. A family's facts come from its three numbers, and each fact belongs to exactly one family.
2. A fact is mastered exactly when it has three correct answers within the time limit, on three different calendar days in the school's time zone.
3. A wrong answer never makes a fact's next review later.
4. Families are reviewed whole, and a fact that was answered wrong or slowly comes back sooner than one that was recalled.
5. A tablet can post answers only for students in its own classroom.
6. An answer counts once, however often a tablet sends it.
7. A teacher never sees or changes another teacher's class.
8. A tablet's key works only while whoever added it is that class's teacher or the admin, and an ended key never works again.
9. A hand-over ends only that class's keys that the outgoing teacher added. A reset ends only the keys that the teacher added, and only with `end_tablets`. Neither ends a key that the admin added, or changes a student's progress.

## Other rules
- Each class has its own time limit, 3 seconds unless its teacher changes it. An answer is judged by the limit of the moment, so a new limit neither gives nor takes away mastery.
- Mastery is never lost, so a mastered family that is missed later is both mastered and shaky. A quick answer counts toward mastery even after a wrong one that day.
- Tablets don't work offline. Their `took_ms` is trusted, and an answer counts for the day on which it arrives.
- Both parts run from 0 to 10, which gives 66 families and 242 facts, up to 10+10 and 20−10.
- It's the tablet's job to ask all of a family's facts, and to choose when to stop for the day. A family drops out of the drill once the facts that were due are answered, and new families have no daily limit.
- Days that were recorded under a wrong clock or time zone aren't repaired.
- An answer that takes exactly the time limit is quick. A pass is wrong.
- A wrong answer starts a fact's gaps again from 2 days, and a slow one halves the gap. A quick answer ahead of time restarts the gap without widening it.
- A fact that's missed and then answered quickly on the same day comes back the next day.
- A family that has been started stays due until each of its facts has been answered.
- A drill has the shaky families first, then the most overdue, and then new ones, smallest whole first. It offers up to five new ones, less one for each shaky family.
- A tablet may post an answer to any fact, whether or not it was due.
- An answer's `id` is unique for its student, for good. Using one again for a different answer gets 409.
- In the CSV a family is mastered, shaky, learning or not started, whichever comes first in that order.
- If SCHOOL_TIME_ZONE or the clock is set back, a quick answer that's dated before a miss leaves the family shaky.
- Classes and students are numbered in order across the school, so an id shows how many were added before it.
- Another class's students get 404, as does another teacher's class. A tablet on a teacher's route gets 401, and so does a teacher on a tablet's.
- To end a key is to revoke it. It gets 401 on every route, even for a retry, and leaves the class's list of tablets. Answers that it had posted stay. Deleting a class ends all of its keys.
- Once the admin has the reply, no answer is saved through a key that the call ended. One that was on its way gets 401, or if it had been arriving for over 3 seconds, 503 and then 401 for its retry. A tablet that the teacher was adding is refused, or ended with the rest.
- Handing a class to the teacher who already has it ends no keys, and nor does a hand-over that fails.
- A reset with no body, `{}` or an `end_tablets` of false is an ordinary one. Any other value than true or false, including null, gets 400 and resets nothing. So does an unknown field, or a body that isn't a JSON object.
- In data from before hand-overs ended keys, the first start ends each key whose adder is neither the class's teacher nor the admin. An older build then won't start on that database.
- Deleting a class or a student deletes their answers for good. A student can't move between classes, but a class can be renamed and handed over.
- A teacher who still has a class can't be removed. An invitation's code lasts a week.
- No two teachers have the same name, ignoring case. Adding a second gets 409, even if the first hasn't joined or has been reset. So a code that's lost or has expired is replaced by a reset.
- A teacher can add classes until they have 200, a class has at most 200 students and 200 tablets, and a student at most 10,000 answers a day. More gets 409.
