# Notes

## Open questions
None.

## Rules that must always hold
1. A family's facts come from its three numbers, and each fact belongs to exactly one family.
2. A fact is mastered exactly when it has three correct answers within the time limit, on three different calendar days in the school's time zone.
3. A wrong answer never makes a fact's next review later.
4. Families are reviewed whole, and a fact that was answered wrong or slowly comes back sooner than one that was recalled.
5. A tablet can post answers only for students in its own classroom.
6. An answer counts once, however often a tablet sends it.
7. A teacher never sees or changes another teacher's class.
8. A tablet's key works only while whoever added it is that class's teacher or the admin, and an ended key never works again.
9. A hand-over ends only that class's keys that the outgoing teacher added. A reset ends only the keys that the teacher added, and only with `end_tablets`. Neither ends a key that the admin added, or changes a student's progress.
10. A drill never offers a family that's outside the student's plan, or one that would take them past their number of families for the day. So rules 3 and 4 are about when a family is due, and one that's due may have to wait.
11. Setting or clearing a plan never changes what a student has mastered, what's shaky, or when a family is due.
12. A move to another class never changes what a student has mastered, what's shaky, or when a family is due.
13. A student is always in exactly one class, and no class has more than 200.
14. A deleted class or student never comes back, and deleting them loses nobody else's answers, including those of a student who has moved out.
15. Once `reset-admin` has succeeded, that admin's earlier password and sessions are refused.
16. A shaky family never gives up its place in a drill to a new one.
17. Once a change of password with `end_tablets` has succeeded, no key that the caller added before it works, and everyone else's still do.

## Other rules
- Each class has its own time limit, 3 seconds unless its teacher changes it. A student's own limit takes its place, even if it's shorter. An answer is judged once, by the limit of the moment, so a new limit neither gives nor takes away mastery.
- Mastery is never lost, so a mastered family that is missed later is both mastered and shaky. A quick answer counts toward mastery even after a wrong one that day.
- Tablets don't work offline. Their `took_ms` is trusted, and an answer counts for the day on which it arrives.
- Both parts run from 0 to 10, which gives 66 families and 242 facts, up to 10+10 and 20−10.
- It's the tablet's job to ask all of a family's facts, and without a daily number, to choose when to stop for the day. A family drops out of the drill once the facts that were due are answered.
- Days that were recorded under a wrong clock or time zone aren't repaired.
- An answer that takes exactly the time limit is quick. A pass is wrong.
- A wrong answer starts a fact's gaps again from 2 days, and a slow one halves the gap. A quick answer ahead of time restarts the gap without widening it.
- A fact that's missed and then answered quickly on the same day comes back the next day.
- A family that has been started stays due until each of its facts has been answered.
- A drill has the shaky families first, then the most overdue, and then new ones. Ties and new families follow the plan's order. It offers up to five new ones, less one for each of the plan's shaky families.
- The usual order of families is by their whole, and then by their smaller part. Each topic gives its families in that order, and a family that comes up twice keeps its first place.
- A topic has one spelling, so "Make 10", "make 010" and "3 + 5" get 400.
- A class's plan can't have a `time_limit_ms`, even a null one, and its reply has one only under `in_force`.
- A student's null field means the class's, so a student can't be let off the class's daily number. A number of 66 has that effect, as "within 20" does for topics.
- A started family outside the plan keeps its progress and dates, and is offered as usual once it's planned again.
- Each family that a student has answered today uses one of the day's places, even if it's unplanned or was answered before the plan was set. A retry of an earlier day's answer uses none.
- With a daily number, the drill keeps its families that were answered today. Of its others it keeps the first, as many as there are places left. A review that doesn't fit stays due.
- If every family of their plan that a student has started is mastered, the first new family gets one of the places that are left. If it wouldn't fit otherwise, it takes the last from that place's review, unless that's shaky. It has to be one that the drill would offer with no daily number, and it still comes after the reviews.
- For that, a mastered family that's shaky counts as mastered, and families outside the plan don't count. Once the new family is started, no other takes a review's place until that one is mastered too.
- A tablet may post an answer to any fact, whether or not it was due, planned or within the day's number, and it counts as usual.
- An answer's `id` is unique for its student, for good. Using one again for a different answer gets 409.
- In the CSV a family is mastered, shaky, learning or not started, whichever comes first in that order. With `?only=planned`, one that's not started and is outside the student's plan is "not planned".
- That download's columns come from the students' plans, so a class with no students has none for families. Its "families mastered" and "facts mastered" still count every family. Any other `only`, even an empty one, gets 400.
- If SCHOOL_TIME_ZONE or the clock is set back, a quick answer that's dated before a miss leaves the family shaky.
- Classes and students are numbered in order across the school, so an id shows how many were added before it.
- Another class's students get 404, as does another teacher's class. A tablet on a teacher's route gets 401, and so does a teacher on a tablet's.
- To end a key is to revoke it. It gets 401 on every route, even for a retry, and leaves the class's list of tablets. Answers that it had posted stay. Deleting a class ends all of its keys.
- Once a hand-over, a reset or a change of password has been answered, no answer is saved through a key that it ended. One that was on its way gets 401, or if it had been arriving for over 3 seconds, 503 and then 401 for its retry. A tablet that the teacher or the admin was adding is refused, or ended with the rest.
- Handing a class to the teacher who already has it ends no keys, and nor does a hand-over that fails.
- A reset with no body, `{}` or an `end_tablets` of false is an ordinary one. Any other value than true or false, including null, gets 400 and resets nothing. So does an unknown field, or a body that isn't a JSON object.
- A change of password with no `end_tablets`, or a false one, ends no keys, and its `ended_tablets` is 0. Any other value than true or false gets 400. The password and the keys change together or not at all. As with any change, a 5xx or a lost reply can follow one that was saved.
- In data from before hand-overs ended keys, the first start ends each key whose adder is neither the class's teacher nor the admin. An older build then won't start on that database, and nor will one from before a change of password could end keys.
- Deleting a class or a student gives 204 within 5 seconds, whatever their history, and holds up no other class's answer for over 2. From that reply on, every route treats them as gone, and they count toward no limit.
- A class can be renamed and handed over, and keeps its plans.
- By rule 7, a teacher can move a student only between their own classes. Another teacher's class gets 404 even if it's full, so a move between two teachers takes the admin.
- A move to a full class gets 409, but a student who isn't in the address's class gets 404 first. So does a move that's sent again, unless it repeats an `idempotency-key`. A `class_id` that's a whole number but no class's, such as 0, gets 404. A change that fails doesn't rename the student either.
- A `class_id` of the student's own class moves nothing and gets 200, even if that's full. A `name` that comes with it still applies.
- A student's answers move with them, as they were judged. So the families that they answered today use places in the new class's daily number, and an answer's `id` stays used.
- Once a move has been answered, the old class's tablets get 404 for that student, even for a retry. An answer that was on its way is either saved first, by the old limit, or gets 404.
- `reset-admin` finds its admin as a login does, ignoring case. It ends their sessions even if ADMIN_PASSWORD is the password that they already have. It exits with 2 for a bad name, password or argument, and with 1 if the database fails.
- A teacher who still has a class can't be removed. An invitation's code lasts a week.
- No two teachers have the same name, ignoring case. Adding a second gets 409, even if the first hasn't joined or has been reset. So a code that's lost or has expired is replaced by a reset.
- A teacher can add classes until they have 200, a class has at most 200 students and 200 tablets, and a student at most 10,000 answers a day. More gets 409.
