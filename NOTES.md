# Notes

## Rules that must always hold
1. A family's facts come from its three numbers, and each fact belongs to exactly one family.
2. A fact is mastered exactly when it has three correct answers within the time limit, on three different calendar days in the school's time zone.
3. A wrong answer never makes a fact's next review later.
4. A tablet can post answers only for students in its own classroom.
5. Families are reviewed whole, and a fact that was answered wrong or slowly comes back sooner than one that was recalled.
6. A drill never offers a family that's outside the student's plan, or one that would take them past their number of families for the day. So rules 3 and 5 are about when a family is due, and one that's due may have to wait. But a shaky family never gives up its place to a new one.
7. An answer counts once, however often a tablet sends it.
8. What a student has mastered, what's shaky and when a family is due are never changed by setting or clearing a plan, a move to another class, a hand-over or a reset.
9. A teacher never sees or changes another teacher's class.
10. A tablet's key works only while whoever added it is that class's teacher or the admin, and an ended key never works again. A hand-over ends just the keys that the outgoing teacher added to that class, and never an admin's. A reset or a change of password ends keys only with `end_tablets`, and then it ends every key that the account had added, and nobody else's.
11. A student is always in exactly one class, and no class has more than 200.
12. A deleted class or student never comes back, and deleting them loses nobody else's answers, including those of a student who has moved out.
13. Once `reset-admin` has succeeded, that admin's earlier password and sessions are refused.

## Other rules
**Answers**
- Both parts of a family run from 0 to 10, which gives 242 facts, up to 10+10 and 20-10.
- A class's time limit is 3 seconds unless its teacher changes it. A student's own limit takes its place, even if it's shorter. An answer is judged once, by the limit of the moment, so a new limit neither gives nor takes away mastery.
- An answer that takes exactly the time limit is quick. A pass is wrong.
- Tablets don't work offline, since an answer counts for the day on which it arrives.
- A tablet may post an answer to any fact, whether or not it was due, planned or within the day's number.
- An answer's `id` has 1 to 100 bytes, and is unique for its student, for good and in any class. Using one again for a different answer gets 409.
- Mastery is never lost, so a mastered family that is missed later is both mastered and shaky. A quick answer counts toward mastery even after a wrong one that day.
- If SCHOOL_TIME_ZONE or the clock is set back, a quick answer that's dated before a miss leaves the family shaky.

**When a family is due**
- A wrong answer starts a fact's gaps again from 2 days, and a slow one halves the gap. A quick answer ahead of time restarts the gap without widening it.
- A fact that's missed and then answered quickly on the same day comes back the next day.
- A family that has been started stays due until each of its facts has been answered. After that, it drops out of the drill once the facts that were due are answered.

**Drills**
- A drill has the shaky families that are due, then the other reviews, each from the most overdue, and then new families. Ties and new families follow the plan's order. It offers up to five new ones, less one for each of the plan's shaky families. Each family has all of its facts, the most due first.
- Without a daily number, it's the tablet's job to choose when to stop for the day.
- An answer uses one of the day's places even if its family is unplanned, or it came before the plan was set or before a move. A retry of an earlier day's answer uses none.
- With a daily number, the drill keeps its families that were answered today. Of its others it keeps the first, as many as there are places left. A review that doesn't fit stays due.
- If every family of their plan that a student has started is mastered, and no new family fits, the first takes the last free place from its review, unless that's shaky. It has to be one that the drill would offer with no daily number, and it still comes after the reviews. For this, a mastered family that's shaky counts as mastered. Once the new family is started, no other takes a review's place until that one is mastered too.

**Plans**
- The usual order of families is by their whole, and then by their smaller part. Each topic gives its families in that order, and a family that comes up twice keeps its first place.
- A topic has one spelling, so "Make 10", "make 010" and "3 + 5" get 400.
- A class's plan can't have a `time_limit_ms`, even a null one, and its reply has one only under `in_force`.
- A student can't be let off the class's daily number or topics, but a number of 66 or the topic "within 20" has that effect.

**Reports**
- In the CSV a family is mastered, shaky, learning or not started, whichever comes first in that order. With `?only=planned`, one that's not started and is outside the student's plan is "not planned".
- That download's columns come from the students' plans, so a class with no students has none for families. Its "families mastered" and "facts mastered" count unplanned families too. Any other `only`, even an empty one, gets 400.

**Classes and students**
- A teacher can add classes until they have 200, a class has at most 200 students and 200 tablets, and a student at most 10,000 answers a day. More gets 409.
- The name of a class, a student or a tablet has 1 to 100 characters, and can't be blank.
- Classes and students are numbered in order across the school, so an id shows how many were added before it.
- Another class's students get 404, as does another teacher's class, even for a move to one that's full. A tablet on a teacher's route gets 401, and so does a teacher on a tablet's.
- A student who isn't in the address's class gets 404 before a full class's 409. So does a move that's sent again, unless it repeats an `idempotency-key`. A change that fails doesn't rename the student either.
- A `class_id` of the student's own class moves nothing and gets 200, even if that's full. A `name` that comes with it still applies.
- Once a move has been answered, the old class's tablets get 404 for that student, even for a retry. An answer that was on its way is either saved first, by the old limit, or gets 404.
- Deleting a class or a student gives 204 within 5 seconds, whatever their history, and holds up no other class's answer for over 2. From that reply on, they count toward no limit.

**Keys**
- To end a key is to revoke it. It gets 401 on every route, even for a retry, and leaves the class's list of tablets. Answers that it had posted stay. Deleting a class ends all of its keys.
- Once a hand-over, a reset or a change of password has been answered, no answer is saved through a key that it ended. One that was on its way gets 401, or if it had been arriving for over 3 seconds, 503 and then 401 for its retry. A tablet that the teacher or the admin was adding is refused, or ended with the rest.
- Handing a class to the teacher who already has it ends no keys, and nor does a hand-over that fails.
- `end_tablets` is false if it's left out, and a reset needs no body at all. Any other value than true or false, including null, gets 400 and changes nothing. So does an unknown field, or a body that isn't a JSON object.
- A password and its keys change together or not at all. As with any change, a 5xx or a lost reply can follow one that was saved.
- In data from before hand-overs ended keys, the first start ends each key whose adder is neither the class's teacher nor the admin. An older build then won't start on that database, and nor will one from before a change of password could end keys.

**Accounts**
- No two teachers have the same name, ignoring case. Adding a second gets 409, even if the first hasn't joined or has been reset.
- An invitation's code lasts a week. One that's lost or has expired is replaced by a reset.
- A teacher who still has a class can't be removed. An admin who tries to reset or remove an admin, even themselves, gets 403 with the code `outranked`.
- `reset-admin` finds its admin as a login does, ignoring case. It ends their sessions even if ADMIN_PASSWORD is the password that they already have. It exits with 2 for a bad name, password or argument, and with 1 if the database fails.
