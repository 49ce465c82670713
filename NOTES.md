# Notes

## Open questions
- **Should handing a class over, or resetting or removing a teacher, end the tablets' keys?** This assumes not, so that the tablets keep working. But a former teacher who kept a key, or a thief who made one with a stolen password, can still list the students, see their drills and post their answers, until it's revoked. Ending the keys would mean setting every tablet up again.
- **What is the time limit?** The spec gives no number. Each class has its own, 3 seconds unless its teacher changes it. An answer is judged by the limit of the moment, so a new limit neither gives nor takes away mastery.
- **Can mastery be lost?** The spec says "exactly when", so no. A mastered family that is missed later is both mastered and shaky.
- **Does a quick answer count just after a wrong one,** when the student has been shown the solution? By "exactly when" it does, though it may not be real recall. The fact stays shaky, and comes back the next day. But a student who misses a family's facts and then copies their solutions, on three days, gets "mastered" in the CSV. The alternative is not to count a quick answer that follows a wrong one on the same day.
- **Do tablets work offline?** This assumes not. An answer counts for the day on which the server gets it, so a tablet's date can't earn mastery. But a tablet that held answers back overnight could make one day's work count as two.
- **Which facts are drilled?** Both parts run from 0 to 10, which gives 66 families and 242 facts, up to 10+10 and 20−10.
- **Should a day's drill have an end?** New families are offered five at a time, with no daily limit. So a student with no misses isn't done until they've answered all 242 facts, and the tablet has to choose when to stop.
- **Must a review cover the whole family?** A drill lists all of its facts, but the family drops out once those that were due are answered. So a tablet that asks again after each answer may review just one. Keeping the family due until all are answered would prevent that.
- **Should a wrong clock or time zone be repairable?** An answer keeps the day that it was given. So moving SCHOOL_TIME_ZONE across midnight can make one day count as two. And if the server's clock was a year ahead, a fact that was missed then isn't due for a year, and stays shaky until then, unless it's missed again.

## Rules that must always hold
1. A family's facts come from its three numbers, and each fact belongs to exactly one family.
2. A fact is mastered exactly when it has three correct answers within the time limit, on three different calendar days in the school's time zone.
3. A wrong answer never makes a fact's next review later.
4. Families are reviewed whole, and a fact that was answered wrong or slowly comes back sooner than one that was recalled.
5. A tablet can post answers only for students in its own classroom.
6. An answer counts once, however often a tablet sends it.
7. A teacher never sees or changes another teacher's class.

## Other rules
- An answer that takes exactly the time limit is quick. A pass is wrong.
- A wrong answer starts a fact's gaps again from 2 days, and a slow one halves the gap. A quick answer ahead of time restarts the gap without widening it.
- A fact that's missed and then answered quickly on the same day comes back the next day.
- A family that has been started stays due until each of its facts has been answered.
- A drill has the shaky families first, then the most overdue, and then new ones, smallest whole first. It offers up to five new ones, less one for each shaky family.
- A tablet may post an answer to any fact, whether or not it was due.
- An answer's `id` is unique for its student, for good. Using one again for a different answer gets 409.
- In the CSV a family is mastered, shaky, learning or not started, whichever comes first in that order.
- If SCHOOL_TIME_ZONE or the clock is set back, a quick answer that's dated before a miss leaves the family shaky.
- Classes and students are numbered in order across the school, so an id shows how many were added before it.
- Another class's students get 404, as does another teacher's class. A tablet on a teacher's route gets 401, and so does a teacher on a tablet's.
- A tablet's key works until it's revoked or its class is deleted, whatever happens to the teacher who made it.
- Deleting a class or a student deletes their answers for good. A student can't move between classes, but a class can be renamed and handed over.
- A teacher who still has a class can't be removed. An invitation's code lasts a week.
- No two teachers have the same name, ignoring case. Adding a second gets 409, even if the first hasn't joined or has been reset. So a code that's lost or has expired is replaced by a reset.
- A teacher can add classes until they have 200, a class has at most 200 students and 200 tablets, and a student at most 10,000 answers a day. More gets 409.
