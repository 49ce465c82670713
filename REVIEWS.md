# Reviews

## 2027-01-07, at 6131df7
**No bug was found.**

### What was tried
All of it was on the built server and Postgres.
- 9,000 drawn steps against a model written for this review: drills, 11,000 answers, retries, plans, time limits, moves, the class report and both CSVs. Days passed by moving the saved dates back. Every reply that was compared matched.
- A real midnight in Asia/Tokyo, with four callers answering across it, a daily number and a late retry.
- 24 callers on two servers, answering, moving and adding students and handing over nearly full classes, while one server was killed three times. No accepted answer was lost, no class was seen over 200, and no reply was a 5xx.
- A move, a hand-over and a reset while a request's body was still arriving. Cut database connections, and repeated idempotency keys.
- Another teacher's class, ended keys, and used, replaced and removed teachers' codes. Odd names, ids, facts and numbers, and formulas in the CSV.
- 1,200 teachers, 200 tablets, 400 classes by pages, and test/classroom.py. With 20 of the largest CSVs being made, the slowest answer took 0.4 s.

### For the owner to decide
1. **Should there be a way to shut out an admin?** An admin who tries to reset or remove themselves gets 403 `outranked`. Restarting with a new ADMIN_PASSWORD doesn't change the password. Restarting with a new ADMIN_NAME adds a second admin, who gets the same 403 for the first, whose password and session go on working. So if a thief changes the admin's password, or the admin leaves, no route or setting ends their access to every class. README.md and NOTES.md don't mention this.
2. **Should a teacher's own change of password be able to end keys?** `POST /password` ended their sessions, but a tablet's key that was added with the old password still worked. A teacher whose password was stolen has to revoke the thief's key, or ask the admin for a reset with `end_tablets`.

These gaps are named in README.md or NOTES.md, and were accepted before. Each was tried, and can still hurt a student:
- **Copying the solution earns mastery.** On each of three days, a student passed on 4+4 and 8-4, and then quickly gave the solution that the reply showed. The CSV said "mastered", and only the JSON report also said shaky.
- **A tablet's time is believed.** A `took_ms` of 0 counted as quick.
- **A wrong zone or clock isn't repaired.** Two answers seconds apart, under Pacific/Kiritimati and then Europe/London, gave two quick days. A miss dated a year ahead kept its family out of the drill, and it stayed shaky after a quick answer.

### Also noticed
- `GET /teachers` calls a field `shut` that the other replies about a teacher call `disabled`. No route sets it.
- Students were listed by the database's order of text, which here put "Zoe" before "adam" and "Émile".

## 2027-01-07, at b5cb2ab
**One bug was found.** This review looked where the last one didn't, mainly at a school that has been running for years.

### Bug: a class with a long history can't be deleted, and trying can stall other classes
**Input.** Four classes of 30 students drill at the same time of day. Each student has 100 answers a day, on 190 days a year, for six years, as they would if they were moved up each year. That's a heavy user: the drill itself asked 41 a day of a student who missed one answer in ten, and 90 of one who missed one in five. The limit is 10,000. Add the classes and students by the routes, and write their answers in the order that they'd arrive, which takes about nine minutes:

    insert into answer
    select student.id, gen_random_uuid()::text, '3+5', 8, 900, 3000, current_date - 2200 + 365 * y + d
    from generate_series(0, 5) y, generate_series(1, 190) d, generate_series(1, 100) n, student
    order by y, d, n, student.id;
    vacuum analyze answer;

The teacher then sends `DELETE /classes/:id` for one of the four.

**The right answer** is 204. NOTES.md says that deleting a class deletes its students' answers for good, and ends its keys, and it sets no limit on their history. Other classes should be able to go on drilling meanwhile.

**What it did.**
- It waited 30 seconds, and gave 503 "it can't be done now". It did so on all three tries with no other callers, and again with the release build. The class and its students stayed, and its keys went on working. So retrying, which a 503 invites, doesn't help.
- When that class's 30 tablets each posted an answer during the delete, **another class's answers waited 29 seconds** for their replies. None was lost.

**How much history it takes,** on four cores and the Postgres that `stet run` starts. It depends on how many other students' answers arrived among the class's own.

| Students | Years | Others who drill at the same time | Delete | Another class's longest wait, if 30 of this one's tablets answer |
|-|-|-|-|-|
| 30 | 6 | 90 | 503 after 30 s | 29 s |
| 200 | 1 | 180 | 503 after 30 s | 29 s, or 0.1 s if none answers |
| 30 | 6 | 0 | 204 after 15 s | Not tried |
| 200, in groups of 25 | 1 | 0 | 204 after 6 s | Not tried |
| 30 | 1 | 350 | 204 after 6 s | 5 s, or 0.1 s if none answers |

Deleting the students one at a time, and then the class, did work. For the first row it took 132 seconds.

### What else was tried
All of it was on the built server and Postgres, and none of it showed a bug.
- Answers and drills with 7 million answers saved. The slowest took 0.06 s.
- Seven students who followed their drills on weekdays for one or two years, with different daily numbers and rates of mistakes. Days passed by moving the saved dates back.
- An upgrade from a real older build (3465d2b) that was still running, to two release builds that started together. Reports, drills, retries, sessions and an invitation carried over, and just the former teachers' keys ended.
- Ended keys and sessions on a second server, an idempotency key repeated after a hand-over, and 1,500 reports while students were added, moved and deleted.
- A database with another date style, time zone and isolation level. Eleven values of SCHOOL_TIME_ZONE, and an ADMIN_NAME that a teacher already has.
- Null, empty, repeated and unknown fields, fractions, control characters and two Unicode spellings of a name or password. Weak passwords, and an expired code.

### For the owner to decide
The last review's questions and gaps still stand, and weren't tried again.
1. **Should a daily number keep a place for a new family?** Reviews come first, as NOTES.md says, so they can take every place for months. With all 66 families planned and 1 a day, a student who never missed had been offered only 43 after two years of weekdays. With 8 a day, one who missed one answer in five had been offered 33 after 38 weeks, and nothing new in the last 24. All 33 were mastered. The report card says "not started" for the rest, and doesn't say why.

### Also noticed
- `GET /healthz` gives 200 while the database is down and answers get 503. README.md doesn't list that route.
- A `took_ms` with a fraction, as a browser's timer gives, gets 400. So does an `answer` that's too big for 64 bits, which therefore isn't recorded as wrong. README.md doesn't say that they must be whole numbers.
