# Reviews

## 2027-01-07, at 6131df7
**No bug was found.**

### What was tried
All of it was on the built server and Postgres.
- 9,000 drawn steps against a model written for this review: drills, 11,000 answers, retries, plans, time limits, moves, the class report and both CSVs. Days passed by moving the saved dates back. Every reply that was compared matched.
- A real midnight in Asia/Tokyo, with four callers answering across it, a daily number and a late retry.
- 24 callers on two servers, answering, moving and adding students and handing over nearly full classes, while one server was killed three times. No accepted answer was lost, no class was seen over 200, and no reply was a 5xx.
- A move, a hand-over and a reset while a request's body was still arriving. Cut database connections, and repeated idempotency keys.
- Another teacher's class, ended keys, and used, replaced and removed teachers' codes. Odd names, ids, facts and numbers, and formulas in the CSV.
- 1,200 teachers, 200 tablets, 400 classes by pages, and test/classroom.py. With 20 of the largest CSVs being made, the slowest answer took 0.4 s.

### For the owner to decide
1. **Should there be a way to shut out an admin?** An admin who tries to reset or remove themselves gets 403 `outranked`. Restarting with a new ADMIN_PASSWORD doesn't change the password. Restarting with a new ADMIN_NAME adds a second admin, who gets the same 403 for the first, whose password and session go on working. So if a thief changes the admin's password, or the admin leaves, no route or setting ends their access to every class. README.md and NOTES.md don't mention this.
2. **Should a teacher's own change of password be able to end keys?** `POST /password` ended their sessions, but a tablet's key that was added with the old password still worked. A teacher whose password was stolen has to revoke the thief's key, or ask the admin for a reset with `end_tablets`.

These gaps are named in README.md or NOTES.md, and were accepted before. Each was tried, and can still hurt a student:
- **Copying the solution earns mastery.** On each of three days, a student passed on 4+4 and 8-4, and then quickly gave the solution that the reply showed. The CSV said "mastered", and only the JSON report also said shaky.
- **A tablet's time is believed.** A `took_ms` of 0 counted as quick.
- **A wrong zone or clock isn't repaired.** Two answers seconds apart, under Pacific/Kiritimati and then Europe/London, gave two quick days. A miss dated a year ahead kept its family out of the drill, and it stayed shaky after a quick answer.

### Also noticed
- `GET /teachers` calls a field `shut` that the other replies about a teacher call `disabled`. No route sets it.
- Students were listed by the database's order of text, which here put "Zoe" before "adam" and "Émile".
