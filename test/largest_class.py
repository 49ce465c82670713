#!/usr/bin/env python3
"""Runs the built server: thirty tablets drill at once, and the largest class is downloaded, given
the longest plans, moved and deleted."""
import csv
import io
import os
from concurrent.futures import ThreadPoolExecutor

from harness import (
    PASSWORD, call, fill_quota, id_unless_full, log_in, psql, running_server, send, timed,
)

MASTER_EVERYTHING = """
    delete from card;
    insert into card (student_id, fact, due, gap, missed_on, quick_days)
    select student.id, fact, '2027-01-07', 8, '2027-01-07', '{2027-01-04,2027-01-05,2027-01-06}'
    from student, (select distinct fact from answer) facts"""
FILL_THE_DAY = """
    delete from answer;
    update card set due = '2020-01-01';
    insert into answer
    select student_id, n || day::text, '0+0', 0, 900, 3000, day
    from (select min(id) as student_id from student) first, generate_series(1, 10000) n,
      generate_series(current_date - 1, current_date + 2, '1 day') day"""
SOLUTIONS = {}
for a in range(11):
    for b in range(11):
        SOLUTIONS[f"{a}+{b}"] = a + b
        SOLUTIONS[f"{a + b}-{b}"] = a


def drill(key, student):
    """Answers what the server asks until it has asked every fact."""
    answered = set()
    while answered != SOLUTIONS.keys():
        families = call(key, "GET", f"/students/{student}/next")["items"]
        assert families, "the drill ended early"
        for fact in (fact for family in families for fact in family["facts"]):
            answer = {"id": fact, "fact": fact, "answer": SOLUTIONS[fact], "took_ms": 900}
            assert call(key, "POST", f"/students/{student}/answers", answer)["outcome"] == "quick"
            answered.add(fact)
    assert call(key, "GET", f"/students/{student}/next")["items"] == []


def download(teacher, path, query=""):
    text = timed(f"CSV{query}", lambda: send(teacher, "GET", f"{path}/progress.csv{query}"))
    return list(csv.reader(io.StringIO(text)))[1:]


def plan_class(teacher, path, students, key):
    """Gives the longest plans to a class that has mastered everything."""
    plan = {"topics": ["20-10"] * 99 + ["within 20"], "families_per_day": 65}
    saved = timed("class's plan", lambda: call(teacher, "PUT", f"{path}/plan", plan))
    assert call(teacher, "GET", f"{path}/plan") == saved

    def plan_student(student):
        address = f"{path}/students/{student}/plan"
        own = call(teacher, "PUT", address, {**plan, "time_limit_ms": 2**63 - 1})
        assert call(teacher, "GET", address) == own
        assert own["in_force"] == {**saved["in_force"], "time_limit_ms": 2**63 - 1}

    with ThreadPoolExecutor(30) as pool:
        timed("200 students' plans", lambda: list(pool.map(plan_student, students)))
    rows = download(teacher, path, "?only=planned")
    assert [row[2:] for row in rows] == [["66", "242", "66", "66"] + ["mastered"] * 66] * 200
    report = timed("planned report", lambda: call(teacher, "GET", f"{path}/progress"))
    assert [student["planned_mastered"] for student in report["items"]] == [66] * 200

    # Everything is due, and a student has the most answers on whichever day it is at the school.
    psql(FILL_THE_DAY)
    busiest = f"/students/{min(students)}/next"
    items = timed("longest drill", lambda: call(key, "GET", busiest))["items"]
    assert [item["family"] for item in items] == saved["in_force"]["families"][:65]


def move_class(teacher, home, away, students):
    """Moves a full class out, and then back along with 60 others who want the same places."""
    before = download(teacher, f"/classes/{home}", "?only=planned")
    assert len(before) == 200

    def move(student, old, new):
        body = {"name": "é" * 100, "class_id": new}
        address = f"/classes/{old}/students/{student}"
        return id_unless_full("too_many_students", teacher, "PATCH", address, body)

    def listed(class_id):
        items = call(teacher, "GET", f"/classes/{class_id}/students")["items"]
        return {student["id"] for student in items}

    with ThreadPoolExecutor(30) as pool:

        def move_all(moves):
            return set(pool.map(lambda one: move(*one), moves)) - {None}

        timed("200 moves", lambda: move_all((student, home, away) for student in students))
        assert download(teacher, f"/classes/{away}", "?only=planned") == before
        add = ("POST", f"/classes/{home}/students", {"name": "Kit"})
        others = [call(teacher, *add)["id"] for _ in range(60)]
        assert move_all((student, home, away) for student in others) == set()

        # These go both ways at once. Each deadlock would cost a second.
        pairs = zip(students, others)
        swaps = [one for a, b in pairs for one in ((a, away, home), (b, home, away))]
        moved = timed("60 swaps", lambda: move_all(swaps))
        assert listed(away) == set(students) ^ moved and listed(home) == set(others) ^ moved
        assert len(listed(away)) <= 200

        move_all((student, away, home) for student in listed(away))
        assert len(listed(home)) == 200 and len(listed(away)) == 60
        assert listed(home) | listed(away) == {*students, *others}


def run_class():
    teacher = log_in("admin")["token"]
    home, away = fill_quota(teacher, "/classes", "too_many_classes")[:2]
    path = f"/classes/{home}"
    students = fill_quota(teacher, f"{path}/students", "too_many_students")
    tablet = {"name": "Red", "password": PASSWORD}
    keys = [call(teacher, "POST", f"{path}/tablets", tablet)["key"] for _ in range(30)]
    with ThreadPoolExecutor(30) as pool:
        timed("30 tablets answer every fact", lambda: list(pool.map(drill, keys, students)))

    assert sum(row[4:] == ["learning"] * 66 for row in download(teacher, path)) == 30

    # The clock here is real, so the days that mastery takes are written straight to the database.
    psql(MASTER_EVERYTHING)
    rows = download(teacher, path)
    assert len(rows) == 200
    assert all(row[2:] == ["66", "242"] + ["mastered"] * 66 for row in rows)
    with ThreadPoolExecutor(30) as pool:
        downloads = pool.map(lambda _: send(teacher, "GET", f"{path}/progress.csv"), range(30))
        assert len(timed("30 CSVs at once", lambda: set(downloads))) == 1
    report = timed("report", lambda: call(teacher, "GET", f"{path}/progress"))
    assert [len(student["mastered"]) for student in report["items"]] == [66] * 200
    plan_class(teacher, path, students, keys[0])
    move_class(teacher, home, away, students)
    timed("delete", lambda: send(teacher, "DELETE", path))


with running_server(os.environ["PROGRAM"]):
    run_class()
