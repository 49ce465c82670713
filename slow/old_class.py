#!/usr/bin/env python3
"""Deletes a class that has five million answers, while it and another class drill. Writing those
takes minutes, so the gate doesn't run this. Run it on an empty database:

    stet build && DATA=$(mktemp -d) kit/bin/with-database slow/old_class.py tmp/main
"""
import os
import sys
import threading
import time
import uuid
from concurrent.futures import ThreadPoolExecutor

sys.path.append(os.path.join(os.path.dirname(__file__), "..", "test"))
from harness import PASSWORD, ask, call, new_teacher, psql, running_server

ANSWERS_EACH = 250 * 100

# In the order that they'd arrive, so that no student's answers are together on the disk.
WRITE_HISTORY = """
    insert into answer
    select student.id, gen_random_uuid()::text, '3+5', 8, 900, 3000, current_date - 251 + day
    from generate_series(1, 250) day, generate_series(1, 100) n, student
    order by day, n, student.id"""


class Class:
    def __init__(self, teacher, name, size):
        self.id = call(teacher, "POST", "/classes", {"name": name})["id"]
        self.path = f"/classes/{self.id}"
        add = ("POST", f"{self.path}/students", {"name": "Kit"})
        self.students = [call(teacher, *add)["id"] for _ in range(size)]
        tablet = {"name": "Red", "password": PASSWORD}
        self.key = call(teacher, "POST", f"{self.path}/tablets", tablet)["key"]

    def drill(self, student, pause, stop):
        """Answers until it's stopped or refused, and returns each reply's status and wait."""
        replies = []
        while not stop.wait(pause) and (not replies or replies[-1][0] == 200):
            answer = {"id": str(uuid.uuid4()), "fact": "3+5", "answer": 8, "took_ms": 900}
            began = time.monotonic()
            status, _ = ask(self.key, "POST", f"/students/{student}/answers", answer)
            replies.append((status, time.monotonic() - began))
        return replies

    def saved_answers(self):
        ids = ", ".join(map(str, self.students))
        return int(psql(f"select count(*) from answer where student_id in ({ids})"))


def delete_and_wait(teacher, old, kept):
    began = time.monotonic()
    status, _ = ask(teacher, "DELETE", old.path)
    took = time.monotonic() - began
    print(f"the delete got {status} after {took:.2f} s", flush=True)
    assert status == 204 and took < 5
    assert [listed["id"] for listed in call(teacher, "GET", "/classes")["items"]] == [kept.id]
    for route in ["students", "tablets", "plan", "progress", "progress.csv"]:
        assert ask(teacher, "GET", f"{old.path}/{route}")[0] == 404
    assert ask(old.key, "GET", "/students")[0] == 401

    while int(psql("select count(*) from student")) > len(kept.students):
        assert time.monotonic() - began < 900, "the class wasn't erased"
        time.sleep(1)
    print(f"it was erased after {time.monotonic() - began:.0f} s")


def run_school():
    ann = new_teacher("ann")["token"]
    old, kept = Class(ann, "2B", 200), Class(ann, "2C", 180)
    psql(WRITE_HISTORY)
    psql("vacuum analyze answer")

    stop = threading.Event()
    with ThreadPoolExecutor(40) as pool:
        # 2B's never pause, so there's no moment when their tablet's key isn't in use.
        olds = [pool.submit(old.drill, student, 0, stop) for student in old.students[:30]]
        others = [pool.submit(kept.drill, student, 0.1, stop) for student in kept.students[:10]]
        try:
            time.sleep(2)
            delete_and_wait(ann, old, kept)
        finally:
            stop.set()
            replies = [reply for drill in others for reply in drill.result()]
            longest = max(wait for _, wait in replies)
            print(f"the longest of 2C's {len(replies)} answers waited {longest:.2f} s")

    assert {status for status, _ in replies} == {200} and longest < 2
    assert {drill.result()[-1][0] for drill in olds} == {401}
    assert old.saved_answers() == 0
    assert kept.saved_answers() == len(kept.students) * ANSWERS_EACH + len(replies)


with running_server(sys.argv[1], os.path.join(os.environ["DATA"], "server.log")):
    run_school()
