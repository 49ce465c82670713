#!/usr/bin/env python3
"""Runs the built server: a hand-over and a reset end the most keys that one teacher can add, and
a change of password ends those of an admin who added every tablet of 400 classes."""
import os

from harness import (
    PASSWORD, ask, call, fill_quota, log_in, new_teacher, psql, running_server, timed,
)


def fill_with_keys(adder, table):
    """Gives every class the keys tablet_CLASS_1 to tablet_CLASS_200, and records them in `table`.
    Adding a key hashes a password, so they're written straight to the database."""
    psql(f"""
        insert into st_key (id, sum, holder, maker, kind, scopes, name, made)
        select '1814' || lpad(to_hex(class.id * 200 + n), 12, '0'),
          sha256(('tablet_' || class.id || '_' || n)::bytea), 'tenant:device:' || class.id,
          '{adder["id"]}', 'device', '', 'Red', now()
        from class, generate_series(1, 200) n;
        insert into {table} select id, split_part(holder, ':', 3)::bigint, maker from st_key""")


def end_teachers_keys(admin):
    ann = new_teacher("ann")
    handed, kept = fill_quota(ann["token"], "/classes", "too_many_classes")[:2]
    fill_with_keys(ann, "teacher_key")
    assert call(f"tablet_{kept}_1", "GET", "/students")["items"] == []

    hand_over = ("PUT", f"/classes/{handed}/teacher", {"teacher_id": admin["id"]})
    assert timed("hand-over", lambda: call(admin["token"], *hand_over))["ended_tablets"] == 200
    reset = ("POST", f"/teachers/{ann['id']}/reset", {"end_tablets": True})
    assert timed("reset", lambda: call(admin["token"], *reset))["ended_tablets"] == 39_800
    for class_id in (handed, kept):
        assert call(admin["token"], "GET", f"/classes/{class_id}/tablets")["items"] == []


def end_admins_keys(admin):
    """The school already has 200 classes, and no keys."""
    fill_quota(new_teacher("bo")["token"], "/classes", "too_many_classes")
    fill_with_keys(admin, "admin_key")
    keys = ["tablet_1_1", "tablet_400_200"]
    assert [ask(key, "GET", "/students")[0] for key in keys] == [200, 200]

    form = {"old_password": PASSWORD, "password": "a better password", "end_tablets": True}
    changed = timed("change of password", lambda: call(admin["token"], "POST", "/password", form))
    assert changed["ended_tablets"] == 80_000
    assert [ask(key, "GET", "/students")[0] for key in keys] == [401, 401]


with running_server(os.environ["PROGRAM"]):
    end_teachers_keys(log_in("admin"))
    end_admins_keys(log_in("admin"))
