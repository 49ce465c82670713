#!/usr/bin/env python3
"""Runs the built server: an admin who added every tablet of 400 classes changes their password."""
import os

from harness import PASSWORD, ask, call, log_in, psql, running_server, timed

# Adding a key hashes a password, so they're written straight to the database.
FILL_WITH_KEYS = """
    insert into class (teacher_id, name) select id, '2B' from st_member, generate_series(1, 200);
    insert into st_key (id, sum, holder, maker, kind, scopes, name, made)
    select '1814' || lpad(to_hex(class.id * 200 + n), 12, '0'),
      sha256(('tablet_' || class.id || '_' || n)::bytea), 'tenant:device:' || class.id,
      st_member.id, 'device', '', 'Red', now()
    from class, st_member, generate_series(1, 200) n where st_member.name = 'admin';
    insert into admin_key (key_id, class_id, admin_id)
    select id, split_part(holder, ':', 3)::bigint, maker from st_key"""


def end_keys():
    admin = log_in("admin")["token"]
    call(admin, "POST", "/teachers", {"name": "ann"})
    psql(FILL_WITH_KEYS)
    keys = ["tablet_1_1", "tablet_400_200"]
    assert [ask(key, "GET", "/students")[0] for key in keys] == [200, 200]

    form = {"old_password": PASSWORD, "password": "a better password", "end_tablets": True}
    changed = timed("change of password", lambda: call(admin, "POST", "/password", form))
    assert changed["ended_tablets"] == 80_000
    assert [ask(key, "GET", "/students")[0] for key in keys] == [401, 401]


with running_server(os.environ["PROGRAM"]):
    end_keys()
