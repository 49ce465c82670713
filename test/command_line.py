#!/usr/bin/env python3
"""Runs the built program with a bad time zone, and runs reset-admin before the first start and
beside a running server."""
import os
import subprocess

from harness import PASSWORD, SETTINGS, ask, call, log_in, psql, running_server


def run(*arguments, **settings):
    command = [os.environ["PROGRAM"], *arguments]
    return subprocess.run(command, env={**SETTINGS, **settings}, capture_output=True, timeout=60)


on_mars = run(SCHOOL_TIME_ZONE="Mars")
assert on_mars.returncode == 2 and b"SCHOOL_TIME_ZONE" in on_mars.stderr, on_mars

# There's no admin before the first start, and being told so doesn't create any tables.
early = run("reset-admin")
assert early.returncode == 2 and b"no admin has that name" in early.stderr, early
assert psql("select count(*) from pg_stat_user_tables") == "0"

with running_server(os.environ["PROGRAM"]):
    token = log_in("admin")["token"]
    longest = " é" * 1365 + " "  # 4,096 bytes
    reset = run("reset-admin", ADMIN_PASSWORD=longest)
    assert reset.returncode == 0, reset
    assert ask(token, "GET", "/classes")[0] == 401
    assert ask(None, "POST", "/login", {"name": "admin", "password": PASSWORD})[0] == 401
    call(None, "POST", "/login", {"name": "admin", "password": longest})
