#!/usr/bin/env python3
"""Lists a full page of versions, each of which has tried every setup of the largest suite.

ATTEMPTS sets how often each tries a setup, and has to be at least 2.
"""
import os
import time

from service import ADMIN, add_suite, call, enroll, largest_families, server, sql

ATTEMPTS = int(os.environ.get("ATTEMPTS", 2))

with server():
    add_suite("largest", ATTEMPTS - 1, largest_families())
    ann, bo = enroll("ann"), enroll("bo")
    call(ann, "/methods", {"name": "pinch"})
    for n in range(100):
        call(ann, "/methods/1/versions", {"name": f"v{n + 1}"})

    # Version n always succeeds at n setups. Its last attempt at each is past the quota.
    sql(f"""
        insert into trial (version_id, owner_id, robot, object, pose, attempt, success)
        select version.id, owner_id, robot, object, pose, attempt, position < version.id
        from version, suite_setup, generate_series(1, {ATTEMPTS}) attempt
        order by version.id, position, attempt;
        analyze trial, suite_setup""")

    for reader, token, shown in [("owner", ann, ATTEMPTS), ("supervisor", ADMIN, ATTEMPTS), ("rival", bo, ATTEMPTS - 1)]:
        began = time.monotonic()
        items = call(token, "/methods/1/versions?limit=100")["items"]
        print(f"{reader}: {time.monotonic() - began:.2f} s", flush=True)
        assert [(item["trials"], item["successes"]) for item in items] == [(2000 * shown, n * shown) for n in range(1, 101)]
