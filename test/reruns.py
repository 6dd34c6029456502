#!/usr/bin/env python3
"""One version's reruns, however far past the quota, change no report and break none."""
from service import ADMIN, add_suite, add_version, call, enroll, server, setup, sql

MUG = setup("mug")
RERUNS = 2_000_000


def reports():
    return [call(ADMIN, f"/suites/1/{name}") for name in ["ranking", "win-table", "missing-trials", "comparisons/1/2"]]


# That's too little memory to hold the reruns.
with server(STET_MEMORY="128M"):
    add_suite("reruns", 1, [[MUG]])
    for name, success in [("ann", False), ("bo", True)]:
        token = enroll(name)
        call(token, "/trials", dict(MUG, version_id=add_version(token, name), success=success))

    before = reports()
    assert before[-1]["verdict"] == "loss"

    sql(f"""
        insert into trial (version_id, owner_id, robot, object, pose, attempt, success)
        select 1, 2, 'panda', 'mug', 'upright', 1 + rerun, true from generate_series(1, {RERUNS}) rerun;
        analyze trial""")

    assert reports() == before

    # The track record has them all, but Bo isn't told of them.
    for reader, reruns in [(ADMIN, RERUNS), (token, 0)]:
        [listed] = call(reader, "/methods/1/versions")["items"]
        assert (listed["trials"], listed["successes"]) == (1 + reruns, reruns)
