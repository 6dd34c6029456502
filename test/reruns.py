#!/usr/bin/env python3
"""One version's reruns, however far past the quota, change no report and break none."""
import os
import subprocess

from service import ADMIN, add_version, call, enroll, server

MUG = {"robot": "panda", "object": "mug", "pose": "upright"}
RERUNS = 2_000_000


def reports():
    return [call(ADMIN, f"/suites/1/{name}") for name in ["ranking", "win-table", "missing-trials", "comparisons/1/2"]]


# That's too little memory to hold the reruns.
with server(STET_MEMORY="128M"):
    families = [{"name": "rigid", "setups": [MUG]}]
    call(ADMIN, "/suites", {"name": "reruns", "quota": 1, "min_shared_per_family": 1, "families": families})
    for name, success in [("ann", False), ("bo", True)]:
        token = enroll(name)
        call(token, "/trials", dict(MUG, version_id=add_version(token, name), success=success))

    before = reports()
    assert before[-1]["verdict"] == "loss"

    subprocess.run(["psql", os.environ["DATABASE_URL"], "-q", "-v", "ON_ERROR_STOP=1", "-c", f"""
        insert into trial (version_id, owner_id, robot, object, pose, attempt, success)
        select 1, 2, 'panda', 'mug', 'upright', 1 + rerun, true from generate_series(1, {RERUNS}) rerun;
        analyze trial"""], check=True)

    assert reports() == before

    # The track record has them all, but Bo isn't told of them.
    for reader, reruns in [(ADMIN, RERUNS), (token, 0)]:
        [listed] = call(reader, "/methods/1/versions")["items"]
        assert (listed["trials"], listed["successes"]) == (1 + reruns, reruns)
