#!/usr/bin/env python3
"""A rival's list of versions doesn't wait for setups that they never tried."""
from service import ADMIN, call, enroll, quickest, server, sql


def setup(suite, n):
    return {"robot": f"robot {suite}", "object": f"object {n}", "pose": "upright"}


with server():
    ann, bo = enroll("ann"), enroll("bo")
    call(ann, "/methods", {"name": "pinch"})
    for version in range(1, 101):
        call(ann, "/methods/1/versions", {"name": f"v{version}"})
        for n in range(5):
            call(ann, "/trials", dict(setup(1, 5 * version + n), version_id=version, success=True))

    for suite in range(1, 26):
        families = [{"name": "rigid", "setups": [setup(suite, n) for n in range(2000)]}]
        call(ADMIN, "/suites", {"name": f"suite {suite}", "quota": 5, "min_shared_per_family": 1, "families": families})

    path = "/methods/1/versions"
    assert [(item["trials"], item["successes"]) for item in call(bo, path)["items"]] == [(5, 5)] * 100
    limit = 3 * quickest(ann, path) + 0.5
    assert quickest(bo, path, limit) < limit
