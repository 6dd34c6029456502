#!/usr/bin/env python3
"""Runs the largest suite, with the longest names, through every report.

VERSIONS and ATTEMPTS set how many versions enter, and how often each tries a setup.
"""
import math
import os
import subprocess
import time

from service import ADMIN, add_version, call, enroll, server

VERSIONS = int(os.environ.get("VERSIONS", 20))
ATTEMPTS = int(os.environ.get("ATTEMPTS", 2))


def timed(path, body=None):
    began = time.monotonic()
    reply = call(ADMIN, path, body)
    print(f"{path}: {time.monotonic() - began:.2f} s", flush=True)
    return reply


def setup(family, n):
    return {"robot": "🤖" * 100, "object": f"{family}.{n}".ljust(100, "🍎"), "pose": "🙃" * 100}


def short_setup(family, n):
    return {"robot": "panda", "object": f"{family}.{n}", "pose": "upright"}


def suite(name, make_setup, quota=100):
    families = [{"name": f"family {f}", "setups": [make_setup(f, n) for n in range(40)]} for f in range(50)]
    return {"name": name, "quota": quota, "min_shared_per_family": 20, "families": families}


with server() as process:
    timed("/suites", suite("short names", short_setup))
    longest = suite("long names", setup)
    timed("/suites", longest)
    timed("/suites", suite("full quotas", short_setup, quota=ATTEMPTS))
    assert timed("/suites/2")["families"] == longest["families"]

    tokens = [enroll(f"student {n}") for n in range(VERSIONS)]
    for n, token in enumerate(tokens):
        add_version(token, f"method {n}")
    call(tokens[0], "/trials", dict(setup(0, 0), version_id=1, success=True))
    assert len(timed("/suites/2/ranking")["ranking"]) == 1

    # Every version skips a tenth of the setups, and one with a higher id succeeds more often.
    subprocess.run(["psql", os.environ["DATABASE_URL"], "-q", "-v", "ON_ERROR_STOP=1", "-c", f"""
        insert into trial (version_id, owner_id, robot, object, pose, attempt, success)
        select version.id, owner_id, robot, object, pose, attempt, position / 10 * {VERSIONS} < version.id * 200
        from version, suite_setup, generate_series(1, {ATTEMPTS}) attempt
        where suite_id = 1 and (position + version.id) % 10 <> 0;
        analyze trial, version, suite_setup"""], check=True)

    ranking = timed("/suites/3/ranking")["ranking"]

    # There are 200 levels of skill, so with more versions than that, some tie.
    skill = {n: math.ceil(n * 200 / VERSIONS) for n in range(1, VERSIONS + 1)}
    expected = sorted((1 + sum(other > own for other in skill.values()), n) for n, own in skill.items())
    assert [(row["rank"], row["version_id"]) for row in ranking] == expected

    rows = timed("/suites/3/win-table")["rows"]
    cells = {(row["version_id"], cell["opponent_id"]): cell for row in rows for cell in row["against"]}
    assert len(cells) == VERSIONS * (VERSIONS - 1)
    assert all(cell["wins"] == cells[b, a]["losses"] for (a, b), cell in cells.items())

    assert len(timed("/suites/3/missing-trials?limit=1000")["missing_trials"]) == 1000
    assert timed(f"/suites/3/comparisons/{VERSIONS}/1")["verdict"] == "win"
    assert len(timed("/trials")["items"]) == 100

    # The same trials under the largest quota have the same wins, but no verdict until it's full.
    for row in timed("/suites/1/win-table")["rows"]:
        for cell in row["against"]:
            full = cells[row["version_id"], cell["opponent_id"]]
            assert (cell["wins"], cell["losses"]) == (full["wins"], full["losses"])
            assert cell["unrun"] == cell["opponent_unrun"] == cell["shared_setups"] * (100 - ATTEMPTS)
            assert cell["verdict"] == (full["verdict"] if ATTEMPTS == 100 else "no_verdict")

    assert len(timed("/suites/1/ranking")["ranking"]) == VERSIONS
    assert len(timed("/suites/1/missing-trials?limit=1000")["missing_trials"]) == 1000
