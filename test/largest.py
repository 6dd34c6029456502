#!/usr/bin/env python3
"""Runs the largest suite, with the longest names, through every report and a contest.

VERSIONS and ATTEMPTS set how many versions enter, and how often each tries a setup.
"""
import math
import os
import time

from service import ADMIN, add_version, call, enroll, largest_families, server, setup, sql, suite_body

VERSIONS = int(os.environ.get("VERSIONS", 20))
ATTEMPTS = int(os.environ.get("ATTEMPTS", 2))


def timed(path, body=None, token=ADMIN):
    began = time.monotonic()
    reply = call(token, path, body, may_conflict=path.endswith("/close"))
    print(f"{path}: {time.monotonic() - began:.2f} s", flush=True)
    return reply


def long_setup(obj):
    return setup(obj.ljust(100, "🍎"), robot="🤖" * 100, pose="🙃" * 100)


def suite(name, make_setup, quota=100):
    return suite_body(name, quota, largest_families(make_setup), minimum=20)


with server():
    timed("/suites", suite("short names", setup))
    longest = suite("long names", long_setup)
    timed("/suites", longest)
    timed("/suites", suite("full quotas", setup, quota=ATTEMPTS))
    assert timed("/suites/2")["families"] == longest["families"]

    tokens = [enroll(f"student {n}") for n in range(VERSIONS)]
    for n, token in enumerate(tokens):
        add_version(token, f"method {n}")
    call(tokens[0], "/trials", dict(long_setup("0.0"), version_id=1, success=True))
    assert len(timed("/suites/2/ranking")["ranking"]) == 1

    # Every version skips a tenth of the setups, and one with a higher id succeeds more often.
    sql(f"""
        insert into trial (version_id, owner_id, robot, object, pose, attempt, success)
        select version.id, owner_id, robot, object, pose, attempt, position / 10 * {VERSIONS} < version.id * 200
        from version, suite_setup, generate_series(1, {ATTEMPTS}) attempt
        where suite_id = 1 and (position + version.id) % 10 <> 0;
        analyze trial, version, suite_setup""")

    ranking = timed("/suites/3/ranking")["ranking"]

    # There are 200 levels of skill, so with more versions than that, some tie.
    skill = {n: math.ceil(n * 200 / VERSIONS) for n in range(1, VERSIONS + 1)}
    expected = sorted((1 + sum(other > own for other in skill.values()), n) for n, own in skill.items())
    assert [(row["rank"], row["version_id"]) for row in ranking] == expected

    rows = timed("/suites/3/win-table")["rows"]
    cells = {(row["version_id"], cell["opponent_id"]): cell for row in rows for cell in row["against"]}
    assert len(cells) == VERSIONS * (VERSIONS - 1)
    assert all(cell["wins"] == cells[b, a]["losses"] for (a, b), cell in cells.items())

    assert len(timed("/suites/3/missing-trials?limit=1000")["missing_trials"]) == 1000
    assert timed(f"/suites/3/comparisons/{VERSIONS}/1")["verdict"] == "win"
    assert len(timed("/trials")["items"]) == 100

    # The same trials under the largest quota have the same wins, but no verdict until it's full.
    for row in timed("/suites/1/win-table")["rows"]:
        for cell in row["against"]:
            full = cells[row["version_id"], cell["opponent_id"]]
            assert (cell["wins"], cell["losses"]) == (full["wins"], full["losses"])
            assert cell["unrun"] == cell["opponent_unrun"] == cell["shared_setups"] * (100 - ATTEMPTS)
            assert cell["verdict"] == (full["verdict"] if ATTEMPTS == 100 else "no_verdict")

    assert len(timed("/suites/1/ranking")["ranking"]) == VERSIONS
    assert len(timed("/suites/1/missing-trials?limit=1000")["missing_trials"]) == 1000

    # The longest list of setups to run.
    timed("/contests", {"name": "long names", "suite_id": 2})
    assert timed("/contests/1/entries", {"version_id": 1}, tokens[0])["remaining"] == 200_000
    assert timed("/trials", dict(long_setup("0.0"), version_id=1, contest_id=1, success=True), tokens[0])["attempt"] == 1
    assert [left["remaining"] for left in timed("/contests/1/entries/1")["to_run"]] == [99] + [100] * 1999

    # Every version enters, with the same skill as above, and all but one attempt is run.
    timed("/contests", {"name": "full quotas", "suite_id": 3})
    for n, token in enumerate(tokens):
        call(token, "/contests/2/entries", {"version_id": n + 1})
    sql(f"""
        insert into trial (contest_id, version_id, owner_id, robot, object, pose, attempt, success)
        select 2, version.id, owner_id, robot, object, pose, attempt, position / 10 * {VERSIONS} < version.id * 200
        from version, suite_setup, generate_series(1, {ATTEMPTS}) attempt
        where suite_id = 3 and (version.id, position, attempt) <> (1, 0, {ATTEMPTS});
        analyze trial, entry""")

    assert [entry["remaining"] for entry in timed("/contests/2")["entries"]] == [1] + [0] * (VERSIONS - 1)
    assert len(timed("/contests/2/entries/1")["to_run"]) == 1
    assert timed("/contests/2/close", {}) == "unfinished"
    timed("/trials", dict(setup("0.0"), version_id=1, contest_id=2, success=True), tokens[0])
    assert timed("/contests/2/close", {})["status"] == "closed"

    assert [(row["rank"], row["version_id"]) for row in timed("/contests/2/ranking")["ranking"]] == expected
    assert len(timed("/contests/2/win-table")["rows"]) == VERSIONS
    assert timed(f"/contests/2/comparisons/{VERSIONS}/1")["verdict"] == "win"
    assert timed("/suites/3/ranking")["ranking"] == ranking
