#!/usr/bin/env python3
"""Every report gives the same answer about as quickly, whatever the database last analyzed.

Each season adds versions that its statistics know nothing of, and perhaps a suite or a contest. One
copy of the server has each statement planned for its values, and one has it planned once for all.
"""
import os

from service import ADMIN, PORT, add_version, analyze, call, enroll, quickest, server, sql, stop_analyzing

URL = os.environ["DATABASE_URL"]
PLANNED = {PORT: "force_custom_plan", PORT + 1: "force_generic_plan"}


def copy_at(port):
    return server(port, DATABASE_URL=f"{URL}{'&' if '?' in URL else '?'}options=-cplan_cache_mode%3D{PLANNED[port]}")


def add_suite(robot):
    setups = [{"robot": robot, "object": f"object {n}".ljust(50, "x"), "pose": "upright"} for n in range(2000)]
    families = [{"name": "rigid", "setups": setups}]
    return call(ADMIN, "/suites", {"name": robot, "quota": 4, "min_shared_per_family": 1, "families": families})["id"]


def add_season(name, suite, is_contest, voidings):
    """Two new students each fill the quota with a new version. Returns who asks for which reports."""
    tokens = [enroll(f"{name} {n}") for n in range(2)]
    a, b = [add_version(token, f"{name} {n}") for n, token in enumerate(tokens)]
    contest, reports = "null", [f"/suites/{suite}/{report}" for report in ["ranking", "missing-trials", f"comparisons/{a}/{b}"]]
    if is_contest:
        contest = call(ADMIN, "/contests", {"name": name, "suite_id": suite})["id"]
        for token, version in zip(tokens, [a, b]):
            call(token, f"/contests/{contest}/entries", {"version_id": version})
        reports = [f"/contests/{contest}{report}" for report in ["", "/win-table", f"/comparisons/{a}/{b}", f"/entries/{a}"]]

    sql(f"""
        insert into trial (contest_id, version_id, owner_id, robot, object, pose, attempt, success)
        select {contest}, version.id, owner_id, robot, object, pose, attempt, (position + attempt) % version.id = 0
        from version, suite_setup, generate_series(1, 4) attempt
        where version.id in ({a}, {b}) and suite_id = {suite} order by version.id, position, attempt;
        insert into voiding (trial_id, voided_by, void_reason)
        select id, 1, 'power cut' from trial where version_id = {a} and attempt = 2 limit {voidings}""")
    if is_contest:
        call(ADMIN, f"/contests/{contest}/close", {"force": True})

    # Each method has one version, so they have the same id.
    return [(tokens[1], path) for path in reports] + [(token, f"/methods/{a}/versions") for token in tokens]


def ask(requests):
    return [(path, call(token, path, port=port), quickest(token, path, 0.5, port)) for token, path in requests for port in PLANNED]


def expect_quick(name, suite, is_contest, voidings=0):
    requests = add_season(name, suite, is_contest, voidings)
    stale = ask(requests)
    analyze()
    for (path, reply, took), (_, fresh_reply, fresh) in zip(stale, ask(requests)):
        print(f"{name}, {path}: {took:.2f} s, and {fresh:.2f} once analyzed", flush=True)
        assert reply == fresh_reply and took < 3 * fresh + 0.5, f"{name}, {path}"


with copy_at(PORT), copy_at(PORT + 1):
    stop_analyzing()
    analyze()
    panda = add_suite("panda")
    expect_quick("a contest before any other trial", panda, is_contest=True, voidings=1)
    expect_quick("a second contest", panda, is_contest=True, voidings=300)
    ur5 = add_suite("ur5")
    expect_quick("the first ordinary trials", ur5, is_contest=False)
    expect_quick("new versions", ur5, is_contest=False)
    expect_quick("a new suite", add_suite("kuka"), is_contest=False, voidings=2000)
    expect_quick("a contest on a new suite", add_suite("sawyer"), is_contest=True)
