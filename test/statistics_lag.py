#!/usr/bin/env python3
"""Every report gives the same answer about as quickly, whatever the database last analyzed.

Each season adds versions that its statistics know nothing of, and perhaps a suite or a contest. One
copy of the server has each statement planned for its values, and one has it planned once for all.
"""
import os

from service import ADMIN, PORT, add_suite, add_version, analyze, call, enroll, expect_no_need_to_analyze, server, setup, sql, stop_analyzing

URL = os.environ["DATABASE_URL"]
PLANNED = {PORT: "force_custom_plan", PORT + 1: "force_generic_plan"}


def copy_at(port):
    return server(port, DATABASE_URL=f"{URL}{'&' if '?' in URL else '?'}options=-cplan_cache_mode%3D{PLANNED[port]}")


def suite_on(robot):
    return add_suite(robot, 4, [[setup(f"object {n}".ljust(50, "x"), robot) for n in range(2000)]])


def add_season(name, suite, is_contest, voidings):
    """Two new students each fill the quota with a new version. Returns who asks for which reports."""
    tokens = [enroll(f"{name} {n}") for n in range(2)]
    a, b = [add_version(token, f"{name} {n}") for n, token in enumerate(tokens)]
    contest, reports = "null", [f"/suites/{suite}/{report}" for report in ["ranking", "missing-trials", f"comparisons/{a}/{b}"]]
    if is_contest:
        contest = call(ADMIN, "/contests", {"name": name, "suite_id": suite})["id"]
        for token, version in zip(tokens, [a, b]):
            call(token, f"/contests/{contest}/entries", {"version_id": version})
        reports = [f"/contests/{contest}{report}" for report in ["", "/win-table", f"/comparisons/{a}/{b}", f"/entries/{a}"]]

    sql(f"""
        insert into trial (contest_id, version_id, owner_id, robot, object, pose, attempt, success)
        select {contest}, version.id, owner_id, robot, object, pose, attempt, (position + attempt) % version.id = 0
        from version, suite_setup, generate_series(1, 4) attempt
        where version.id in ({a}, {b}) and suite_id = {suite} order by version.id, position, attempt;
        insert into voiding (trial_id, voided_by, void_reason)
        select id, 1, 'power cut' from trial where version_id = {a} and attempt = 2 limit {voidings}""")
    if is_contest:
        call(ADMIN, f"/contests/{contest}/close", {"force": True})

    # Each method has one version, so they have the same id.
    return [(tokens[1], path) for path in reports] + [(token, f"/methods/{a}/versions") for token in tokens]


def expect_quick(name, suite, is_contest, voidings=0):
    expect_no_need_to_analyze(name, add_season(name, suite, is_contest, voidings), ports=PLANNED, within=0.5)


with copy_at(PORT), copy_at(PORT + 1):
    stop_analyzing()
    analyze()
    panda = suite_on("panda")
    expect_quick("a contest before any other trial", panda, is_contest=True, voidings=1)
    expect_quick("a second contest", panda, is_contest=True, voidings=300)
    ur5 = suite_on("ur5")
    expect_quick("the first ordinary trials", ur5, is_contest=False)
    expect_quick("new versions", ur5, is_contest=False)
    expect_quick("a new suite", suite_on("kuka"), is_contest=False, voidings=2000)
    expect_quick("a contest on a new suite", suite_on("sawyer"), is_contest=True)
