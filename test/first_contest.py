#!/usr/bin/env python3
"""A lab with a long history holds its first contest, and nobody analyzes anything once it's open."""
from service import ADMIN, add_suite, add_version, analyze, call, enroll, expect_no_need_to_analyze, server, setup, sql, stop_analyzing

with server():
    stop_analyzing()
    add_suite("largest", 5, [[setup(f"object {n}") for n in range(2000)]])
    tokens = [enroll(f"student {n}") for n in range(7)]
    for n in range(40):
        add_version(tokens[n % 7], f"method {n}")
    sql("""
        insert into trial (version_id, owner_id, robot, object, pose, attempt, success)
        select version.id, owner_id, robot, object, pose, attempt, position % 40 < version.id
        from version, suite_setup, generate_series(1, 10) attempt
        order by version.id, position, attempt""")
    analyze()

    # The entries are versions 41 to 47, and a later one succeeds more often.
    call(ADMIN, "/contests", {"name": "first", "suite_id": 1})
    for n, token in enumerate(tokens):
        version = call(token, f"/methods/{n + 1}/versions", {"name": "v2"})["id"]
        call(token, "/contests/1/entries", {"version_id": version})
    sql("""
        insert into trial (contest_id, version_id, owner_id, robot, object, pose, attempt, success)
        select 1, version_id, owner_id, robot, object, pose, attempt, position % 7 < version_id - 40
        from entry, suite_setup, generate_series(1, 5) attempt
        order by version_id, position, attempt""")
    call(ADMIN, "/contests/1/close", {})

    reports = ["ranking", "win-table", "comparisons/41/47", "entries/41"]
    paths = [f"/contests/1/{report}" for report in reports] + ["/methods/1/versions"]
    assert [row["version_id"] for row in call(ADMIN, paths[0])["ranking"]] == list(range(47, 40, -1))
    expect_no_need_to_analyze("the first contest", [(tokens[1], path) for path in paths])
