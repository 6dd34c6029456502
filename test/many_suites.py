#!/usr/bin/env python3
"""A rival's list of versions comes about as quickly as the owner's, whatever the suites list."""
from service import add_suite, analyze, call, enroll, quickest, server, setup, sql, stop_analyzing

PATH = "/methods/1/versions"


def insert_suites(first, last, robot, obj="'object ' || n"):
    """Each has 2,000 setups. `robot` and `obj` are SQL, which may use the suite's `id` and the setup's `n`."""
    sql(f"""
        insert into suite (name, name_key, quota, min_shared_per_family)
        select id, id, 1 + id % 5, 1 from generate_series({first}, {last}) id;
        insert into suite_setup
        select id, n, 'rigid', {robot}, {obj}, 'upright'
        from generate_series({first}, {last}) id, generate_series(0, 1999) n""")


def expect_quick(lab):
    """It has to be, both before and after the database learns what was added."""
    for is_analyzed in [False, True]:
        if is_analyzed:
            analyze()
        assert [(item["trials"], item["successes"]) for item in call(bo, PATH)["items"]] == [(5, 5)] * 100
        limit = 3 * quickest(ann, PATH) + 0.5
        took = quickest(bo, PATH, limit)
        print(f"{lab}: {took:.2f} s", flush=True)
        assert took < limit, f"{lab}: {took:.2f} s, for a limit of {limit:.2f}"


with server():
    stop_analyzing()
    ann, bo = enroll("ann"), enroll("bo")
    call(ann, "/methods", {"name": "pinch"})
    for version in range(1, 101):
        call(ann, "/methods/1/versions", {"name": f"v{version}"})
        for n in range(5):
            call(ann, "/trials", dict(setup(f"object {5 * version + n}", "robot 1"), version_id=version, success=True))

    for suite in range(1, 26):
        add_suite(f"suite {suite}", 5, [[setup(f"object {n}", f"robot {suite}") for n in range(2000)]])
    expect_quick("25 suites on other robots")

    insert_suites(26, 50, "'robot 1'")
    expect_quick("and 25 that list the first one's setups again")
    insert_suites(51, 60, "'robot 1'", "rpad(id || '.' || n, 100, 'x')")
    expect_quick("and 10 with other objects, whose names are long")
    insert_suites(61, 250, "'robot ' || id")
    expect_quick("250 suites")
