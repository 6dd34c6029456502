#!/usr/bin/env python3
"""Sixteen clients log trials at once through two copies of the server, all at one setup."""
from concurrent.futures import ThreadPoolExecutor

from service import ADMIN, PORT, add_suite, add_version, call, enroll, server, setup

MUG = setup("mug")
EACH, QUOTA = 200, 20

with server(PORT), server(PORT + 1):
    tokens = [enroll("ann"), enroll("bo")]
    versions = [add_version(token, f"method {at}") for at, token in enumerate(tokens)]
    add_suite("race", QUOTA, [[MUG]])

    def log(n):
        trial = dict(MUG, version_id=versions[n % 2], success=n % 3 == 0)
        return call(tokens[n % 2], "/trials", trial, port=PORT + n // 2 % 2)

    with ThreadPoolExecutor(16) as clients:
        logged = list(clients.map(log, range(2 * EACH)))

    family = call(ADMIN, f"/suites/1/comparisons/{versions[0]}/{versions[1]}")["families"][0]
    for trials, field in [(logged[0::2], "successes"), (logged[1::2], "opponent_successes")]:
        assert sorted(trial["attempt"] for trial in trials) == list(range(1, EACH + 1))
        assert family[field] == sum(trial["success"] for trial in trials if trial["attempt"] <= QUOTA)
