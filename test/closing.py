#!/usr/bin/env python3
"""Clients fill a contest's quota, and then race its closing, through two copies of the server."""
from concurrent.futures import ThreadPoolExecutor

from service import ADMIN, PORT, add_suite, add_version, call, enroll, server, setup

SETUPS = [setup(f"object {n}") for n in range(30)]
QUOTA, CONTESTS = 2, 15

with server(PORT), server(PORT + 1), ThreadPoolExecutor(20) as clients:
    tokens = [enroll("ann"), enroll("bo")]
    ann, bo = [add_version(token, f"method {at}") for at, token in enumerate(tokens)]
    add_suite("race", QUOTA, [SETUPS])

    for turn in range(CONTESTS):
        contest = call(ADMIN, "/contests", {"name": f"contest {turn}", "suite_id": 1})["id"]
        path = f"/contests/{contest}"
        for token, version in zip(tokens, [ann, bo]):
            call(token, f"{path}/entries", {"version_id": version})

        def log(token, version, place, n=0):
            trial = dict(place, version_id=version, contest_id=contest, success=version == ann)
            return call(token, "/trials", trial, port=PORT + n % 2, may_conflict=True)

        def void(trial, n):
            return call(ADMIN, f"/trials/{trial['id']}/void", {"reason": "late"}, PORT + n % 2, may_conflict=True)

        def results():
            return [call(tokens[1], f"{path}/{name}") for name in [f"comparisons/{ann}/{bo}", "win-table", "ranking"]]

        def close():
            assert call(ADMIN, f"{path}/close", {"force": True})["status"] == "closed"
            return results()

        replies = list(clients.map(lambda n: log(tokens[0], ann, SETUPS[0], n), range(20)))
        assert sorted(reply["attempt"] for reply in replies if reply != "quota_full") == [1, 2]

        # Bo fails twice at each setup, so each of Ann's successes is a win, even if one is voided.
        spares = [log(tokens[1], bo, place) for place in SETUPS for _ in range(QUOTA)][::QUOTA]
        trials, voidings = [], []
        for n, place in enumerate(SETUPS[1:]):
            trials.append(clients.submit(log, tokens[0], ann, place, n))
            voidings.append(clients.submit(void, spares[n + 1], n))
            if n == turn:
                closing = clients.submit(close)

        trials, voidings = [each.result() for each in trials], [each.result() for each in voidings]
        logged = sum(isinstance(reply, dict) for reply in trials)
        assert logged + trials.count("contest_closed") == len(trials)
        assert voidings.count(None) + voidings.count("contest_closed") == len(voidings)

        straight_after = closing.result()
        assert straight_after == results()
        assert straight_after[0]["wins"] == QUOTA + logged
        assert call(ADMIN, f"{path}/entries/{bo}")["remaining"] == voidings.count(None)
        print(f"{logged} trials and {voidings.count(None)} voidings beat the closing", flush=True)
