"""Starts the built program and calls it, for the scripts in this folder."""
import contextlib
import json
import os
import subprocess
import time
import urllib.error
import urllib.request

ADMIN = "the-admin-token-for-scripts"
PORT = int(os.environ["PORT"])
TABLES = ["method", "version", "trial", "voiding", "suite", "suite_setup", "contest", "entry"]


def call(token, path, body=None, port=PORT, may_conflict=False):
    """Returns the reply's JSON. With `may_conflict`, a 409 returns its code."""
    request = urllib.request.Request(
        f"http://127.0.0.1:{port}{path}",
        data=None if body is None else json.dumps(body).encode(),
        headers={"authorization": f"Bearer {token}", "content-type": "application/json"},
    )
    try:
        with urllib.request.urlopen(request, timeout=150) as reply:
            return json.loads(reply.read() or "null")
    except urllib.error.HTTPError as refusal:
        if may_conflict and refusal.code == 409:
            return json.load(refusal)["code"]
        raise AssertionError(f"{path}: {refusal.code} {refusal.read()[:300]}") from None


@contextlib.contextmanager
def server(port=PORT, **more_settings):
    settings = dict(os.environ, ADMIN_TOKEN=ADMIN, PORT=str(port), **more_settings)
    with open(f"server-{port}.log", "w") as log:
        process = subprocess.Popen([os.environ["PROGRAM"]], env=settings, stdout=log, stderr=log)
    try:
        for _ in range(600):
            try:
                urllib.request.urlopen(f"http://127.0.0.1:{port}/healthz", timeout=5).close()
                break
            except OSError:
                assert process.poll() is None, open(log.name).read()
                time.sleep(0.1)
        yield process
    finally:
        process.terminate()
        process.wait()


def quickest(token, path, within=0, port=PORT):
    """The best of three times, since other scripts share the machine. It stops at one that's `within`."""
    times = []
    while len(times) < 3 and min(times, default=within) >= within:
        began = time.monotonic()
        call(token, path, port=port)
        times.append(time.monotonic() - began)
    return min(times)


def sql(statements):
    """Goes around the routes, to make a long history quickly."""
    subprocess.run(["psql", os.environ["DATABASE_URL"], "-q", "-v", "ON_ERROR_STOP=1", "-c", statements], check=True)


def stop_analyzing():
    """Keeps autovacuum away, as it stays away from a table that has grown by under a tenth."""
    sql("".join(f"alter table {table} set (autovacuum_enabled = off);" for table in TABLES))


def analyze():
    """Analyzes the tables, with the worst luck.

    The shares of the trials that it gives the known versions are rounded, and about half of the
    time they leave nothing for a new one.
    """
    sql(f"""do $$ begin
        for try in 1..20 loop
            analyze {", ".join(TABLES)};
            exit when (
                select coalesce(sum(share::float8), 1) >= 1 from pg_stats, unnest(most_common_freqs) share
                where (schemaname, tablename, attname) = (current_schema(), 'trial', 'version_id'));
        end loop; end $$""")


def expect_no_need_to_analyze(name, requests, ports=(PORT,), within=0):
    """Each (token, path) has to get the same reply, about as quickly, before `analyze` as after it."""
    def ask():
        return [(path, call(token, path, port=port), quickest(token, path, within, port)) for token, path in requests for port in ports]

    stale = ask()
    analyze()
    for (path, reply, took), (_, fresh_reply, fresh) in zip(stale, ask()):
        print(f"{name}, {path}: {took:.2f} s, and {fresh:.2f} once analyzed", flush=True)
        assert reply == fresh_reply and took < 3 * fresh + 0.5, f"{name}, {path}"


def enroll(name):
    return call(ADMIN, "/accounts", {"name": name, "role": "student"})["token"]


def add_version(token, name):
    method = call(token, "/methods", {"name": name})["id"]
    return call(token, f"/methods/{method}/versions", {"name": "v1"})["id"]


def setup(obj, robot="panda", pose="upright"):
    return {"robot": robot, "object": obj, "pose": pose}


def suite_body(name, quota, families, minimum=1):
    """Each of `families` is a list of setups."""
    named = [{"name": f"family {at}", "setups": setups} for at, setups in enumerate(families)]
    return {"name": name, "quota": quota, "min_shared_per_family": minimum, "families": named}


def add_suite(name, quota, families):
    return call(ADMIN, "/suites", suite_body(name, quota, families))["id"]


def largest_families(make_setup=setup):
    """The most families and setups that a suite may have. `make_setup` is given an object's name."""
    return [[make_setup(f"{family}.{n}") for n in range(40)] for family in range(50)]
