# Fair Robot Trial Rankings

This HTTP service tells a robotics lab which of its grasping methods is best. Students log their trials, and a supervisor defines the official *suites* of *setups*, each of which is a robot, an object and a starting pose. The service compares two methods only on the setups that both attempted, and counts only their first attempts, up to the suite's *quota*. It returns a win table, a ranking, and the missing trials that would fill the most comparisons.

## Rank two methods

You need Stet, Postgres 14 or later, and curl 7.82 or later. In this folder, start the server on a development database. The first build takes a few minutes, and the last command prints `ok` once it's ready.

```sh
export ADMIN_TOKEN=$(openssl rand -hex 16)
stet run > server.log 2>&1 &
curl -s --retry-connrefused --retry 600 --retry-delay 1 127.0.0.1:8080/healthz; echo
```

That token signs in the first supervisor. In the same shell, enroll two students and define a suite with two task families. The ids below are those of a new database.

```sh
get() { curl -sS "127.0.0.1:8080$2" -H "Authorization: Bearer $1"; echo; }
post() { curl -sS "127.0.0.1:8080$2" -H "Authorization: Bearer $1" --json "$3"; echo; }
enroll() { post $ADMIN_TOKEN /accounts '{"name": "'$1'", "role": "student"}' | sed 's/.*"token":"\([^"]*\)".*/\1/'; }
ANN=$(enroll ann) BO=$(enroll bo)

MUG='"robot": "panda", "object": "mug", "pose": "upright"'
TOWEL='"robot": "panda", "object": "towel", "pose": "folded"'
post $ADMIN_TOKEN /suites '{"name": "Spring", "quota": 1, "min_shared_per_family": 1, "families": [
  {"name": "rigid", "setups": [{'"$MUG"'}]}, {"name": "cloth", "setups": [{'"$TOWEL"'}]}]}'
```

Each student adds a version of their method, and logs its trials.

```sh
post $ANN /methods '{"name": "Pinch"}'; post $ANN /methods/1/versions '{"name": "v1"}'
post $BO /methods '{"name": "Scoop"}'; post $BO /methods/2/versions '{"name": "v1"}'
post $ANN /trials '{"version_id": 1, '"$MUG"', "success": true}'
post $BO /trials '{"version_id": 2, '"$MUG"', "success": true}'
post $BO /trials '{"version_id": 2, '"$TOWEL"', "success": true}'

get $ANN /suites/1/missing-trials   # Pinch has to try the towel before there's a verdict.
post $ANN /trials '{"version_id": 1, '"$TOWEL"', "success": false}'
get $ANN /suites/1/win-table        # Scoop wins, by a score of 1 to 0.5.
get $ANN /suites/1/ranking          # Scoop is first.
```

When you're done, `kill $!` stops the server. A suite's results can [still be gamed](#what-a-student-can-still-gain), so to settle who is best, hold a sealed [contest](#contests).

## What's proved, and what's only tested

The proofs cover how results are worked out from the rows that the database returns. They don't show that a request gets an answer. These rules are **proved**:

- At each setup, exactly a version's own first valid attempts count, up to the quota. No later one displaces them, and how a voided trial or an attempt past the quota went changes nothing that's counted.
- Attempts at a setup that the opponent hasn't attempted don't change that pair's wins, scores or verdict. They can still change a rank, through other opponents.
- An attempt that hasn't been run counts as a failure. Once a version has a verdict, its own further attempts at setups that it has begun never worsen that verdict or take it away.
- Every family weighs the same in a verdict, with no rounding. A pair has a verdict exactly when it has enough complete setups in every family. With a quota of 1, every shared setup is complete.
- One side's wins equal the other's losses, and their verdicts mirror each other. The win table shows exactly those verdicts and counts.
- A rank goes exactly by how many others a version beats, directly or through a chain of wins. No version is ranked below one that it beat.
- Running a missing trial's remaining attempts gives exactly the verdicts that it promises, and takes none away. The most useful are chosen, and come first.
- In a contest, a pair has a verdict exactly when both entries are finished, and an entry has a rank exactly when it's finished. An open contest's reports go only to a caller who was found to be a supervisor.

The **database checks** these on every write:

- No trial, voiding, method, version, suite or entry is changed or deleted. An account can only get a new token, and a contest can only be closed. SQL could still add a setup to a suite, which would change its results, but no route does.
- A trial and an entry name their version's owner, a voiding names a supervisor, and an account has one entry in a contest.
- Nothing is added to a closed contest, and no two of a version's attempts at a setup get the same number, in one contest or outside any.

As a report is made, the server checks that the suite's setups are numbered with no gap, that the versions' results have the same shape, and that none counts more than the quota at a shared setup.

Everything else is **only tested**:

- Fetching the right rows and putting the results into a reply are compared with a plain model, on random logs. That includes keeping each contest's trials apart, an entry's remaining attempts, a version's `trials` and `successes`, and how a missing trial's steps are counted.
- Other tests cover who may call each route, what a rival can learn, the rules for names, and the order of refusals.
- Tests also send requests at the same time, retry after a lost reply, and open a database from before there were contests.
- Scripts run the largest suite, and check that reports are about as quick before Postgres has analyzed the tables as after.

To run all of the checks, use `stet prove --thorough` and `stet test --thorough --scripts`.

## Reference

### How versions are compared

Each *version* of a method competes by itself.

1. At each setup, a version's first valid attempts count, up to the suite's `quota`. If a supervisor voids one, the next takes its place.
2. A setup is *shared* when both versions have a valid attempt there. It then has `quota` *rounds*, in which first attempt meets first, and so on. A side wins a round by succeeding where the other failed.
3. A side's *score* is its success rate in each family's rounds, averaged over the families. The higher score wins the *verdict*, and exactly equal scores tie.
4. A setup is *complete* when both versions have filled the quota there. A verdict needs `min_shared_per_family` complete setups in every family, but the scores cover all of the shared ones.
5. A version ranks by how many others it beats, directly or through a chain of wins, so a circle of wins shares a rank. With no verdict at all, it has no rank. Ties earn nothing, so in a suite, a version that has only tied can rank last, even if it tied the winner.

**Students: finish each setup that you begin.** Once a rival has attempted it too, every attempt that you've left there counts as a failure until you run it.

### Contests

A contest is held on a suite. Each student enters one version, and can't swap or withdraw it. It's scored as above, with these differences:

- Only trials that are logged with its `contest_id` count, and they count in no other results. One is refused if its version isn't entered (409 `not_entered`), if the suite doesn't list its setup (400), or if the quota there is full (409 `quota_full`). A voiding makes room for another.
- An entry is *finished* once it has filled the quota at every setup. Only finished entries get verdicts and ranks.
- While it's open, only supervisors see the results, and students get 403 `sealed`.
- Once it's closed, anyone sees them, and they never change. Entering, logging, voiding and closing again get 409 `contest_closed`. So a false trial that's found after the closing stays, and the remedy is another contest.

This goes on from the example above.

```sh
post $ADMIN_TOKEN /contests '{"name": "Spring final", "suite_id": 1}'
post $ANN /contests/1/entries '{"version_id": 1}'
post $BO /contests/1/entries '{"version_id": 2}'

post $ANN /trials '{"contest_id": 1, "version_id": 1, '"$MUG"', "success": true}'
post $ANN /trials '{"contest_id": 1, "version_id": 1, '"$TOWEL"', "success": true}'
post $BO /trials '{"contest_id": 1, "version_id": 2, '"$MUG"', "success": false}'
post $BO /trials '{"contest_id": 1, "version_id": 2, '"$TOWEL"', "success": true}'

get $BO /contests/1/ranking   # This gets 403 sealed.
post $ADMIN_TOKEN /contests/1/close '{}'
get $BO /contests/1/ranking   # Pinch is first, for good. The suite still has Scoop ahead.
```

### What a student can still gain

**The service can't know of a trial that was run and never logged.** A student who logs only their successes gains in a suite or a contest, so someone has to watch the runs.

A suite allows four more gains, which a contest takes away.

- A student can start afresh under a new version's name, whether or not the code changed. The old version stays in the results.
- Above the suite's minimum, they can choose the setups that suit their method.
- They can stop one attempt short of a verdict that they'd lose. That earns no win over the rival, but they keep their other wins, and may draw level or pass them.
- They can add throwaway versions to beat. That can pass a rival with whom they have a tie or no verdict. One that also beats a rival who beat them brings the two level.

### What's private

**The outcomes that count in a suite or a closed contest are not private.** A student can't list a rival's trials, but can log failures for a throwaway version, one setup at a time, and see whether `losses` goes up. Anyone can also see how many of a rival's attempts count at each setup, even in an open contest. Gaps in the trials' ids show how many others were logged.

A student can't learn these things about a rival:

- They can't learn how an attempt past the quota went, or what was tried outside the suites. That lasts only until a voiding or a new suite makes the attempt count.
- They can't learn why a trial was voided, or how it went, unless they looked while it still counted.
- They can't learn how a trial in an open contest went.

How long a reply takes isn't hidden, and nothing is hidden from a supervisor.

### Routes

Every route but `/healthz` needs a bearer token. Lists come in pages of up to 100, as `{"items", "next"}`, and you pass `next` back as `?after=`.

Send an `Idempotency-Key` header with a trial, so that a retry doesn't use up a second attempt. A key lasts 24 hours, and a later resend uses up another attempt.

| Route | Who | What |
|-|-|-|
| `POST /accounts` | Supervisor | Takes `name` and `role` (`student` or `supervisor`), and shows the new `token` once |
| `GET /accounts`, `POST /accounts/:id/token` | Supervisor | Lists accounts, or replaces a token and shows the new one. So a supervisor can act as that account |
| `POST /methods`, `GET /methods` | Anyone | Takes `name`. The caller owns the method |
| `POST /methods/:id/versions` | Its owner | Takes `name` |
| `GET /methods/:id/versions` | Anyone | Lists them oldest first, each with its `trials` and `successes` |
| `POST /trials` | The version's owner | Takes `version_id`, `robot`, `object`, `pose`, `success` and any `contest_id`, all in the body |
| `GET /trials?version_id=&limit=&after=` | Anyone | Lists a student's own trials, or everyone's for a supervisor, with any voidings |
| `POST /trials/:id/void` | Supervisor | Takes `reason` |
| `POST /suites` | Supervisor | Takes a suite as in the example. Anyone may `GET /suites` and `GET /suites/:id` |
| `GET /suites/:id/win-table` | Anyone | Compares each version with each other |
| `GET /suites/:id/comparisons/:a/:b` | Anyone | Compares version a with version b, family by family |
| `GET /suites/:id/ranking` | Anyone | Gives each version's `rank`, how many it `outranks`, and against how many it has `won`, `lost`, `tied` or is `undecided` |
| `GET /suites/:id/missing-trials?version_id=&limit=` | Anyone | Lists the most useful trials first, 20 by default |
| `POST /contests` | Supervisor | Takes `name` and `suite_id`. Anyone may `GET /contests`, which shows each one's `status` (`open` or `closed`) |
| `GET /contests/:id` | Anyone | Adds its `entries`, oldest version first, each with the attempts `remaining` |
| `POST /contests/:id/entries` | A student who owns the version | Takes `version_id`. A second entry gets 409 `already_entered` |
| `GET /contests/:id/entries/:version_id` | Anyone | Adds `to_run`, the setups whose quota isn't full, in the suite's order |
| `GET /contests/:id/win-table`, `/comparisons/:a/:b`, `/ranking` | Supervisor, or anyone once it's closed | Reports as for a suite |
| `POST /contests/:id/close` | Supervisor | Takes `{}`, or `{"force": true}` if an entry is unfinished, which otherwise gets 409 `unfinished` |

`POST /trials` and `GET /trials` refuse any other parameter in the address, with a 400 that names it. The other routes ignore one.

**The win table** gives each pair's `verdict` (`win`, `loss`, `tie` or `no_verdict`), both scores, `shared_setups` and `complete_setups`. `unrun` and `opponent_unrun` are the attempts left at the shared setups. `wins` and `losses` are plain counts of rounds, so the side with more can still lose on score.

**A missing trial** is a setup where a version has attempts `remaining`. It's judged as if all of those were run, and no others, so ask again after running some. The list is sorted by how many verdicts each `completes`, then by how many pairs it `advances` one step toward a verdict, then by how many opponents have attempted the setup (`shares`), and then by the fewest `remaining`. A step is one version filling one setup. One whose three counts are all 0 is left out.

**A version's `trials` and `successes`** count its valid trials, including reruns, setups outside the suites and contests. So they're no fair way to compare two methods. For another student, both cover just the trials that count in a suite or a closed contest.

### Names

- Names are compared without regard to case, or to spaces at either end. A robot, an object and a pose are stored and shown in that form, so `Mug ` becomes `mug`, and `Maß` becomes `mass`.
- A name has 1 to 100 characters. A robot, an object or a pose that's already in its stored form may have 400 bytes instead. Any name is refused if its stored form is longer than 400 bytes.
- A new name gets 400 if it has a control character or an invisible one, which is any that Unicode calls default-ignorable. That refuses some emoji too.
- Inside a robot, an object or a pose, only single plain spaces are allowed.
- Names from before those last two rules still show and count, and a setup that a suite lists still takes trials.
- Nothing catches look-alike letters or misspellings. An ordinary trial at a misspelled setup is accepted, and counts in no results.

### Limits

- An account has up to 100 methods and 100 versions. Neither reruns nor requests are limited.
- A suite has up to 50 families and 2,000 setups, and a quota of up to 100.
- A voiding's reason has up to 1,000 characters, and a list of missing trials has up to 1,000 items.
- A report has 2 minutes and 1 GiB, and a list of versions has 2 minutes. Other requests have 30 seconds.
- The win table comes whole, and grows as the square of the versions. With 3,000 versions it got 507, while the other reports still came back.

### Timings

Results are worked out on each request. These times are from four cores and Postgres 15, and nobody has to analyze the tables by hand to get them.

| Request | Size | Seconds |
|-|-|-|
| A suite's win table, ranking or missing trials | 300 versions and 2.7 million trials | 10 to 15 |
| A win table | 2,000 versions | 14 |
| A contest's reports | 300 entries and 3 million trials | Up to 16 |
| Showing or closing that contest | The same | 2 to 3 |
| Showing or closing a contest | 100 entries and 600,000 trials, in a later run | 5 to 10 |
| A list of 100 versions | 400,000 trials | 0.1, or 1 for another student |
| A list of 100 versions | 20 million trials | 3, or 26 for another student |

### Running it for a lab

Build it with `stet release`, and run `out/main` with these settings. It makes its own tables.

- `DATABASE_URL` names its database, as in `postgres://lab@localhost/rankings`.
- `ADMIN_TOKEN` has at least 16 bytes. If it ends in a newline, as one that's read from a file may, the server starts, but the admin gets 401.
- `HOST` and `PORT` say where it listens, which is 127.0.0.1:8080 by default. If it's called by a domain name, list that in `HOSTS`.

If you upgrade from a build without contests, stop every copy of that first, since it would count a contest's trials in the suites. It won't start again on the upgraded database.
