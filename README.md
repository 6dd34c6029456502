# Fair Robot Trial Rankings

An HTTP service, on Postgres, that ranks a lab's robot grasping methods only on the setups that both of a pair attempted. Students log trials, and a supervisor defines the official suites. For each suite it returns a win table, a ranking, and the missing trials that would fill the most comparisons. To settle who is best, a supervisor holds a sealed contest, whose results are final.

## How versions are compared

A *setup* is a robot, an object and a starting pose. A *suite* groups setups into task families. Each *version* of a method competes by itself.

1. At each setup, a version's first valid attempts count, up to the suite's `quota`. If a supervisor voids one, the next takes its place.
2. A setup is *shared* when both versions have a valid attempt there, and one that only one attempted counts for neither. Every shared setup has `quota` *rounds*, in which first attempt meets first, second meets second, and so on. An attempt that hasn't been run counts as a failure until it's run. A side wins a round by succeeding where the other failed.
3. A side's *score* is its success rate in each family's rounds, averaged over the families. The higher score wins the *verdict*, and exactly equal scores tie.
4. A setup is *complete* when both versions have filled the quota there. There's no verdict unless the pair has `min_shared_per_family` complete setups in every family. The scores still cover all of the shared ones.
5. A version ranks by how many others it beats, directly or through a chain of wins. With no verdict at all, it has no rank.

**Students: finish each setup that you begin.** Once a rival has attempted it too, every attempt that you've left there counts as a failure. Running them can never worsen a verdict that you have.

**In a suite, a student can still gain** by starting afresh under a new version's name, by choosing their setups above the minimum, or by stopping short of a verdict that they'd lose. NOTES.md has these limits, and the smaller rules.

## Contests

A *contest* is held on a suite, and takes those three gains away. Each student enters one version, and can't swap or withdraw it. It's scored and ranked as above, with these differences:

- Only trials that are logged with its `contest_id` count, and they count in no other results. One is refused if its version isn't entered (409 `not_entered`), if the suite doesn't list its setup (400), or if the quota there is full (409 `quota_full`). A voiding makes room for another.
- An entry is *finished* once it has filled the quota at every setup. A pair has a verdict only when both are finished, whatever the suite's minimum. Every entry is shown, and just the finished ones have a rank.
- While it's open, only supervisors see the results, and students get 403 `sealed`.
- Once it's closed, anyone sees them, and they never change. Entering, logging, voiding and closing again get 409 `contest_closed`.

**The service can't know of a trial that was run and never logged,** in a contest or a suite. A student who logs only their successes still gains, so someone has to watch the runs.

## Running it

Build it with `stet release`, and give it a database on Postgres 14 or later. It makes its own tables. If you upgrade from a build without contests, stop every copy of it first, since it would count a contest's trials in the suites. It won't start again on the upgraded database.

    export ADMIN_TOKEN=$(openssl rand -hex 16)
    DATABASE_URL=postgres://lab@localhost/rankings out/main

It listens on 127.0.0.1:8080, unless you set `HOST` and `PORT`. If it's called by a domain name, list that in `HOSTS`. `ADMIN_TOKEN` signs in the first supervisor. On a new database, in a shell that has that token:

```sh
get() { curl -sS "127.0.0.1:8080$2" -H "Authorization: Bearer $1"; echo; }
post() { curl -sS "127.0.0.1:8080$2" -H "Authorization: Bearer $1" --json "$3"; echo; }
enroll() { post $ADMIN_TOKEN /accounts '{"name": "'$1'", "role": "student"}' | sed 's/.*"token":"\([^"]*\)".*/\1/'; }
ANN=$(enroll ann) BO=$(enroll bo)

MUG='"robot": "panda", "object": "mug", "pose": "upright"'
TOWEL='"robot": "panda", "object": "towel", "pose": "folded"'
post $ADMIN_TOKEN /suites '{"name": "Spring", "quota": 1, "min_shared_per_family": 1, "families": [
  {"name": "rigid", "setups": [{'"$MUG"'}]}, {"name": "cloth", "setups": [{'"$TOWEL"'}]}]}'

post $ANN /methods '{"name": "Pinch"}'; post $ANN /methods/1/versions '{"name": "v1"}'
post $BO /methods '{"name": "Scoop"}'; post $BO /methods/2/versions '{"name": "v1"}'
post $ANN /trials '{"version_id": 1, '"$MUG"', "success": true}'
post $BO /trials '{"version_id": 2, '"$MUG"', "success": true}'
post $BO /trials '{"version_id": 2, '"$TOWEL"', "success": true}'

get $ANN /suites/1/missing-trials   # Pinch has to try the towel before there's a verdict.
post $ANN /trials '{"version_id": 1, '"$TOWEL"', "success": false}'
get $ANN /suites/1/win-table        # Scoop wins, by a score of 1 to 0.5.
get $ANN /suites/1/ranking
```

Then a contest on that suite, from start to end:

```sh
post $ADMIN_TOKEN /contests '{"name": "Spring final", "suite_id": 1}'
post $ANN /contests/1/entries '{"version_id": 1}'
post $BO /contests/1/entries '{"version_id": 2}'

post $ANN /trials '{"contest_id": 1, "version_id": 1, '"$MUG"', "success": true}'
post $ANN /trials '{"contest_id": 1, "version_id": 1, '"$TOWEL"', "success": true}'
post $BO /trials '{"contest_id": 1, "version_id": 2, '"$MUG"', "success": false}'

get $BO /contests/1/entries/2             # Scoop has the towel left to run.
get $BO /contests/1/ranking               # 403 sealed
post $ADMIN_TOKEN /contests/1/close '{}'  # 409 unfinished. {"force": true} would leave Scoop unranked.
post $BO /trials '{"contest_id": 1, "version_id": 2, '"$TOWEL"', "success": true}'
post $ADMIN_TOKEN /contests/1/close '{}'
get $BO /contests/1/ranking               # Pinch is first, for good. The suite still has Scoop ahead.
```

## Routes

Every route but `/healthz` needs a bearer token. Send an `Idempotency-Key` header with a trial, so that a retry doesn't use up a second attempt. Accounts, methods, versions, trials, suites and contests are listed in pages of up to 100, as `{"items", "next"}`. Pass `next` back as `?after=`.

| Route | Who | What |
|-|-|-|
| `POST /accounts` | Supervisor | Takes `name` and `role` (`student` or `supervisor`), and shows the new `token` once |
| `GET /accounts`, `POST /accounts/:id/token` | Supervisor | Lists accounts, or replaces a token and shows the new one. So a supervisor can act as that account |
| `POST /methods`, `GET /methods` | Anyone | Takes `name`. The caller owns the method |
| `POST /methods/:id/versions` | Its owner | Takes `name` |
| `GET /methods/:id/versions` | Anyone | Lists them oldest first, each with its `trials` and `successes` |
| `POST /trials` | The version's owner | Takes `version_id`, `robot`, `object`, `pose` and `success`, and a `contest_id` if it's for a contest, all in the body |
| `GET /trials?version_id=&limit=&after=` | Anyone | A student's own trials, or everyone's for a supervisor, with any voidings |
| `POST /trials/:id/void` | Supervisor | Takes `reason` |
| `POST /suites` | Supervisor | As above. Anyone may `GET /suites` and `GET /suites/:id` |
| `GET /suites/:id/win-table` | Anyone | A row for each version, with its `verdict` against each other (`win`, `loss`, `tie` or `no_verdict`), both scores, its `shared_setups` and `complete_setups`, each side's attempts left at the shared ones (`unrun` and `opponent_unrun`), and the rounds that were `wins` and `losses`. Those two are plain counts, so the side with more can still lose on weighted score |
| `GET /suites/:id/comparisons/:a/:b` | Anyone | Version a against version b, family by family |
| `GET /suites/:id/ranking` | Anyone | Each version's `rank`, how many it `outranks`, and against how many it has `won`, `lost`, `tied` or is `undecided` |
| `GET /suites/:id/missing-trials?version_id=&limit=` | Anyone | The most useful trials first, 20 by default and at most 1,000 |
| `POST /contests` | Supervisor | Takes `name` and `suite_id`. Anyone may `GET /contests`, which shows each one's `status` (`open` or `closed`) |
| `GET /contests/:id` | Anyone | Adds its `entries`, oldest version first, each with the attempts `remaining` |
| `POST /contests/:id/entries` | A student who owns the version | Takes `version_id`. A second entry gets 409 `already_entered` |
| `GET /contests/:id/entries/:version_id` | Anyone | Adds `to_run`, the setups whose quota isn't full, in the suite's order |
| `GET /contests/:id/win-table`, `/comparisons/:a/:b`, `/ranking` | Supervisor, or anyone once it's closed | As for a suite |
| `POST /contests/:id/close` | Supervisor | Takes `{}`, or `{"force": true}` if an entry is unfinished, which otherwise gets 409 `unfinished` |

`POST /trials` and `GET /trials` refuse any other parameter in the address, such as `?contest_id=1`, with a 400 that names it. The other routes ignore one that they don't take.

In a list of versions, `trials` is the number of a version's valid trials, and `successes` is how many of those succeeded. They're plain counts that take in reruns, setups outside the suites and contest trials, and leave out voided ones. **They're no fair way to compare two methods,** since easy objects and reruns raise them, and they play no part in any result. The owner and supervisors see them in full. For another student, both cover just the valid trials that count in a suite or a closed contest, each once, because the rest are private.

A missing trial is a setup where a version's quota isn't full, and `remaining` is how many attempts are left there. It's judged as if all of those were run, and no others, so ask again after running some. The list is sorted by how many verdicts each `completes`, then by how many pairs it `advances` one step toward a verdict, then by how many opponents have attempted the setup (`shares`), and then by the fewest `remaining`. A step is one version filling one setup. One whose three counts are all 0 is left out.

A new name, robot, object or pose gets 400 if it has an invisible character, which is one that Unicode calls default-ignorable, such as a zero-width space or a byte order mark. That refuses some emoji too, such as those with a joiner or a variation selector. Inside a robot, an object or a pose, the only whitespace allowed is a single plain space at a time, so two spaces or a no-break space get 400 too. Spaces at either end are dropped. Neither check catches look-alike letters or misspellings, and a trial at a misspelled setup is accepted and counts in no results. Names that are already stored still show and count, and a setup that a suite lists still takes trials.

A name has up to 100 characters. An account has up to 100 methods and 100 versions. A suite has up to 50 families and 2,000 setups, and a quota of up to 100. Reports are worked out on each request, within 2 minutes and 1 GiB. With 300 versions and 2.7 million trials in the largest suite, each took 10 to 15 seconds on four cores, apart from the quick comparison of one pair. With 300 entries and 3 million more trials in a contest, its reports took up to 16 seconds. Showing or closing it took 2 to 3, of the 30 that those are allowed. A list of versions is counted on each request too, within 2 minutes. For 100 versions with 400,000 trials in all, it took 0.1 seconds, or 1 for another student. With 20 million it took 3, or about 26 for another student. Setups that the versions never tried add nothing to that. Nobody has to analyze the tables by hand to get these times.

## What's private

**The outcomes that count in a suite or a closed contest are not private.** A student can't list a rival's trials, but can read each of a suite's counted outcomes from the reports: log a failure for a throwaway version, one setup at a time, and see whether `losses` goes up. The reports also show how many attempts a rival has that count at each of a suite's setups. Anyone sees the same for a contest, even while it's open. Gaps in the trials' ids show how many others were logged.

What a student can't learn of a rival's:
- How an attempt past the quota went.
- What they tried outside the suites, and how it went.
- Why a trial was voided, or how it went, unless the student looked while it still counted in a suite.
- How a trial in an open contest went.

The first two last only until the attempt counts in a suite, as when an earlier one is voided, or a new suite lists its setup or has a larger quota. How long a reply takes isn't hidden, and nothing is hidden from a supervisor.

## What's proved, and what's only tested

The proofs cover how results are worked out from the rows that the database returns. Fetching the right rows, and putting the results into a reply, are only tested. So is everything about a version's `trials` and `successes`. Nothing proves that a request gets an answer.

**Counting**
- A suite's setups keep their families and their order, when they're turned into rows and when rows are turned back into a suite.
- At each setup, exactly a version's own first valid attempts count, up to the quota. They go by their `attempt` numbers, and no later one displaces them.
- How a voided trial or a rerun past the quota went makes no difference to what's counted.

**Comparing**
- Every shared setup has `quota` rounds, in which an attempt that hasn't been run is a failure.
- Attempts at a setup that the opponent hasn't attempted don't change that pair's wins, scores or verdict. They can still change a rank, through other opponents.
- Once a version has a verdict, its own further attempts at setups that it has begun never worsen that verdict or take it away, however they go. A new setup, the opponent's attempts or a voiding still can.
- Each side's exact score is its success rate averaged over the families, and the verdict gives every family the same weight, with no rounding. A version that lost no round to an opponent never loses the verdict.
- A pair has a verdict exactly when it has enough complete setups in every family.
- With a quota of 1, every shared setup is complete and is one round, and nothing is unrun.
- The win table has each pair's verdict, wins, losses, shared and complete setups, and unrun attempts. One side's wins equal the other's losses, there and in every family, and their verdicts mirror each other.

**Ranking**
- `outranks` is exactly how many others a version beats, directly or through a chain of wins, and `rank` goes by that. `won`, `lost`, `tied` and `undecided` count its verdicts. The best come first, and the unranked last.
- No version is ranked below one that the win table says it beat. A chain of wins puts a version strictly above the one at its end, unless another chain leads back.

**Missing trials**
- `remaining` is exactly what's left of the quota. Running those attempts gives exactly as many new verdicts as the trial `completes`, however they go, and leaves no pair without a verdict that had one.
- `shares` is exactly the opponents that have attempted the setup, and `advances` those with whom it leaves fewer steps to a verdict. That the steps are counted by the shortest way is only tested.
- The most useful come first, and among equals the fewest `remaining`. None is listed twice, and one that helps is left out only if the list is full of others that are at least as good.
- These proofs end at the chosen list. That the reply shows each one with the right version, setup and counts is only tested.

**Contests**
- What's proved above of counting, comparing and ranking holds in a contest too, where a verdict needs every setup to be complete.
- A pair has a verdict exactly when both are finished, and an entry has a rank exactly when it's finished.
- An open contest's win table, ranking and comparisons go to nobody but a supervisor. Telling who is a supervisor is only tested. So is that no other route, such as the list of versions, gives an outcome away.

Checked by the database on every write:
- A trial, a voiding, a method, a version, a suite, a suite's setup or an entry is never changed or deleted. Nor is an account, apart from its token, or a contest, apart from being closed once. The database doesn't refuse a setup that's added to a suite later, though no route adds one. Doing that by hand would change results, even a closed contest's.
- A trial names its version's owner, and a voiding names a supervisor.
- An entry names its version's owner, who has no other in that contest, and a contest's trial has an entry.
- No entry, trial or voiding is added to a contest once its closing has been saved.
- No two of a version's attempts at a setup get the same number, in one contest or among the ordinary trials, which the proofs of counting rely on.

Checked as a report is made: a suite's setups are numbered with no gap, the versions that are compared have the same numbers of families and setups, and neither has more than the quota counted at a shared setup.

Only tested:
- The SQL: giving a new trial the next number, choosing a suite's entrants, and fetching enough of their earliest trials to fill the quota, with each one's setup and voiding.
- That each route gives the proved code the right suite and versions, and the rest of its reply: its JSON, the names in it, the rounded scores, the order where all counts are equal, the family-by-family comparison, and whose missing trials were asked for. These and the SQL are compared with a plain model, on random logs over two suites, two robots and two poses.
- That a contest and a suite each count only their own trials. This, a contest's refusals, its closing, and each entry's `remaining` and `to_run` are compared with the model, on random logs over a suite and two contests.
- A version's `trials` and `successes`, as its owner, a supervisor and a rival see them. These are compared with the model on both kinds of log, and both have to cover the same trials.
- That every new name with an invisible character is refused, as is every new setup with a stray space, and that stored ones still work.
- That logging and listing trials refuse a parameter that they don't take, and that a refused trial uses up no attempt.
- Who may call each route and list each trial, and that a token stops working when it's replaced in the middle of a request.
- That no reply or refusal gives a rival what "What's private" says is hidden.
- Trials, voidings, entries and closings that arrive at once, and a retry after a lost reply.
- That a database from before there were contests keeps its results, and its trials are in the track records.
- That the reports do come back, for the largest suite, for a contest on it, and for a version with more reruns than the server has memory for. So does a full page of versions that have each tried all of that suite.
- That a rival's list of versions is about as quick as the owner's, for a few trials in a lab with 250 suites.
- That reports, a contest's pages and lists of versions are about as quick before the database has analyzed their trials as after. That depends on how Postgres plans a statement, and was timed on version 15.
