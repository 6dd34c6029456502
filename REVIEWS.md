# Reviews

## 2027-01-07, at b9a8b91

One bug, which is of speed and needs an unusually large lab. No wrong verdict, lost trial or leak was found.

### Bug: another student's list of versions slows with every suite, until it never comes back

- **Input:** Ann's method has 100 versions, each with 5 trials. A supervisor defines suites of 2,000 setups, each on another robot, and Ann has tried only the first. Bo, another student, asks for `GET /methods/1/versions`.
- **Right answer:** The page, in about the 0.01 s that it takes for Ann or a supervisor. There are only 500 trials to count, and nothing limits the number of suites. README.md gives 1.3 s for 400,000 trials, and names only trials as a cost. Before the track records, this list did no counting.
- **What it did,** in the built program on four cores, with the tables analyzed:

  | Suites | 1 | 10 | 25 | 50 | 100 | 250 |
  |-|-|-|-|-|-|-|
  | Ann or a supervisor | 0.01 s | 0.01 s | 0.01 s | 0.01 s | 0.01 s | 0.01 s |
  | Bo | 0.4 s | 3.5 s | 9 s | 23 s | 55 s | 504 after 120 s |

  With 14,000 different setups whose names were 100 characters, Bo waited 14 s for versions that had no trial at all. Suites can't be removed, so it never gets better. A smaller page is quicker: `?limit=1` took 0.6 s with 100 suites.

### Gaps for the owner to decide

Each of these was seen. README.md or NOTES.md names all but the last.

1. **A new version's name reruns a failure.** With a quota and a minimum of 1, Ann fails the mug and ranks below Bo. She adds v2, logs one success at the bowl, which Bo failed, and ranks first. SPEC.md says that rerunning gains nothing. Only a contest prevents it.
2. **Choosing a setup wins a suite.** With a minimum of 1, Bo succeeds at three setups of four. Ann tries only the fourth, succeeds, and ranks above him. SPEC.md says that choosing easy objects gains nothing.
3. **A throwaway version cancels a loss.** Bo beats Ann. Her v2 loses to her v1 at one setup and beats Bo at another, and all three then rank first.
4. **Stopping short denies a rival a win.** With a quota of 2, Bo logs two successes and Ann one failure. Neither has a rank until she chooses to finish, and then he's first.
5. **A rival's track record misleads.** Ann succeeds in all of 11 trials, 10 of them outside the suites. Bo is shown `trials` 11 and `successes` 1, and nothing in the reply says that some are withheld. The ticket asks for 11 and 11. This is NOTES.md's open question.
6. **One student can hold up the others.** With 10 suites as in the bug, Bo asks for that list 32 times at once, and Ann's `POST /trials` takes 21 s. At 8 requests it wasn't delayed.
7. **A slip in a name loses a trial silently.** `red mug` with two spaces, or with a no-break space, gets 201 and counts in no results. The no-break space looks just like the listed name.
8. **A supervisor can log a student's trial,** by replacing her token. It looks like her own.
9. **A rival can read a suite's counted outcomes,** by logging a failure and watching `losses`.
10. **An `Idempotency-Key` lasts 24 hours,** which README.md doesn't say. With the stored key aged by 25 hours, the same request used up a second attempt. That matters if a robot resends its queue after a weekend.

### What was tried, and held

- 200 random labs against a model written for this review, each with two overlapping suites, a contest and voidings. It compared verdicts, ranks, each missing trial's `remaining` and `completes`, a contest's refusals, and track records as each caller sees them before and after the closing.
- README.md's two examples. Strangers, wrong roles, unknown and repeated fields, ids and limits out of range, bad cursors, and names with SQL, quotes, NUL or letters that grow when folded, up to the largest suite.
- 30 students logging at once, in and out of a contest. One key sent 20 times at once, and reused by another student or with another body. 40 closings that raced trials.
- Killing the server during 1,500 keyed trials, and sending them all again after a restart. Each was saved once.
- The reports of the largest suite, with 2 million trials (4 to 13 s) and with 1,000 versions (7 to 15 s).
- The database's own rules let SQL add a setup to an existing suite, which took the rank from a closed contest's winner. No route does that, so it isn't counted as a bug.

## 2027-01-07, second review, at 54b3ff0

This looked where the review above didn't. It found one more bug of speed, which also needs an unusually large lab, and no wrong verdict, lost trial or leak. The code is unchanged, so the bug above still stands.

### Bug: a first contest's results can take minutes, or never come, in a lab with a long history

- **Input:** 40 versions have 10 ordinary attempts at each of a suite's 2,000 setups, and autovacuum has analyzed those 800,000 trials. The suite's quota is 5. A supervisor opens the lab's first contest on it. Seven students each add a new version, enter it and fill the quota, which is 70,000 trials. The supervisor closes it, and anyone asks for `GET /contests/1/ranking`. Postgres 15 has its default settings, and **nobody runs `analyze` by hand**, as test/largest.py and the review above did.
- **Right answer:** The ranking, in the 0.3 s that it takes after `analyze trial`. README.md gives at most 24 s for a contest of 3 million trials, and doesn't ask anyone to look after the database.
- **What it did,** in the built program on four cores:

  | Ordinary trials (versions × attempts × setups) | Entries × quota | Ranking | After `analyze trial` |
  |-|-|-|-|
  | 30 × 10 × 500 | 5 × 5 | 1.4 s | 0.05 s |
  | 40 × 10 × 2,000, as above | 7 × 5 | 27 to 39 s | 0.3 s |
  | 80 × 20 × 2,000 | 15 × 10 | 504 after 120 s | 1 s |

  In the middle row the contest's trials went in by HTTP. The other trials went in by SQL, and in the other rows the history was analyzed by hand before the contest opened.
- **It doesn't pass by itself.** Two minutes later autovacuum hadn't run again, since the contest added under a tenth to the table. In a similar lab, restarting the server didn't help.
- **Other routes have it too.** The win table took 40 s. `GET /contests/1/entries/:version_id` took 23 s in place of 0.06 s, for a new version with 20,000 ordinary trials and 8,000 in the contest. With no contest at all and objects' names of 50 characters, a rival's list of two versions, one of them new, took 5 to 7 s in place of 0.1 s.
- **It depends on the sizes.** These were quick: 20 × 10 × 200 with 3 × 5, 40 × 5 × 2,000 with 6 × 3, 40 × 25 × 2,000 with 4 × 24, and 300 × 5 × 2,000 with 28 × 5. So were the middle row after an earlier contest, and every suite's report.

### More gaps for the owner to decide

Each of these was seen. README.md or NOTES.md gives the rule behind 11 and 12, and neither names the rest.

11. **Tying the winner can rank last.** Ann ties Bo, and has no other verdict. Bo beats Cy and Di, and Cy beats Di. The suite ranks Bo 1, Cy 2, and Ann 3 with Di, though Ann has never lost.
12. **A false trial that's found after the closing stays.** Voiding the winner's trial gets 409 `contest_closed`, and students can't see the results until then. The only remedy is another contest.
13. **`contest_id` in the address is ignored without a word.** `POST /trials?contest_id=1` gets 201 and logs an ordinary trial. It fills none of the contest's quota, it counts in the suite, and a rival can read how it went there. `GET /trials?contest_id=1` lists ordinary trials too. An unknown field in the body gets 400.
14. **An `ADMIN_TOKEN` that ends in a newline locks the admin out,** as one that's read from a file may. The server starts, and answers 401 to the token.
15. **A few names of 100 characters are refused** with "must be 1 to 100 characters", such as an object that's U+0958 100 times. No real name is likely to meet this.

### What was tried, and held

- Cutting the database's connections at random, 294 times and most readily at a commit, during 2,400 keyed trials in and out of a contest. Retries went to two copies of the server, and each trial was saved once. Of 400 reads under such cuts, each was exactly right or got 503.
- Starting two copies at once on an empty database. Adding 160 versions at once through both, which stopped at the limit of 100.
- 200 closings without `force` that raced a voiding. Exactly one of the two succeeded each time.
- Paging through the log while eight clients wrote to it. No trial was skipped.
- Keys that were resent after a refusal, a voiding, a closing or a new token, and on another route or id. Keys on entries, voidings and closings.
- About 18,500 objects' names, from the characters that change case, decompose, combine or are blank, alone and in random mixes. Each accepted one was the same setup when sent back as shown, or decomposed. The largest suite, with names that are costly to fold, took under 1 s to add.
- Odd reasons for a voiding, numbers written in other ways, empty query values, and other HTTP methods.
