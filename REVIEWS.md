# Reviews

## 2027-01-07, at b9a8b91

One bug, which is of speed and needs an unusually large lab. No wrong verdict, lost trial or leak was found.

### Bug: another student's list of versions slows with every suite, until it never comes back

- **Input:** Ann's method has 100 versions, each with 5 trials. A supervisor defines suites of 2,000 setups, each on another robot, and Ann has tried only the first. Bo, another student, asks for `GET /methods/1/versions`.
- **Right answer:** The page, in about the 0.01 s that it takes for Ann or a supervisor. There are only 500 trials to count, and nothing limits the number of suites. README.md gives 1.3 s for 400,000 trials, and names only trials as a cost. Before the track records, this list did no counting.
- **What it did,** in the built program on four cores, with the tables analyzed:

  | Suites | 1 | 10 | 25 | 50 | 100 | 250 |
  |-|-|-|-|-|-|-|
  | Ann or a supervisor | 0.01 s | 0.01 s | 0.01 s | 0.01 s | 0.01 s | 0.01 s |
  | Bo | 0.4 s | 3.5 s | 9 s | 23 s | 55 s | 504 after 120 s |

  With 14,000 different setups whose names were 100 characters, Bo waited 14 s for versions that had no trial at all. Suites can't be removed, so it never gets better. A smaller page is quicker: `?limit=1` took 0.6 s with 100 suites.

### Gaps for the owner to decide

Each of these was seen. README.md or NOTES.md names all but the last.

1. **A new version's name reruns a failure.** With a quota and a minimum of 1, Ann fails the mug and ranks below Bo. She adds v2, logs one success at the bowl, which Bo failed, and ranks first. SPEC.md says that rerunning gains nothing. Only a contest prevents it.
2. **Choosing a setup wins a suite.** With a minimum of 1, Bo succeeds at three setups of four. Ann tries only the fourth, succeeds, and ranks above him. SPEC.md says that choosing easy objects gains nothing.
3. **A throwaway version cancels a loss.** Bo beats Ann. Her v2 loses to her v1 at one setup and beats Bo at another, and all three then rank first.
4. **Stopping short denies a rival a win.** With a quota of 2, Bo logs two successes and Ann one failure. Neither has a rank until she chooses to finish, and then he's first.
5. **A rival's track record misleads.** Ann succeeds in all of 11 trials, 10 of them outside the suites. Bo is shown `trials` 11 and `successes` 1, and nothing in the reply says that some are withheld. The ticket asks for 11 and 11. This is NOTES.md's open question.
6. **One student can hold up the others.** With 10 suites as in the bug, Bo asks for that list 32 times at once, and Ann's `POST /trials` takes 21 s. At 8 requests it wasn't delayed.
7. **A slip in a name loses a trial silently.** `red mug` with two spaces, or with a no-break space, gets 201 and counts in no results. The no-break space looks just like the listed name.
8. **A supervisor can log a student's trial,** by replacing her token. It looks like her own.
9. **A rival can read a suite's counted outcomes,** by logging a failure and watching `losses`.
10. **An `Idempotency-Key` lasts 24 hours,** which README.md doesn't say. With the stored key aged by 25 hours, the same request used up a second attempt. That matters if a robot resends its queue after a weekend.

### What was tried, and held

- 200 random labs against a model written for this review, each with two overlapping suites, a contest and voidings. It compared verdicts, ranks, each missing trial's `remaining` and `completes`, a contest's refusals, and track records as each caller sees them before and after the closing.
- README.md's two examples. Strangers, wrong roles, unknown and repeated fields, ids and limits out of range, bad cursors, and names with SQL, quotes, NUL or letters that grow when folded, up to the largest suite.
- 30 students logging at once, in and out of a contest. One key sent 20 times at once, and reused by another student or with another body. 40 closings that raced trials.
- Killing the server during 1,500 keyed trials, and sending them all again after a restart. Each was saved once.
- The reports of the largest suite, with 2 million trials (4 to 13 s) and with 1,000 versions (7 to 15 s).
- The database's own rules let SQL add a setup to an existing suite, which took the rank from a closed contest's winner. No route does that, so it isn't counted as a bug.
