# Notes

## Rules that must always hold

1. Only my first valid attempts at a setup count, up to the suite's quota. No later attempt replaces one of them.
2. Nobody can change or delete a trial, and only a supervisor can void one. One that's refused is logged nowhere, and uses up no attempt.
3. Nobody can log a trial for my method without my token. Once that's replaced, no change can begin with the old one, even if its request had already arrived.
4. What I do at a setup that my rival hasn't attempted makes no difference between us.
5. Every task family weighs the same, however many setups or trials it has.
6. A pair gets no verdict until both have filled the quota at the suite's minimum of setups, in every family. In a contest that's at every setup, and an entry has a rank exactly when it has done so.
7. My wins against you are exactly your losses against me, unrun attempts included.
8. I'm never ranked below a method that I beat.
9. Where I have a verdict, running my remaining attempts at setups that I've begun never worsens it, however they go. So choosing where to repeat, or when to stop repeating, never earns a win that finishing wouldn't.
10. By no route can another student learn how a trial of mine went while it counts in no suite and no closed contest, as when its contest is still open. Nor can they learn why one was voided.
11. Once a contest is closed, its results never change, even through a request that arrives during the closing.
12. Nothing that's logged or voided in a contest changes a suite's results or another contest's, and no ordinary trial changes a contest's.
13. An account has one entry in a contest, which can't be withdrawn or swapped. It never has more than the quota of valid attempts at a setup.
14. A version's `trials` and `successes` count a trial once at most, only for its own version, and never if it's voided. Whoever asks, they cover the same trials. They play no part in any verdict, score, rank or missing trial.

## Other rules

- Supervisors are trusted. Each is shown the tokens that they issue or replace, so they can sign in as anyone but the admin, and what they do then looks like that account's own. A replacement locks the owner out, but a copy that was kept gives no sign.
- A supervisor may own methods and void those trials too, and the log shows which account did.
- The admin's token can't be replaced by a request.
- Accounts can't be removed. To shut someone out, replace their token. To correct a suite, define another.
- Account, method, suite and contest names are each unique in the lab, and a version's name in its method. A clash gets 409.
- A stored setup with an invisible character or a stray space takes trials only if a suite lists its robot, object and pose together. A new suite can't list it. A stored name with one doesn't reserve the same name without it.
- An ordinary trial counts in every suite that lists its setup, including one that's defined later. It shows no `contest_id`, and one that's sent with a null there is ordinary.
- Attempts are in the order that the server saved them, and a client can't give a time.
- An `Idempotency-Key` belongs to the account that sent it. Sending it with a different request gets 409 `key_reused`.
- Voiding a trial again gets 409 `already_void`.
- A suite is refused if it lists a setup or a family twice, or if a family has fewer setups than a verdict needs.
- A version is in a suite's results once it has a valid ordinary attempt at one of its setups, and every entry is in a contest's. Versions of one method, or of one student, are compared like any others.
- Versions that share a rank are listed oldest first, and the unranked come last. Missing trials that are equally useful, and have as many attempts remaining, are listed by oldest version, and then in the suite's order.
- Entering replies with the entry as the contest lists it, and closing with the contest and its entries. A contest with no entries can be closed without `force`.
- A malformed request gets 400 first, as for a faulty name or an unknown parameter. Next, a caller who may not do something gets 403, even in a closed contest. Then `contest_closed` comes before a contest's other refusals.
- A student gets `sealed` from an open contest's comparison whichever versions it names, and even for their own.
