# Notes

## Rules that must always hold

1. Only my first valid attempts at a setup count, up to the suite's quota. No later attempt replaces one of them.
2. Nobody can change or delete a trial, and only a supervisor can void one. One that's refused is logged nowhere, and uses up no attempt.
3. Nobody can log a trial for my method without my token. Once that's replaced, no change can begin with the old one, even if its request had already arrived.
4. What I do at a setup that my rival hasn't attempted makes no difference between us.
5. Every task family weighs the same, however many setups or trials it has.
6. A pair gets no verdict until both have filled the quota at the suite's minimum of setups, in every family. In a contest that's at every setup, and an entry has a rank exactly when it has done so.
7. My wins against you are exactly your losses against me, unrun attempts included.
8. I'm never ranked below a method that I beat.
9. Where I have a verdict, running my remaining attempts at setups that I've begun never worsens it, however they go. So choosing where to repeat, or when to stop repeating, never earns a win that finishing wouldn't.
10. By no route can another student learn how a trial of mine went while it counts in no suite and no closed contest, as when its contest is still open. Nor can they learn why one was voided.
11. Once a contest is closed, its results never change, even through a request that arrives during the closing.
12. Nothing that's logged or voided in a contest changes a suite's results or another contest's, and no ordinary trial changes a contest's.
13. An account has one entry in a contest, which can't be withdrawn or swapped. It never has more than the quota of valid attempts at a setup.
14. A version's `trials` and `successes` count a trial once at most, only for its own version, and never if it's voided. Whoever asks, they cover the same trials. They play no part in any verdict, score, rank or missing trial.

## Other rules

- A new version starts afresh, with its own quota and without approval. The service can't tell whether the code really changed. The old version stays in the results with its failures.
- A suite's results are live, so counted outcomes aren't private (README.md, "What's private").
- Above the suite's minimum, students choose their setups, and may pick those that suit their method. Only a minimum as large as the families removes that choice. The service can't know of a trial that was never logged.
- In a suite, stopping short may avoid a loss. It can't earn a win over that rival, but a student who sees a loss coming can leave a required setup one attempt short, and have no verdict in its place. They keep their other wins, so they may share a rank with that rival, or pass them. In a contest they'd have no rank.
- Ranks follow chains of wins, and versions that beat each other in a circle share a rank. Beating extra weak versions, even one's own, never passes a rival who beat you, but it can pass one with whom you have a tie or no verdict. A throwaway version that loses to you, and beats your rival on other setups, brings you level with them.
- Supervisors are trusted. They hand out the tokens, so any of them can sign in as any student, or as any supervisor but the admin.
- The win table comes whole, and grows as the square of the versions. It took 14 seconds for 2,000, and got 507 for 3,000, while the other reports still came back.
- Neither reruns nor requests are limited.
- Names are compared without regard to case, or to spaces at either end. A robot, an object and a pose are stored and shown in that form, so `Mug ` becomes `mug`, and `Maß` becomes `mass`. That form can be sent back, so it's allowed 400 bytes in place of 100 characters.
- A stored setup with an invisible character or a stray space takes trials only if a suite lists its robot, object and pose together. A new suite can't list it. A stored name with one doesn't reserve the same name without it.
- Account, method, suite and contest names are each unique in the lab, and a version's name in its method. A clash gets 409.
- An ordinary trial may be at any setup, and counts in every suite that lists it, including one that's defined later. One at a setup that no suite lists is accepted, and counts in no results until a suite does.
- Attempts are in the order that the server saved them, and a client can't give a time.
- Accounts, methods, versions and suites can't be renamed, changed or removed. To shut someone out, replace their token. To correct a suite, define another. A contest can only be closed.
- A voiding is final, and voiding a trial again gets 409.
- A supervisor may own methods and void those trials too, and the log shows which account did.
- A supervisor's own token can't log a trial for someone else's method. That rule stops at the token: a supervisor is shown each one that they issue or replace, and whoever has a token is that account. A trial or a voiding that's made with it looks like the owner's own. A replacement locks the owner out, so they may notice, but a copy that was kept gives no sign.
- A suite is refused if it lists a setup or a family twice, or if a family has fewer setups than a verdict needs.
- A version is in a suite's results once it has a valid ordinary attempt at one of its setups. Versions of one method, or of one student, are compared like any others.
- Versions that share a rank are listed oldest first. Missing trials that are equally useful, and have as many attempts remaining, are listed by oldest version, and then in the suite's order.
- The admin's token is a setting, and can't be replaced by a request.
- An ordinary trial shows no `contest_id`, and one that's sent with a null there is ordinary.
- Entering replies with the entry as the contest lists it, and closing with the contest and its entries. A contest with no entries can be closed without `force`.
- A caller who may not do something gets 403, even in a closed contest. Otherwise `contest_closed` comes before a contest's other refusals, such as `already_entered`, `not_entered`, a setup that isn't listed, `quota_full` and `already_void`. A name with an invisible character, a setup with a stray space or an unknown parameter still gets 400 first, as any malformed request does.
- A student gets `sealed` from an open contest's comparison whichever versions it names, and even for their own.
- Closing a contest shows only the outcomes that count. A student still lists only their own trials, and can't learn how a rival's voided one went.
