# Notes

## Open questions about the spec

- **Does a new version start afresh?** Here it does: each version of a method competes by itself, with its own quota, since otherwise an improved method could never show it. The service can't tell whether the code really changed, so a student could rerun failures under a new version's name. The old version then stays in the results with its failures, for everyone to see. Should a supervisor have to approve each version?
- **What is too little overlap?** Each suite says how many setups a pair has to complete in *every* family. So skipping a hard family gets no verdict, and not an easier one.
- **How do verdicts become a ranking?** A version ranks by how many others it beats, directly or through a chain of wins. Versions that beat each other in a circle share a rank. Beating extra weak versions, even one's own, never passes a rival who beat you, but it can pass one with whom you have a tie or no verdict. And a throwaway version that loses to you, and beats your rival on other setups, makes a circle that brings you level with them. So the ranking is only as settled as the win table is full.
- **How much choice of setups is too much?** An easy object helps the rival just as much, but above the suite's minimum a student still chooses which setups to try, and may pick those that suit their method. Only a minimum as large as the families removes that choice. Nor can the service know of a trial that was never logged.
- **Should a student be able to see where a rival failed?** Today they can, by probing with a throwaway version (README.md, "What's private"), and can then enter their real version only at those setups. Any win table that's always up to date gives this away. The throwaway stays in the results under its owner's id, and a minimum as large as the families leaves no setups to choose. Should results instead be held back until a supervisor closes the suite?
- **Are supervisors trusted not to act as someone else?** Here they are. They hand out the tokens, so any of them can sign in as any student, or as any supervisor but the admin. Ruling that out would take a sign-in that supervisors don't control, such as the university's.
- **How many versions can one suite have?** Only each account is limited. The win table comes whole, and grows as the square: it took 14 seconds for 2,000 versions, and got 507 for 3,000, while the other reports still came back. A lab that large would need it in pages.

## Rules that must always hold

1. Only my first valid attempts at a setup count, up to the suite's quota. No later attempt replaces one of them.
2. Nobody can change or delete a trial, or log one for my method without my token. Only a supervisor can void one.
3. What I do at a setup that my rival hasn't attempted makes no difference between us.
4. Every task family weighs the same, however many setups or trials it has.
5. A pair gets no verdict until both have filled the quota at the suite's minimum of setups, in every family.
6. My wins against you are exactly your losses against me, unrun attempts included.
7. I'm never ranked below a method that I beat.
8. Another student can't learn how a trial of mine went while it counts in no suite, or why one was voided.
9. Once my token is replaced, no change can begin with the old one, even if its request had already arrived.
10. Where I have a verdict, running my remaining attempts at setups that I've begun never worsens it, however they go. So choosing where to repeat, or when to stop repeating, never earns a win that finishing wouldn't.
11. In a suite with a quota of 1, every verdict, score, rank and missing trial is as it was before unrun attempts counted: a shared setup is complete, and is one round.

## Other rules

- Names are compared without regard to case, or to spaces at either end. A robot, an object and a pose are stored and shown in that form, so `Mug ` becomes `mug`, and `Maß` becomes `mass`. That form can be sent back, so it's allowed 400 bytes in place of 100 characters.
- A stored setup with an invisible character takes trials only if a suite lists its robot, object and pose together. A new suite can't list it. A stored name with one doesn't reserve the same name without it.
- Account, method and suite names are unique in the lab, and a version's name in its method. A clash gets 409.
- A trial may be at any setup, and counts in every suite that lists it, including one that's defined later. A misspelled setup is accepted, and counts nowhere.
- Attempts are in the order that the server saved them, and a client can't give a time.
- Accounts, methods, versions and suites can't be renamed, changed or removed. To shut someone out, replace their token. To correct a suite, define another.
- A voiding is final, and voiding a trial again gets 409.
- A supervisor may own methods and void those trials too, and the log shows which account did.
- A supervisor's own token can't log a trial for someone else's method. That rule stops at the token: a supervisor is shown each one that they issue or replace, and whoever has a token is that account. A trial or a voiding that's made with it looks like the owner's own. A replacement locks the owner out, so they may notice, but a copy that was kept gives no sign.
- A suite is refused if it lists a setup or a family twice, or if a family has fewer setups than a verdict needs.
- A version is in a suite's results once it has a valid attempt at one of its setups. Versions of one method, or of one student, are compared like any others.
- Versions that share a rank are listed oldest first. Missing trials that are equally useful, and have as many attempts remaining, are listed by oldest version, and then in the suite's order.
- The admin's token is a setting, and can't be replaced by a request.
