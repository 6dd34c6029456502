# Notes

## Open questions about the spec

- **Does a new version start afresh?** Here it does: each version of a method competes by itself, with its own quota, since otherwise an improved method could never show it. The service can't tell whether the code really changed, so a student could rerun failures under a new version's name. The old version then stays in the results with its failures, for everyone to see. Should a supervisor have to approve each version?
- **How are unequal numbers of attempts compared?** At a shared setup, first attempt meets first attempt, second meets second, and so on while both have one. So one lucky try isn't set against the average of five, and a rerun that the rival hasn't matched changes nothing. The alternative, to count a setup only once its quota is full, would let a student bury a bad start by walking away.
- **What is too little overlap?** Each suite says how many setups a pair has to share in *every* family. So skipping a hard family gets no verdict, and not an easier one.
- **How do verdicts become a ranking?** A version ranks by how many others it beats, directly or through a chain of wins. Versions that beat each other in a circle share a rank.
- **How much choice of setups is too much?** An easy object helps the rival just as much, but above the suite's minimum a student still chooses which setups to try, and may pick those that suit their method. Only a minimum as large as the families removes that choice. Nor can the service know of a trial that was never logged.

## Rules that must always hold

1. Only my first valid attempts at a setup count, up to the suite's quota. No later attempt replaces one of them.
2. Nobody can change or delete a trial, or log one for my method. Only a supervisor can void one.
3. What I do at a setup that my rival hasn't attempted makes no difference between us.
4. Every task family weighs the same, however many setups or trials it has.
5. A pair with too little overlap gets no verdict.
6. My wins against you are exactly your losses against me.
7. I'm never ranked below a method that I beat.
