# Notes

## Open questions about the spec

- **Does "accepts consistent judgments" mean whole batches?** Here the curator accepts a batch, and
  may name judgments to leave out. The service never chooses which side of a contradiction to drop.
- **Is there one collection of coins, or one for each mint?** Here a curator opens a *study* for each
  mint, and studies share nothing.
- **What is the die of a side that nobody has judged?** Here it counts as a die of its own, so a die
  count is the most that the accepted judgments allow.
- **Can one die strike a front and also a back?** Here it can't. A judgment compares two fronts or
  two backs.

## Rules that must always hold

1. Two coins judged different never end up in the same accepted die group.
2. Every contradiction is shown, with a shortest chain of judgments that causes it.
3. Withdrawing a batch splits a group only where no remaining judgments connect it.
4. Coins share a die group only if accepted judgments connect them.
5. What a preview shows is what the curator gets, unless the study has changed in between.
6. Only a curator changes what is accepted.
7. An uploaded judgment is never lost or altered, even once its batch is withdrawn.
