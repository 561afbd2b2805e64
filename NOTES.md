# Notes

## Open questions
- **Which shortages can be losses?** A bar that sold more than it held has gained stock that nobody logged, and has lost none. So only a count below the books is ever called a loss. Overselling that nothing accounts for is called unexplained.
- **Which devices are "involved" in a shortage?** Any that could be holding the report that explains it: the place's own, every runner's, and those of each place that handles the product or has traded with the place. That errs toward waiting.
- **What if a handheld is lost with a gap in its records?** The spec says never, so the shortages that it's involved in wait for good, even once it's retired.

## What must always hold
1. The same records give the same balances, in whatever order they're uploaded, and however often.
2. A trolley that both ends report moves its quantity once. So does one that the manager confirmed before its report arrived.
3. A shortage is never called a loss while a device involved still has a gap in its numbered records.
4. A record that a handheld was told is saved is never lost.
5. No stock appears or vanishes in a balance without a record or a listed discrepancy to show for it.
6. A balance is never shown as more current than its handhelds' records are.
7. Only the manager sees the stock or confirms a transfer, and a handheld only reports as itself.
