# Notes

## Open questions
- **Is a room that's let again after a late cancellation one room night, or two?** SPEC.md says
  that no room night is charged twice, so here it's one. If the agency bills both the cancellation
  fee and the new guest for the same room and date, the first is paid and the second is disputed.
  Many contracts would allow both.
- **What does the agency's statement look like?** There's no sample. README.md gives the CSV columns
  that are read. A line has one amount for all its nights, so each night's part is inferred.
- **What does the contract say?** There's no copy. The owner enters its terms, and nights that are
  sold at the desk are always exempt.
- **Should a credit be taken when it refunds a dispute that was withheld?** A credit always lowers
  the amount to pay, so the owner has to notice if that would count it twice.

## Rules that must always hold
1. No room night is charged commission twice, even when a stay spans two statements.
2. A night that the contract exempts is always disputed if it's billed.
3. The accepted and disputed amounts add up exactly to the statement's total.
4. We never pay more for a night than the agency billed or the contract allows, and we don't
   withhold commission that's due.
5. Only the owner sets the contract's terms and accepts a reconciliation. What's accepted is what
   the owner saw, and it never changes afterward.
6. Nobody but the guesthouse's staff sees the register or the statements.
