# Notes

## Open questions
- **How is a household recognized?** Here a household is an account. One that opens a second account
  looks like a new household, with no rest to serve. Stopping that takes an identity check, which
  the spec doesn't describe. Accounts can't be deleted, so a name can't be used to start afresh.
- **Does a new maximum stay or rest apply to those who have already joined?** Here it doesn't: a stay
  keeps the term and the rest that were in force on the day it began. Otherwise, lowering the
  maximum would retire any number of households at once, past the turnover limit.
- **Does a paused household hold its place?** Here it doesn't count while it's paused, so a
  replacement may be invited. Its term keeps running.
- **Whose age counts?** Here it's the head of the household's, as the age reached in that calendar year.

## Rules that must always hold
1. No household stays past its maximum term.
2. No household returns before its rest is over.
3. Each invitation goes to an eligible household that most reduces the current shortfall, with
   unanswered offers counted as filled places.
4. Planned early retirements never exceed the monthly turnover limit.
5. Anyone may leave at once.
6. The membership of a day that has ended never changes.
7. A household can't see another household, or answer for it.
