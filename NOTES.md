# Notes

## Open questions
- **How is a household recognized?** Here a household is an account. One that opens a second account
  looks like a new household, with no rest to serve. Stopping that takes an identity check, which
  the spec doesn't describe. Accounts can't be deleted, so a name can't be used to start afresh.
- **Does a new maximum stay or rest apply to those who have already joined?** Here it doesn't: a stay
  keeps the term and the rest that were in force on the day it began. Otherwise, lowering the
  maximum would retire any number of households at once, past the turnover limit.
- **Does a paused household hold its place?** Here it doesn't count while it's paused, so a
  replacement may be invited. Its term keeps running. With a lookahead, it counts if it's back by then.
- **Whose age counts?** Here it's the head of the household's, as the age reached in that calendar year.
- **May anyone sign up?** Here they may, at 600 an hour from each address, and no account can be removed.
  So one address could take all 200,000 places in two weeks, which would shut out new staff too. The
  alternative is sign-up codes, which could also settle how a household is recognized.
- **How does a household leave if it has lost its password?** Here it can't. There's no reset, and a
  manager can only retire it, within the turnover limit. The alternative is to let a manager record a
  withdrawal, which would be a way round that limit, and would change rule 7.
- **Should a jump in the clock need a manager's approval?** Here it's taken for downtime. If the clock is
  wrongly set years ahead, the next hourly round ends every term and rest, and the date then stands
  still until the real one catches up. Only a backup undoes that. Waiting for approval would instead
  let terms overrun after a real outage.
- **Should a lookahead be limited further?** Members overlap with their replacements, so one of half a
  term can double the panel. Here it only has to be less than `max_stay_days`.
- **How long must leaving work on a full disk?** Logins and withdrawals then share a reserve, which
  about 1,200 logins use up, even from one account. After that, withdrawals get 507 until there's room.
  The library has no setting for it. Moving the store to disk tables would give up to 350 MB.

## Rules that must always hold
1. No household stays past its maximum term.
2. No household returns before its rest is over.
3. Each invitation goes to an eligible household that most reduces the current shortfall, with
   unanswered offers counted as filled places.
4. Planned early retirements never exceed the monthly turnover limit.
5. Anyone may leave at once.
6. The membership of a day that has ended never changes.
7. A household can't see another household, or answer for it.

## Other rules
- Days are in UTC. A day's membership is as it stands at the end of that day, so the day of joining
  counts, and the day of leaving or pausing doesn't. A rest is counted from the day of leaving.
- A day's membership has `is_final` from just after its midnight. A later day's is a forecast.
- The service's date never goes back.
- Of equally good households, the one that has been eligible longest is invited, and then the one
  that registered first. One that reduces no shortage isn't invited, and one that does is invited even
  if it adds to a surplus elsewhere.
- An offer stands even if the targets or the household's profile change. The service sends no mail:
  a household sees its offer when it signs in.
- The wait after a declined or lapsed offer shows as `resting`. Withdrawing from an open offer
  counts as letting it lapse.
- A household's routes ignore `idempotency-key`. Repeating an accept, decline, resume or volunteer
  gets 409, and `GET /household` shows whether the first one was saved.
- Only a household that's on the panel can pause. The head of a household has to be 18 to 130.
- A group that has no target has a target of 0. A household can only choose a region that's in the
  targets, but may keep one that has been dropped.
- An early retirement counts in the month of the household's first day off the panel. If it's
  canceled, or the household withdraws first, it no longer counts. Withdrawals and ends of term never do.
- The turnover limit can't be lowered below the early retirements of this month or of a later one.
- A round of retirements only runs when a manager asks, and takes effect that day. It takes the
  longest-serving first. It doesn't count offers, or count or retire members who are paused, have a
  retirement planned or leave within the lookahead.
- The limits are 200,000 accounts, 1,000 regions, 5,000 households in a round and 60 months in a forecast.
  A region's name can have 64 bytes. A round whose households' histories pass 64 MiB gets 413, until a
  manager runs smaller ones. That takes thousands of households that edited their profiles daily as members.
