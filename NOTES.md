# Notes

## Open questions
None.

## Rules that must always hold
1. No household stays past its maximum term.
2. No household returns before its rest is over.
3. Each invitation goes to an eligible household that most reduces the current shortfall, with
   unanswered offers counted as filled places.
4. Planned early retirements never exceed the monthly turnover limit.
5. Anyone may leave at once.
6. The membership of a day that has ended never changes.
7. A household can't see another household. Apart from rule 8, nobody makes a choice for a household.
8. A household is only withdrawn by itself, or by a manager or admin whose record of it is kept for good.
   A recorded withdrawal leaves the same membership, pool, rest and turnover count as the household's own
   would, and takes effect only once if it's repeated under its key.
9. Only the household itself undoes a withdrawal, and only on the day that it was made. An undo that's
   accepted leaves the stay exactly as it was just before the withdrawal, and one that's refused changes nothing.
10. A rotation never gives a household less than the minimum stay or the notice, and changes nothing but the
    leaving dates that it reports. It never adds a departure to a month that has `max_departures` already, or
    takes one from a month that has that many or fewer. Unless it reached its `limit`, it leaves a month
    crowded only if none of its members could be moved.
11. Only a manager or an admin takes back an offer, and that changes no stay, rest or profile.
12. An admin can shut out any other member of staff, and the last admin can never be demoted.

## Other rules

### Accounts and profiles
- No password can be reset.
- Signing up isn't one of an account's 20 sign-ins a day. A restart sets every account's count back to 0.
- A household's age is the one that its head reaches in that calendar year. A profile has to give an age
  of 18 to 130, and a size of 1 to 99.
- A household can only choose a region that's in the targets, but may keep one that has been dropped.

### Days and stays
- A day's membership is as it stands at the end of that day, so the day of joining counts, and the day of
  leaving or pausing doesn't. A rest is counted from the day of leaving.
- A paused household doesn't hold its place, and its term keeps running. With a lookahead, it counts if
  it's back by then. Only a household that's on the panel can pause.

### Invitations
- Of equally good households, the one that has been eligible longest is invited, and then the one
  that registered first. One that reduces no shortage isn't invited, and one that does is invited even
  if it adds to a surplus elsewhere.
- An offer stands even if the targets or the household's profile change.
- The wait after a declined or lapsed offer shows as `resting`. Withdrawing from an open offer
  counts as letting it lapse.
- A manager whose account is also a household can take back its own offer.

### Departures
- A departure counts in the month of its `leaves_on`. A household with two stays that end in one month counts
  twice. One that has already left counts in the groups that it has today.
- An early retirement no longer counts against the turnover limit if it's canceled, or the household withdraws first.
- The turnover limit can't be lowered below the early retirements of this month or of a later one.
- A round of retirements only runs when a manager asks, and takes effect that day. It takes the
  longest-serving first. It doesn't count offers, or count or retire members who are paused, have a
  retirement planned or leave within the lookahead.
- A rotation's retirement stands if the household pauses, resumes or changes its profile. `DELETE /rotation`
  needs no notice, and takes back no offer to a replacement.

### Undos and retries
- An undo goes by the service's date. It brings back a rotation's retirement, even if that's now nearer than
  the notice, or `DELETE /rotation` ran meanwhile, and another `DELETE /rotation` cancels it. One that the
  turnover limit refused works if a manager makes room that day. On a full disk it gets 507, since the reserve
  is kept for leaving.
- An idempotency key belongs to one account, and a household's routes ignore it: repeating an accept, decline,
  resume, volunteer or undo gets 409, and `GET /household` shows whether the first one was saved. A request to
  record a withdrawal counts as new if it has no key, or if its first try found the household already
  withdrawn. So those can withdraw a household that has since come back.

### Limits
- The lookahead only has to be less than the maximum stay.
- There can be 1,000 regions, and a region's name can have 64 bytes.
- A round whose households' histories pass 64 MiB gets 413, until a manager runs smaller ones. That takes
  thousands of households that edited their profiles daily as members. The same goes for a rotation, and for
  `DELETE /rotation` until enough are canceled by hand.
