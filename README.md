# Rotating Audience Panel

An HTTP service that keeps a panel of volunteer households close to its targets for region,
household size and age. Members leave when their term ends, rest, and go back into the waiting pool.
Every hour, the service invites the households that fill the most shortages.

## Running it

    stet build
    ADMIN_NAME=root ADMIN_PASSWORD='a long password' tmp/main

It listens on 127.0.0.1:8080 and keeps its data in data/. `HOST`, `PORT` and `DATA` change those.
In another shell:

    token() { sed 's/.*"token":"\([^"]*\)".*/Authorization: Bearer \1/'; }
    api=127.0.0.1:8080
    root=$(curl -s $api/login --json '{"name":"root","password":"a long password"}' | token)
    ann=$(curl -s $api/signup --json '{"name":"ann","password":"another password"}' | token)

    curl $api/targets -H "$root" -X PUT --json '{"regions":{"north":2},"sizes":{"5+":1},"ages":{"65+":1}}'
    curl $api/household -H "$ann" -X PUT --json '{"region":"north","size":2,"birth_year":1950}'
    curl $api/invitations -H "$root" --json '{}'
    curl $api/household/accept -H "$ann" -X POST
    curl $api/membership/$(date -u +%F) -H "$root"
    curl "$api/forecast?months=3" -H "$root"

**To replace an admin whose password is lost or has leaked,** have another admin make it a `household`
with `PUT /roles`. That applies from its next request, even in a session that it already has, and no restart
undoes it. A new `ADMIN_PASSWORD` alone does nothing, so if there's no other admin:
1. Restart the server with a new password, and an `ADMIN_NAME` that no account has. That adds an admin.
2. Sign in as that one, and demote the old one. Until then the old one can demote the new one, so after a
   leak, let nobody else reach the server meanwhile.

After demoting an admin or a manager, look in `GET /roles` for accounts that it appointed. They keep their roles.

**Whoever runs it should watch for these:**
- *Second accounts.* Anyone may sign up, and the service checks no identities. A household that opens a
  second account looks like a new one, so it can skip its rest, or be on the panel twice. No account can
  be removed, and one address may open 600 an hour. It could take all 200,000 in two weeks, which would
  shut out new staff too.
- *A clock that's set ahead* is taken for downtime, so every term, rest and offer that would have ended
  by then does end. Once the clock is put right, the service's date stands still until the real one
  catches up. Only restoring a backup undoes that.
- *A long lookahead* makes the panel larger than its targets, since members overlap with their
  replacements. One of half a term can double it, and a longer one can multiply it many times.
- *A rotation doesn't check whether the pool holds replacements.* It retires members early even if nobody
  is waiting to take their places, so look at `GET /households?status=waiting` first.
- *A disk that stays full.* Signing up, in and out, withdrawing and small changes by staff then share a
  reserve of about 1 MB. It lasts for about 1,000 sign-ins or sign-ups, or about 4,000 withdrawals of
  households with short histories, or 1,500 if managers record them under idempotency keys. After that,
  withdrawals get 507 too, until you make room. One account's sign-ins take 50 days to use it up, but 50
  accounts can do it in a day, and one address's sign-ups in an hour.

## Routes

Anyone can `POST /signup` and `/login` with a `name` and a `password`, and then `/logout`. Each role
can do all that the ones above it can. Dates look like 2027-03-01. A list takes `limit` (up to
10,000) and `cursor`, and goes on until its `next` is null. A refusal is `{"error":…,"message":…}`.

A session lasts 30 days. An account keeps at most 20, and one more ends the least recently used. An account can
sign in 20 times a day, not counting wrong passwords. After that, `/login` gets 429 until midnight.

Days are in UTC. A day's membership has `is_final` from just after its midnight, and a later day's is a forecast.
On a full disk, a day doesn't become final by itself.

`PUT /targets` replaces all of the targets, and a group that it leaves out has a target of 0. A round takes at most
5,000 households, and a forecast has at most 60 months. The service sends no mail: a household sees its offer when it
signs in.

| Role | Route | What it does |
|-|-|-|
| household | `GET /regions` | Lists the regions to choose from |
| | `PUT /household` | Joins the waiting pool, or changes `region`, `size` and `birth_year` |
| | `GET /household` | Shows its stays, any offer, and its status: `waiting`, `invited`, `member`, `paused`, `resting` or `withdrawn` |
| | `POST /household/accept`, `/decline` | Answers its offer |
| | `POST /household/pause`, `/resume` | Pauses with `{"until":DATE}`, the first day back, or with `{}` until it resumes |
| | `POST /household/withdraw`, `/volunteer` | Leaves the panel and the pool at once, or goes back into the pool |
| | `POST /household/undo-withdrawal` | Goes on with the stay that a withdrawal ended today |
| analyst | `GET /membership/DATE` | Lists that day's valid members, with their groups on that day |
| | `GET /balance` | Shows each group's target, members, open offers and shortfall |
| | `GET /forecast?months=12` | Counts each month's ends of term and early retirements, including this month's so far, and the members and shortfall at its end if nobody joins |
| | `GET /departures?through=DATE` | Lists who is due to leave, when and why |
| | `GET /policy`, `/targets` | Shows the settings |
| manager | `PUT /targets` | Sets counts for `regions`, `sizes` (1, 2, 3, 4, 5+) and `ages` (18-34, 35-49, 50-64, 65+) |
| | `PATCH /policy` | Changes any of the settings below |
| | `GET /households?status=invited` | Lists households, with their accounts' names |
| | `POST /invitations` | Runs a round of invitations now, with `{}` or `{"limit":N}` |
| | `POST /retirements` | The same, for a round that retires members whom none of their groups needs |
| | `DELETE /households/ID/offer` | Takes back an open offer, or gets 409 `no_offer` |
| | `PUT`, `DELETE /households/ID/retirement` | Plans an early retirement with `{"leaves_on":DATE}`, or cancels it |
| | `POST /rotation` | Spreads out the departures, with `{"max_departures":N}` and an optional `limit` |
| | `GET /rotation?max_departures=N` | Previews that, with the same optional `limit`, and saves nothing |
| | `DELETE /rotation` | Cancels up to 5,000 retirements that rotations planned and that are still to come, soonest first |
| | `POST /households/ID/withdrawal` | Withdraws a household, with `{"reason":"asked"}` if it asked to leave, or `"gone"` if it no longer exists |
| | `GET /roles` | Lists each analyst, manager and admin, with its `name` and `role` |
| | `PUT /roles` | Gives the account `name` a `role`. Only an `admin` can make an admin, or demote a manager or an admin. Nobody can change their own role |

A household whose offer is taken back hasn't declined, so it has no wait. It's `waiting` at once, and counts
as eligible from that day. The next round may invite it again, so correct a mistaken target first.

A withdrawal that a manager records does what the household's own would do that day, so the turnover
limit doesn't apply. It stays in the household's `recorded_withdrawals` for good, oldest first, with `on`
and `reason`. The managers' routes add `by`, the name of the account that recorded it. If the household
has already withdrawn, nothing is saved.

Send it with an `idempotency-key` header, so that a retry can't cancel the household's undo. Once a request has
recorded a withdrawal, a repeat under its key changes nothing. It gets the first reply for 24 hours, as on the
managers' other routes. After that, it gets 409 `already_done` if the household has come back.

A household can take back a withdrawal that ended its stay, its own or a recorded one, until midnight UTC.
The same stay goes on, with any pause or planned retirement that it had, even if the household has since
volunteered or withdrawn again. A new profile, the records and other households' offers all stand. With no
such stay, or if an older release saved the withdrawal, the reply is 409 `nothing_to_undo`. It's 409
`over_turnover_limit` if the month of the stay's planned retirement no longer has room for it.

| Setting | Default | Meaning |
|-|-|-|
| `max_stay_days` | 730 | The term of a stay that begins from now on |
| `rest_days` | 365 | The rest that follows such a stay, however it ends |
| `offer_days` | 14 | How long an offer stays open after the day that it's made |
| `reinvite_days` | 30 | The wait after an offer is declined or lapses |
| `lookahead_days` | 0 | Members are counted as of this many days ahead, so that they're replaced before they leave |
| `monthly_turnover_limit` | 0 | The most early retirements in a calendar month |
| `invites_hourly` | true | Whether rounds of invitations run by themselves |
| `rotation_min_stay_days` | 180 | The shortest stay that a rotation may leave a member |
| `rotation_notice_days` | 30 | How many days ahead a rotation's retirements must be, at least |

The *shortfall* is the sum, over all groups, of how far each is below its target. An unanswered
offer counts as a filled place.

## Spreading out the departures

Households that join together leave together. A *rotation* plans early retirements, so that no month has
more than `max_departures` stays that end by term or by retirement. Say that five households are due to
leave on 2029-03-30. The turnover limit binds rotations too, and starts at 0, so raise it first:

    curl $api/policy -H "$root" -X PATCH --json '{"monthly_turnover_limit":2}'
    curl "$api/rotation?max_departures=2" -H "$root"
    curl $api/rotation -H "$root" --json '{"max_departures":2}'

The preview and the rotation give the same reply, here with shorter ids:

    {"retirements":[{"household":"m5","leaves_on":"2029-02-28"},
                    {"household":"m4","leaves_on":"2029-02-28"},
                    {"household":"m3","leaves_on":"2029-01-30"}],
     "months":[{"month":"2029-01","before":0,"after":1},
               {"month":"2029-02","before":0,"after":2},
               {"month":"2029-03","before":5,"after":2}],
     "excess":0}

It takes the crowded months in order, and moves their members to the same day of the nearest earlier
month that has room. Each time, it picks the member whose worst-hit group has lost the smallest share in
that month, and then the one that joined last, and then registered last. A paused member can be moved, and
one with a retirement planned can't. `excess` is how many departures above the maximum are left, in all.
One rotation moves at most `limit` members, which is 5,000 unless you lower it.

`GET /departures` marks these retirements with `by_rotation`. Planning one again by hand clears that, so
`DELETE /rotation` then leaves it alone.

## What's checked

The proofs take the store's own code on trust. They go by the service's date, and by the caller's account
and role. That the date follows the clock, and that signing in finds the right account and role, are only tested.

**Proved of every change that's saved,** by any route or by the hourly round
- *Terms.* A stay begins on the day that it's saved. It keeps the term and the rest that were in force then.
  No stay is longer than its term, and a household is only a member during a stay.
- *Rests.* No household returns before its rest is over. One that's on the panel, is resting or has
  withdrawn gets no offer. No household is both invited and a member.
- *Turnover.* Neither this month nor a later one has more early retirements than the limit, even when the
  limit is lowered. A stay only ends before its term by an early retirement or a withdrawal.
- *The past.* The service's date never goes back. Nothing changes who was a member on an earlier day, or a
  member's profile on that day. A stay's end is never moved to a day that has passed. A stay that has ended
  never changes, unless a withdrawal is taken back on the day that it was made.
- *Answering for oneself.* Only a household itself registers, sets its profile, accepts, declines,
  pauses, resumes, takes back a withdrawal or volunteers.
- *Recorded withdrawals.* Anyone else who withdraws a household is a manager or an admin. That's an ordinary
  withdrawal, plus one record with that day's date and their own name. No record is added in any other way,
  or is ever changed or removed. A household never gets a second record with the same manager and key. That a
  record holds its request's key, and that a repeat gets the first reply, are only tested.
- *Taking back offers.* Only a manager or an admin can end another household's offer, or end any offer and leave
  the household eligible that day. Unless it's a recorded withdrawal, that changes only the offer and the wait.

**Proved of each action.** These proofs stop short of the routes. It's only tested that a route runs just
the right action, with the values that were sent, saves the result and shows it, and saves nothing if it refuses.
- *Joining.* Accepting an open offer makes a household a member for each day of its term.
- *Taking back an offer.* This works just when the offer is open. The household then has none, and if it has
  rested and hasn't withdrawn, it's `waiting`, and in line from that day.
- *Pauses.* Pausing takes a household out of the membership until its first day back. Resuming puts it back
  at once. That a pause ends by itself is only tested.
- *Leaving.* No rule can refuse a withdrawal. The household loses any offer, leaves the pool, and isn't a
  member from that day on.
- *Undos.* An undo puts the stay back exactly as it was before the withdrawal. The household is no longer
  withdrawn, and nothing else about it changes.
- *Invitations.* A group's shortage is its target, less its open offers and its members at the end of the
  lookahead. Each household that a round picks fills as many shortages as any eligible one that's left, and
  a tie goes to the first in line. A round only stops at its limit, or when nobody would help. Those that it
  picks get offers, and no other household is changed. Only a round can make an offer. A household's groups,
  its place in line, and that it becomes eligible when it should, are only tested.
- *Rotations.* A rotation only moves members that have no retirement planned, each to the same day of an
  earlier month, or to the last day of a shorter one. Each gets the minimum stay and the notice. It changes
  only when and why the stays that it reports will end. It fills no month past `max_departures`, and empties
  none below that. Unless it reaches its `limit`, it only leaves a month crowded if none of that month's
  members could go to one that has room. Which member goes to which month, and the reply's `months` and
  `excess`, are only tested.
- *Canceling rotations.* This only gives back the full terms of members that a rotation had moved, and that
  haven't left. That it finds them all, in order, is only tested.

Three proofs start from an empty store: the turnover limit, that no household is both invited and a
member, and that any household can withdraw. Nothing checks older data for those when the server starts.

**Also checked on every change,** which isn't saved if it breaks one: the rules in src/state.stet, on
the date, the past, new stays, making and taking back offers, answering for oneself, withdrawals' records and
keys, a rotation's minimum stay and notice, and the turnover limit.

**Only tested**
- The reports, the choice of surplus members, that the hourly round runs, and what survives a crash.
- That pausing, resuming, planning a retirement, a rotation and an undo are accepted when they should be.
- That a withdrawal is saved on a full disk, while the reserve lasts. Running short of memory has only been
  tried by hand.
- That, apart from signing up, in and out, no route lets a household store a second row, or save more
  than one withdrawal on a full disk.
- The limit on sign-ins, and that others can leave on a full disk after one account has tried 1,500.
  How long the reserve lasts was measured by hand, on a simulated disk.
- That data from before withdrawals could be recorded, or from before rotations, still opens, and that
  an older release's withdrawal can't be taken back.
- Who may use each route, which is tried for every route and every role.
- Who may change whose role, which is tried for every combination. That one admin is left when two demote each
  other at once, that an admin can be demoted on a full disk, and that `GET /roles` lists all the staff.
- That a household can't see another. Its replies are compared with and without another household's
  registering, moving, accepting or withdrawing. Whether it's invited does depend on the others, and so
  does whether a month has room for its undo.
- Rounds of invitations and of retirements, offers taken back, pauses, withdrawals, undos, planned retirements,
  the forecast and each day's membership are compared with a plain model, with a lookahead and across a new year.
- Rotations and their canceling are compared with another plain model, on panels of up to 40 households.
- test/run.stet runs the built server with 200,000 households, where a round takes about 0.1 s.
- test/crowded.stet has all 200,000 due to leave on one day, in 1,000 regions. A rotation of 5,000 then
  takes 1 to 3 s, and canceling it about 0.2 s. Withdrawals and other changes wait that long.
