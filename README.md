# Rotating Audience Panel

An audience measurement firm relies on a *panel* of volunteer households that should resemble the
population. This HTTP service keeps that panel balanced, while limiting how long anyone stays on it.
Managers say how many households of each kind they want, the service invites the ones that are needed
most, and analysts can ask who was a member on any day.

## How it works

- Each household is in three *groups*: one for its region, one for its size (1, 2, 3, 4 or 5+), and one for
  the age of its head (18-34, 35-49, 50-64 or 65+). A group's *target* is how many members it should have.
  A group that's below its target has a *shortage*, and the *shortfall* is the sum of all the shortages.
- A household opens an account, and gives its *profile*: its region, size and head's year of birth. It then
  waits in the *pool*, where it's *eligible* to be invited.
- Every hour, a *round* of invitations makes *offers* to the waiting households that fill the most shortages.
  An unanswered offer counts as a filled place. The service sends no mail, so a household sees its offer when
  it signs in.
- A household that accepts begins a *stay* on the panel, which lasts for a *term* at most. It then has to
  *rest* before it goes back into the pool. It may *pause* its stay, or *withdraw* from the panel and the pool
  at once. On the day that it withdraws from a stay, it can *undo* that.
- With a *lookahead*, a round counts the members as of so many days ahead, so that they're replaced before
  they leave.
- A manager can cut a stay short with an *early retirement*. The *turnover limit* is how many of those a
  calendar month may have. Withdrawals and ends of term don't count against it.
- Households that join together leave together. A *rotation* plans early retirements to spread those
  departures over more months.
- The *staff* have three roles. Analysts read reports, managers also run the panel, and admins can also demote
  other managers and admins.

## Running it

Build the server, and start it with the name and password of its first admin:

    stet build
    ADMIN_NAME=root ADMIN_PASSWORD='a long password' tmp/main

It listens on 127.0.0.1:8080 and keeps its data in data/. `HOST`, `PORT` and `DATA` change those.

In another shell, sign in as root, and open an account for Ann:

    api() { route=$1; shift; curl -s -w '\n' "127.0.0.1:8080$route" "$@"; }
    token() { sed 's/.*"token":"\([^"]*\)".*/Authorization: Bearer \1/'; }
    root=$(api /login --json '{"name":"root","password":"a long password"}' | token)
    ann=$(api /signup --json '{"name":"ann","password":"another password"}' | token)

Each command below is followed by what it prints, though your id and dates will differ. Root wants two
households in the north, and Ann joins the pool:

    api /targets -H "$root" -X PUT --json '{"regions":{"north":2}}'
    # {"regions":{"north":2},"sizes":{},"ages":{}}
    api /household -H "$ann" -X PUT --json '{"region":"north","size":2,"birth_year":1950}'
    # {"id":"m066484c73c04f635cc797676e21b0a59","region":"north","size":2,"birth_year":1950,
    #  "status":"waiting","answer_by":null,"resumes_on":null,"stays":[],"recorded_withdrawals":[]}

Root runs a round without waiting for the hour, and Ann accepts her offer. `leaves_on` is her first day off
the panel, and `rested_on` is the first day that she could return.

    api /invitations -H "$root" --json '{}'
    # {"households":["m066484c73c04f635cc797676e21b0a59"]}
    api /household/accept -H "$ann" -X POST
    # {"id":"m066484c73c04f635cc797676e21b0a59","region":"north","size":2,"birth_year":1950,
    #  "status":"member","answer_by":null,"resumes_on":null,
    #  "stays":[{"joined_on":"2027-01-08","leaves_on":"2029-01-07","ending":"term_over","rested_on":"2030-01-07"}],
    #  "recorded_withdrawals":[]}

She's now in today's membership:

    api /membership/$(date -u +%F) -H "$root"
    # {"date":"2027-01-08","is_final":false,
    #  "members":[{"household":"m066484c73c04f635cc797676e21b0a59","region":"north","size":"2","age":"65+"}],"next":null}

## Settings

| Setting | Default | Meaning |
|-|-|-|
| `max_stay_days` | 730 | The term of a stay that begins from now on |
| `rest_days` | 365 | The rest that follows such a stay, however it ends |
| `offer_days` | 14 | How long an offer stays open after the day that it's made |
| `reinvite_days` | 30 | The wait after an offer is declined or lapses |
| `lookahead_days` | 0 | The lookahead |
| `monthly_turnover_limit` | 0 | The turnover limit |
| `invites_hourly` | true | Whether rounds of invitations run by themselves |
| `rotation_min_stay_days` | 180 | The shortest stay that a rotation may leave a member |
| `rotation_notice_days` | 30 | How many days ahead a rotation's retirements must be, at least |

## Routes

A new account has the role `household`, and each role in the table can do all that the ones above it can. The
routes for an `admin` are the same as for a manager.

| Role | Route | What it does |
|-|-|-|
| anyone | `POST /signup`, `/login` | Opens an account or signs in, with a `name` and a `password`, and returns a session's `token` |
| | `GET /healthz` | Says `ok` if the server is answering, even when it can't save anything |
| household | `POST /logout` | Ends this session |
| | `GET /regions` | Lists the regions to choose from |
| | `PUT /household` | Joins the waiting pool, or changes `region`, `size` and `birth_year` |
| | `GET /household` | Shows its stays, any offer, and its status: `waiting`, `invited`, `member`, `paused`, `resting` or `withdrawn` |
| | `POST /household/accept`, `/decline` | Answers its offer |
| | `POST /household/pause`, `/resume` | Pauses with `{"until":DATE}`, the first day back, or with `{}` until it resumes |
| | `POST /household/withdraw`, `/volunteer` | Leaves the panel and the pool at once, or goes back into the pool |
| | `POST /household/undo-withdrawal` | Goes on with the stay that a withdrawal ended today |
| analyst | `GET /membership/DATE` | Lists that day's valid members, with their groups on that day |
| | `GET /balance` | Shows each group's target, members, open offers and shortfall |
| | `GET /forecast?months=12` | Counts each month's ends of term and early retirements, including this month's so far, and the members and shortfall at its end if nobody joins |
| | `GET /departures?through=DATE` | Lists who is due to leave, when and why |
| | `GET /policy`, `/targets` | Shows the settings, or the targets |
| manager | `PUT /targets` | Replaces all of the targets, with counts for `regions`, `sizes` and `ages` |
| | `PATCH /policy` | Changes any of the settings above |
| | `GET /households?status=invited` | Lists households, with their accounts' names |
| | `POST /invitations` | Runs a round of invitations now, with `{}` or `{"limit":N}` |
| | `POST /retirements` | The same, for a round that retires members whom none of their groups needs |
| | `DELETE /households/ID/offer` | Takes back an open offer, or gets 409 `no_offer` |
| | `PUT`, `DELETE /households/ID/retirement` | Plans an early retirement with `{"leaves_on":DATE}`, or cancels it |
| | `POST /rotation` | Spreads out the departures, with `{"max_departures":N}` and an optional `limit` |
| | `GET /rotation?max_departures=N` | Previews that, with the same optional `limit`, and saves nothing |
| | `DELETE /rotation` | Cancels up to 5,000 retirements that rotations planned and that are still to come, soonest first |
| | `POST /households/ID/withdrawal` | Withdraws a household, with `{"reason":"asked"}` if it asked to leave, or `"gone"` if it no longer exists |
| | `GET /roles` | Lists each analyst, manager and admin, with its `name` and `role` |
| | `PUT /roles` | Gives the account `name` a `role`. Only an `admin` can make an admin, or demote a manager or an admin. Nobody can change their own role |

A list takes `limit` (up to 10,000) and `cursor`, and goes on until its `next` is null. A round takes at most
5,000 households, and a forecast has at most 60 months. A refusal is `{"error":…,"message":…}`.

**Sessions.** A session lasts 30 days. An account keeps at most 20, and one more ends the least recently used.
An account can sign in 20 times a day, not counting wrong passwords. After that, `/login` gets 429 until
midnight UTC.

**Days.** Days are in UTC, and look like 2027-03-01. The service's date follows the clock, but never goes back.
A day's membership has `is_final` from just after its midnight, and a later day's is a forecast. On a full disk,
a day doesn't become final by itself.

**Targets.** `PUT /targets` replaces all of the targets, so send the ones that you want to keep too. A group
that's left out has a target of 0, and new households can't choose a region that's left out.

**Taking back an offer.** A household whose offer is taken back hasn't declined, so it has no wait. It's
`waiting` at once, and counts as eligible from that day. The next round may invite it again, so correct a
mistaken target first.

**Recording a withdrawal.** A withdrawal that a manager records does what the household's own would do that day.
It stays in the household's `recorded_withdrawals` for good, oldest first, with `on` and `reason`. The managers'
routes add `by`, the name of the account that recorded it. If the household has already withdrawn, nothing is saved.

Send it with an `idempotency-key` header, so that a retry can't cancel the household's undo. Once a request has
recorded a withdrawal, a repeat under its key changes nothing. It gets the first reply for 24 hours, as on the
managers' other routes. After that, it gets 409 `already_done` if the household has come back.

**Undoing a withdrawal.** A household can take back a withdrawal that ended its stay, its own or a recorded one,
until midnight UTC. The same stay goes on, with any pause or planned retirement that it had, even if the household
has since volunteered or withdrawn again. A new profile, the records and other households' offers all stand. With
no such stay, or if an older release saved the withdrawal, the reply is 409 `nothing_to_undo`. It's 409
`over_turnover_limit` if the month of the stay's planned retirement no longer has room for it.

## Spreading out the departures

A rotation moves members out of *crowded* months, in which more than `max_departures` stays end by term or by
retirement. Say that five households are due to leave on 2029-03-30. The turnover limit binds rotations too, and
starts at 0, so raise it first:

    api /policy -H "$root" -X PATCH --json '{"monthly_turnover_limit":2}'
    api '/rotation?max_departures=2' -H "$root"
    api /rotation -H "$root" --json '{"max_departures":2}'

The preview and the rotation give the same reply, here with shorter ids:

    {"retirements":[{"household":"m5","leaves_on":"2029-02-28"},
                    {"household":"m4","leaves_on":"2029-02-28"},
                    {"household":"m3","leaves_on":"2029-01-30"}],
     "months":[{"month":"2029-01","before":0,"after":1},
               {"month":"2029-02","before":0,"after":2},
               {"month":"2029-03","before":5,"after":2}],
     "excess":0}

It takes the crowded months in order, and moves their members to the same day of the nearest earlier
month that has room. Each time, it picks the member whose worst-hit group has lost the smallest share in
that month, and then the one that joined last, and then registered last. A paused member can be moved, and
one with a retirement planned can't. `excess` is how many departures above the maximum are left, in all.
One rotation moves at most `limit` members, which is 5,000 unless you lower it.

`GET /departures` marks these retirements with `by_rotation`. Planning one again by hand clears that, so
`DELETE /rotation` then leaves it alone.

## What to watch for

- *Second accounts.* Anyone may sign up, and the service checks no identities. A household that opens a
  second account looks like a new one, so it can skip its rest, or be on the panel twice. No account can
  be removed, and one address may open 600 an hour. It could take all 200,000 in two weeks, which would
  shut out new staff too.
- *False profiles.* Profiles are taken on trust, so a household that claims to be in scarce groups can
  jump the line. Checking profiles and identities is the firm's job.
- *A clock that's set ahead* is taken for downtime, so every term, rest and offer that would have ended
  by then does end. Once the clock is put right, the service's date stands still until the real one
  catches up. Only restoring a backup undoes that.
- *A long lookahead* makes the panel larger than its targets, since members overlap with their
  replacements. One of half a term can double it, and a longer one can multiply it many times.
- *A rotation doesn't check whether the pool holds replacements.* It retires members early even if nobody
  is waiting to take their places, so look at `GET /households?status=waiting` first.
- *A disk that stays full.* Signing up, in and out, withdrawing and small changes by staff then share a
  reserve of about 1 MB. It lasts for about 1,000 sign-ins or sign-ups, or about 4,000 withdrawals of
  households with short histories, or 1,500 if managers record them under idempotency keys. After that,
  withdrawals get 507 too, until you make room. One account's sign-ins take 50 days to use it up, but 50
  accounts can do it in a day, and one address's sign-ups in an hour.
- *Too little memory.* 256 MB was enough for 200,000 households with three stays each. With too little,
  sign-ins and withdrawals fail, and `GET /healthz` still says `ok`.
- *Large rotations.* With 200,000 households, a round takes about 0.1 s. If all are due to leave on one day, in
  1,000 regions, a rotation of 5,000 takes 1 to 3 s, and canceling it about 0.2 s. Withdrawals and other
  changes wait that long.

**To replace an admin whose password is lost or has leaked,** have another admin make it a `household`
with `PUT /roles`. That applies from its next request, even in a session that it already has, and no restart
undoes it. A new `ADMIN_PASSWORD` alone does nothing, so if there's no other admin:
1. Restart the server with a new password, and an `ADMIN_NAME` that no account has. That adds an admin.
2. Sign in as that one, and demote the old one. Until then the old one can demote the new one, so after a
   leak, let nobody else reach the server meanwhile.

After demoting an admin or a manager, look in `GET /roles` for accounts that it appointed. They keep their roles.

## What's proved, and what's only tested

`stet prove` checks the proofs, which cover every input. `stet test --scripts` runs the tests, which cover the
cases that they try. The proofs trust the library that stores the data, and go by the service's date and the
caller's account and role. Those marked † start from an empty store, and nothing checks older data for them.
The server also checks the rules in src/state.stet on every change, and saves none that breaks one.

**Proved of every change that's saved,** by any route or by the hourly round:
- *Terms.* A stay begins on the day that it's saved, keeps that day's term and rest, and never outlasts its term.
- *Rests.* No household returns before its rest is over. One that's on the panel, is resting or has withdrawn
  gets no offer. None is both invited and a member.†
- *Turnover.* Neither this month nor a later one has more early retirements than the limit.†
- *The past.* Nothing changes who was a member on an earlier day, or a member's profile on that day.
- *Choices.* Only a household itself sets its profile, accepts, declines, pauses, resumes, undoes or volunteers.
- *Records.* Anyone else who withdraws a household is a manager or an admin, and adds a record in their own name
  that never changes. A household never gets two records with the same manager and key.
- *Offers.* Only a manager or an admin takes one back, and that changes only the offer and the wait.

**Proved of each action,** but not of the route that calls it:
- *Joining and pausing.* Accepting an open offer makes a household a member for its term. Pausing takes it out of
  the membership, and resuming puts it back.
- *Leaving.* No rule can refuse a withdrawal.† It ends the membership and any offer at once, and an undo puts
  the stay back exactly as it was.
- *Invitations.* Each household that a round picks fills as many shortages as any eligible one that's left, and a
  tie goes to the first in line. A round only stops at its limit, or when nobody would help.
- *Rotations.* Each member that's moved gets the minimum stay and the notice, and only its stay's end changes. No
  month is filled past `max_departures`, or emptied below it. Short of the `limit`, a month only stays crowded if
  none of its members could move. Canceling only gives moved members their full terms back.

**Only tested:**
- *Routes.* Each lets in the right roles, accepts what it should, runs the right action and shows the result. It
  saves nothing if it refuses. A household can't see another.
- *Accounts.* The tests cover signing in, its limits, changing roles and listing the staff.
- *Time.* The date follows the clock, the hourly round runs, and pauses and waits end when they should.
- *Who is chosen.* The tests cover a household's groups and place in line, which surplus members are retired,
  which member a rotation moves where, and that canceling finds them all.
- *Reports.* The tests cover all that analysts read, and a rotation's `months` and `excess`.
- *Retries.* A record holds its request's key, and a repeat gets the first reply.
- *Storage.* Saved changes survive a crash, and older data opens. A withdrawal is saved on a full disk while the
  reserve lasts, and one account can't use that up in a day.

The figures above for the reserve and for memory were measured by hand.
