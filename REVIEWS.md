# Reviews

Gaps 2, 10, 12 and 13 below have since been closed, and so has the part of 15 about taking back offers.

## 2027-01-07, at 06e045a (after undos were added)
**No bug found.**

### What was tried
- *A new model of the rules,* against a copy of the server that had a movable clock and one core: 30,000
  random steps, on 20 panels of 20 households, with a kill and a restart at each change of date. They
  included 839 undos, 1,179 moves by rotations and 273 surplus retirements. The households, the rounds,
  the rotations and the reports all agreed with it.
- *The built server:* odd JSON, names, regions, dates and cursors; strangers; repeated idempotency keys;
  600 withdrawals, undos and volunteerings from eight callers at once, and then a kill; and an undo on each
  side of a real midnight.
- *200,000 members,* with three stays each, and up to 100,000 planned retirements. No request took over
  0.5 s, and eight 60-month forecasts at once took 1 s.
- *The data folder:* shared by two servers, reached by a link, emptied, halved, and with a bit changed. Each
  worked or was refused. A cut through the last change dropped that change, and the log said so.
- *A simulated full disk,* across midnight and restarts, and with a household that had 720 days of edits.
- *Five slips planted in the routes,* such as a withdrawal that first cancels a planned retirement, and a
  rotation that's given too high a maximum. All passed `stet prove`, though README.md called those rules
  proved "for every route". The real routes have none of them.

### For the owner to decide
Each was seen, and could hurt someone. README.md or NOTES.md already allows all but the last two.
1. **A household can lose its undo through no fault of its own,** and then rests for a year.
   - Ann has a retirement planned, and is withdrawn. A manager lowers the turnover limit, or her place in
     that month is filled. Her undo gets 409 `over_turnover_limit` (NOTES.md's open question). The manager
     can't cancel her retirement to help (409 `no_retirement`), and neither the refusal nor
     `GET /households` says which month needs room.
   - On a full disk her withdrawal gets 200, and her undo gets 507. Once there's room the next day, it gets
     `nothing_to_undo`.
2. **A manager's retry cancels an undo.** A manager records a withdrawal, Ann takes it back, and the same
   request arrives again with the same `idempotency-key`. She's withdrawn again, with a second record. Her
   undo got 200, so she has no reason to look again before midnight.
3. **A stranger can stop everyone from leaving while the disk is full.** After 1,150 sign-ups from one
   address in about an hour, all 21 households that tried to withdraw got 507.
4. **A second account skips the rest.** Bo withdraws, signs up again, and is a member that same day. If he
   then takes back the first account's withdrawal, he's on the panel twice.
5. **One wrong clock ends every term and rest.** It was set 1,200 days ahead for one sign-in, and put
   right. A household that had joined that morning was invited again, and the date stayed in 2030.
6. **Lowering `max_stay_days` shortens no stay.** Members stayed on past the new maximum.
7. **A long lookahead multiplies the panel.** A term of 10 days and a lookahead of 9 gave 10 members for a
   target of 1.
8. **A canceled rotation can still retire someone.** Cy is moved, and withdraws. `DELETE /rotation` finds
   nothing, and his undo brings the retirement back. That rotation also ran with nobody in the pool.
9. **Very long histories stop the hourly round.** With 5,000 waiting households that had each edited their
   profile daily for a term (written straight to the store), a round got 413. The hourly one kept failing,
   which only its log showed. A round of 1,000 worked.
10. **The forecast's first month leaves out those who have already left.** After 5,000 retirements that
    day, it gave `early_retirements` 0. The turnover limit and a rotation's `months` both count them, and
    README.md only says that it "counts each month's departures".
11. **On a full disk, a day doesn't become final by itself.** Yesterday's `is_final` was still false at
    09:00, where NOTES.md says "from just after its midnight". That errs on the safe side.

## 2027-01-08, at 9e09763 (the same code, where the first review didn't look)
**No bug found.**

### What was tried
All of it ran on the built server, except where it says "simulated".
- *Older releases:* five were built, from e3f9f6e to 93a9c7d, and wrote random data. It was upgraded from
  each, and through all five in turn. Sessions, households and reports were kept, and the old stays could be
  withdrawn from and taken back. Going back worked until a member withdrew, and was then refused with nothing lost.
- *Accounts:* promotions and demotions, a role sent with a sign-up, changed `ADMIN_` settings, sign-ins that
  share an idempotency key, a password guesser, and 20 sign-ups at once for the last 5 of 200,000 accounts.
- *Memory:* 200,000 households under limits from 1 GB down to 56 MB. Down to 112 MB, it was also asked for up
  to 400 large reports at once. Some were refused, but it never crashed, and withdrawals took about 2 s at most.
- *Old panels:* 200,000 households, with up to 130 stays or 312 pauses each (written straight to the store).
  The hourly round, rotations and reports worked, and so did repeating a round of 5,000 under its key.
- *Paging:* yesterday's 99,860 members were read 77 times during about 5,900 accepted writes, and never differed.
- *Failed writes:* withdrawals got 507 and changed nothing, even after a kill. Writes then worked with no restart.
- *Simulated:* the hourly round came back after a wrong clock was put right, and after a full disk. The reserve
  survived restarts and another program's taking all free space. One account's sign-ins used it up in 52 days.

### For the owner to decide
These are numbered on from the first review's. Each was seen, and could hurt someone.

12. **An admin can never be shut out.** Root makes Eve an admin. Demoting her gets 403 `outranked`, whether
    root, a new `ADMIN_NAME` or Eve herself asks. A restart with a new `ADMIN_PASSWORD` leaves the old password
    working, and the new one gets 401. So an admin who leaves the firm, or whose password leaks, keeps full
    control for good. NOTES.md rules out removals and resets, but doesn't say that the role is permanent.
13. **A demoted manager can keep a way in.** Mia makes a second account a manager, and is then demoted. That
    account is still a manager, and no route lists the staff.
14. **A household can jump the line with a false profile.** Bo claims three scarce groups, and is invited
    ahead of Ann, who fills two. He changes to groups that have no target, and accepts. With the default
    turnover limit, retiring him gets 409.
15. **A mistyped target can't be put right once a round has run.** A target of 20 was corrected to 2, and all
    20 households could still accept. No route takes back an offer, short of recording a false withdrawal.
    Also, `PUT /targets` with only `sizes` drops every region, and new households then get `bad_region`.
16. **A manager's wrong id still costs an invited household its place.** As the ticket asks, its undo gets
    `nothing_to_undo`. Once it volunteers, it's `resting`, and isn't shown until when.
17. **A household with no session can be kept from signing in,** and so from leaving or undoing by itself.
    - While someone guessed at its password from the same address, its right password got 429 on all 8 tries.
      From another address, it worked.
    - Bo signs in and out 20 times, and a manager then withdraws him. He gets 429 until midnight, which is
      just when his undo runs out.
18. **Short of memory, nobody can leave, and `/healthz` still says `ok`.** With 55 MB in use, sign-ins got 503
    under `STET_MEMORY=80M`, and withdrawals got 507 under `72M`. The log warns at the start, but README.md
    doesn't say how much memory to give it. With 256 MB, everything that was tried worked for 200,000 households
    with three stays each. With 130 stays each, the server took 2.3 GB.
19. **A manager's round can run out of CPU time on a very old panel.** With 200,000 households of 130 stays
    each, `POST /invitations` with `{}` got 422 `over_cpu`. A round of 1,000 worked, and so did the hourly one.
