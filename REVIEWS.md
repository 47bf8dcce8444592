# Reviews

## 2027-01-07, at 06e045a (after undos were added)
**No bug found.**

### What was tried
- *A new model of the rules,* against a copy of the server that had a movable clock and one core: 30,000
  random steps, on 20 panels of 20 households, with a kill and a restart at each change of date. They
  included 839 undos, 1,179 moves by rotations and 273 surplus retirements. The households, the rounds,
  the rotations and the reports all agreed with it.
- *The built server:* odd JSON, names, regions, dates and cursors; strangers; repeated idempotency keys;
  600 withdrawals, undos and volunteerings from eight callers at once, and then a kill; and an undo on each
  side of a real midnight.
- *200,000 members,* with three stays each, and up to 100,000 planned retirements. No request took over
  0.5 s, and eight 60-month forecasts at once took 1 s.
- *The data folder:* shared by two servers, reached by a link, emptied, halved, and with a bit changed. Each
  worked or was refused. A cut through the last change dropped that change, and the log said so.
- *A simulated full disk,* across midnight and restarts, and with a household that had 720 days of edits.
- *Five slips planted in the routes,* such as a withdrawal that first cancels a planned retirement, and a
  rotation that's given too high a maximum. All passed `stet prove`, though README.md called those rules
  proved "for every route". The real routes have none of them.

### For the owner to decide
Each was seen, and could hurt someone. README.md or NOTES.md already allows all but the last two.
1. **A household can lose its undo through no fault of its own,** and then rests for a year.
   - Ann has a retirement planned, and is withdrawn. A manager lowers the turnover limit, or her place in
     that month is filled. Her undo gets 409 `over_turnover_limit` (NOTES.md's open question). The manager
     can't cancel her retirement to help (409 `no_retirement`), and neither the refusal nor
     `GET /households` says which month needs room.
   - On a full disk her withdrawal gets 200, and her undo gets 507. Once there's room the next day, it gets
     `nothing_to_undo`.
2. **A manager's retry cancels an undo.** A manager records a withdrawal, Ann takes it back, and the same
   request arrives again with the same `idempotency-key`. She's withdrawn again, with a second record. Her
   undo got 200, so she has no reason to look again before midnight.
3. **A stranger can stop everyone from leaving while the disk is full.** After 1,150 sign-ups from one
   address in about an hour, all 21 households that tried to withdraw got 507.
4. **A second account skips the rest.** Bo withdraws, signs up again, and is a member that same day. If he
   then takes back the first account's withdrawal, he's on the panel twice.
5. **One wrong clock ends every term and rest.** It was set 1,200 days ahead for one sign-in, and put
   right. A household that had joined that morning was invited again, and the date stayed in 2030.
6. **Lowering `max_stay_days` shortens no stay.** Members stayed on past the new maximum.
7. **A long lookahead multiplies the panel.** A term of 10 days and a lookahead of 9 gave 10 members for a
   target of 1.
8. **A canceled rotation can still retire someone.** Cy is moved, and withdraws. `DELETE /rotation` finds
   nothing, and his undo brings the retirement back. That rotation also ran with nobody in the pool.
9. **Very long histories stop the hourly round.** With 5,000 waiting households that had each edited their
   profile daily for a term (written straight to the store), a round got 413. The hourly one kept failing,
   which only its log showed. A round of 1,000 worked.
10. **The forecast's first month leaves out those who have already left.** After 5,000 retirements that
    day, it gave `early_retirements` 0. The turnover limit and a rotation's `months` both count them, and
    README.md only says that it "counts each month's departures".
11. **On a full disk, a day doesn't become final by itself.** Yesterday's `is_final` was still false at
    09:00, where NOTES.md says "from just after its midnight". That errs on the safe side.
