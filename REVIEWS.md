# Reviews

## 2027-01-08, of 54bd06e: no bug found

Tried on the built server:
- 80 random launches against a separate model, comparing the answers to applying, withdrawing,
  rejecting and taking back, and all results and changes after each of 970 departures. The server
  was often killed just as a draw was due. Nobody had two places.
- Odd dates, percentages, names, identity numbers, field names, paths and cursors.
- Strangers on the administrators' routes, repeats with an idempotency key, taking back in a race
  with a rival application, changing a password, and adding and removing an administrator.
- A second server on the same data, a data file cut short, and the three earlier releases' stores.
- Two launches of 100,000 in one queue, with kills during the draw and during departures. A draw took
  under two seconds, and a departure about 0.3.

Not tried: a clock that's set back, a full disk, or a memory limit.

### For the owner to decide
These follow README.md and NOTES.md, but can hurt a household. Each was seen, and the worst is first.

1. **A stranger can cost a waiting household its flat, for good.** V is first on a waiting list. Eve
   makes an account and lists V's NRIC in another launch. V's result gives no warning. A holder
   declines, and V is `passed_over`. Rejecting Eve's application as false doesn't bring V back.
   Should an application that nobody has checked be enough to pass someone over?
2. **A stranger can keep a household out of a ballot.** Eve lists V's NRIC first, so V gets 409
   `already_applied`. If Eve is rejected only after closing, V gets 409 `closed`, and has no
   application for an officer to restore. Should an officer be able to admit V until `draws_at`?
3. **A stranger can block the taking back of a rejection** (the first question in NOTES.md). A is
   rejected, and Eve lists A's NRIC in another launch. Taking back gets 409 `already_applied`.
   Rejecting Eve needn't end it: she sent the same form again, it stood at once, and taking back was
   refused again. Should a rejected form stand again without an officer?
4. **A search doesn't find a rejected application.** A is rejected for "No payslip", and brings it.
   Searching for A's NRIC gets 404, as if A had never applied. To take the rejection back, the officer
   needs A's account id, or has to page through the whole list. Should a search show rejected ones?
5. **The operator can draw again.** A copy of the data from before `draws_at` drew with another seed,
   and nothing published beforehand shows which draw was the first.
6. **The largest queue takes about four departures a second.** Of 400 disqualifications sent at once,
   all of waiting households, 121 were saved and 279 got 503 within 30 seconds, and changed nothing.
   Another household's application wasn't held up. Is that enough for the day of the results?

## 2027-01-08, of 4a67b65: two small bugs

Neither loses data or gives a flat wrongly. Tried on the built server, where the review above didn't:
- A clock that's set back around closing and the draw, or that leaps ahead and is put right.
- A disk that refuses every write, over closing, the draw and a departure. Writes got 507, and the
  draw ran once there was room. The clock and the disk were faked for the server's process.
- 100,000 real accounts that applied over HTTP, under limits from 110 to 900 MB. A draw that had no
  room finished once the limit was raised. With no limit, one departure passed over 99,998 in four
  seconds. Four queues of 25,000 that need long chains of moves took under a second for a departure.
- 1,500 racing departures and applications, in launches that shared their waiting households. Nobody
  had two places or lost one, and the lists of changes had just those who left.
- The data folder reached by a link, and deleted, swapped or overwritten while in use. The server
  refused writes within two seconds, and logged why.
- The rate limits across cores, 210 of the largest launches due together, and 1,200 strangers who
  tried to fill the memory with idempotency keys. Real households could still apply and be drawn.

### Bugs
1. **A departure fails with the memory that README.md asks for, and not with the status it gives.**
   - Input: 100,000 accounts apply for one type of 10,000 flats, with three people each and no quota.
     After the draw, the 90,000 who wait apply in a second launch. Restart with `STET_MEMORY=480M`,
     and the log says that 201 MB is used and that writes stop at 360. A holder declines.
   - Right: 204. The data is under half of the limit, 159 MB is spare, and README.md says that a
     departure "needs up to 150 MB, and gets 507 if there's no room".
   - Seen: 500 `unsure`, "it may have been done", at each try, and nothing was saved. At 440M it's 503
     `unavailable`, and 500M works. With 16 quotas each, it still failed with 176 MB spare.
   - README.md's "about 50 MB" for those applications misleads too. They took 66 MB, their accounts
     53 more and their results 26, and it doesn't mention those two.
2. **Setting the clock back can reopen a launch that has answered `closed`.**
   - Input: a launch has a later `draws_at`, and the disk is full as `closes_at` passes. Two seconds
     later, A applies and gets 409 `closed`. Set the clock back a minute, free the disk, and apply again.
   - Right: 409 `closed`. NOTES.md says "Setting the clock back doesn't reopen it", and README.md
     lists "A launch is never reopened" as proved. Neither has an exception.
   - Seen: 200. It's the same with a sound disk if the clock goes back at the very moment of closing,
     but not 50 ms later. A server that was down over closing, and started with its clock set back,
     accepted an application too. The launch had no seed yet, so nobody could know the queue.

### For the owner to decide
These add to the six above. Each follows README.md and NOTES.md and was seen, and the worst is first.

7. **A stranger who knows an NRIC can learn its result.** Eve lists it in any open launch. Before the
   draw she gets 409, so she knows that its person has applied. Afterward she gets 409 for a holder
   and 200 for one who waits. The only applicant for a flat type also has its quota shown in the
   public totals, as when `single parents` has `filled: 1`. Is either too much to tell?
8. **A household can change its form after an officer has checked it.** An officer lists F's
   application, which has no quota. Before closing, F sends one with another person and quota X, and
   wins X. The list gives no time or version, so only a check after closing can be relied on, and by
   default there's no time for one. Should an application show when it was last sent?
9. **Putting an officer's mistake right can cost a household its turn.** W waits in one launch, and is
   rejected in a second. That's taken back, without W being asked. A holder in the first declines, and
   W is `passed_over` for good, in return for a mere chance in the second. Should W get to choose?
10. **One officer can erase a launch after closing.** They reject each application and remove the
    launch. Its households then get 404 with no reason, and no rejection can be taken back. The log
    names the officer and the launch, but not the households. Should a closed launch be removable?
11. **A restore lets a removed administrator back in.** With a copy from before `REMOVE_ADMIN`, their
    old token listed the applications again. Should the operator keep a list to apply at each start?
