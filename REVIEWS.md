# Reviews

## 2027-01-08, of 54bd06e: no bug found

Tried on the built server:
- 80 random launches against a separate model, comparing the answers to applying, withdrawing,
  rejecting and taking back, and all results and changes after each of 970 departures. The server
  was often killed just as a draw was due. Nobody had two places.
- Odd dates, percentages, names, identity numbers, field names, paths and cursors.
- Strangers on the administrators' routes, repeats with an idempotency key, taking back in a race
  with a rival application, changing a password, and adding and removing an administrator.
- A second server on the same data, a data file cut short, and the three earlier releases' stores.
- Two launches of 100,000 in one queue, with kills during the draw and during departures. A draw took
  under two seconds, and a departure about 0.3.

Not tried: a clock that's set back, a full disk, or a memory limit.

### For the owner to decide
These follow README.md and NOTES.md, but can hurt a household. Each was seen, and the worst is first.

1. **A stranger can cost a waiting household its flat, for good.** V is first on a waiting list. Eve
   makes an account and lists V's NRIC in another launch. V's result gives no warning. A holder
   declines, and V is `passed_over`. Rejecting Eve's application as false doesn't bring V back.
   Should an application that nobody has checked be enough to pass someone over?
2. **A stranger can keep a household out of a ballot.** Eve lists V's NRIC first, so V gets 409
   `already_applied`. If Eve is rejected only after closing, V gets 409 `closed`, and has no
   application for an officer to restore. Should an officer be able to admit V until `draws_at`?
3. **A stranger can block the taking back of a rejection** (the first question in NOTES.md). A is
   rejected, and Eve lists A's NRIC in another launch. Taking back gets 409 `already_applied`.
   Rejecting Eve needn't end it: she sent the same form again, it stood at once, and taking back was
   refused again. Should a rejected form stand again without an officer?
4. **A search doesn't find a rejected application.** A is rejected for "No payslip", and brings it.
   Searching for A's NRIC gets 404, as if A had never applied. To take the rejection back, the officer
   needs A's account id, or has to page through the whole list. Should a search show rejected ones?
5. **The operator can draw again.** A copy of the data from before `draws_at` drew with another seed,
   and nothing published beforehand shows which draw was the first.
6. **The largest queue takes about four departures a second.** Of 400 disqualifications sent at once,
   all of waiting households, 121 were saved and 279 got 503 within 30 seconds, and changed nothing.
   Another household's application wasn't held up. Is that enough for the day of the results?
