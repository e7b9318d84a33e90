# Notes

## Open questions
- **Does "names are compared exactly" cover the names of accounts?** Joining and logging in ignore
  capitals, so `Tan` and `tan` are one account. `REMOVE_ADMIN` can't be undone, so it needs the name
  just as it was set up: `OFFICER` doesn't remove `officer`, and logs the warning.
- **Should there be a way to give a place up?** Here there's none, since results are final. So a
  winner who declines the flat can never apply again. Nor can a person whose number a stranger
  listed in a winning application, unless that was rejected before the draw.

## Rules that must always hold
1. My household takes at most one place in a launch, which gives no more places than it has flats.
2. Nobody appears in two applications for a launch, and no application is accepted while another,
   in any launch, takes its account or one of its people.
3. A reserved place goes only to a household that has declared that it qualifies, and is released to
   the general pool only when no reshuffling could fill it.
4. The rounded quotas and the general places add up exactly to the flats offered.
5. Nobody behind me in the queue gets a place that I could have had, and no flat is left over while
   I wait.
6. Only my household and the administrators can see my application and its result.
7. A launch is drawn once: its terms never change, its applications can only be rejected after
   closing and are fixed from `draws_at`, and its results are final.
8. An application that's rejected after closing is never drawn, and nobody can know the queue while
   applications can still be rejected.
9. No application that's sent can give a household or a person a second place, in any launch.
10. Removing a launch never loses a standing application.
11. Once I change my password, neither the old one nor any earlier token works. An administrator
    who is removed is shut out for good.
12. An administrator's account can't apply.

## Other rules
- An account is one household. It has one application in a launch, for one flat type.
- A launch is open from when it's set up until just before `closes_at`, and can't be closed early.
  Setting the clock back doesn't reopen it.
- A rejection can't be taken back, so one that's made after closing is final even if it's a mistake.
- A person is known by their NRIC or FIN, which has to be in capitals with the right check letter.
- A rejected application stays visible to its household with the reason, and isn't drawn. Its people
  are free to apply again, and the household may replace it before closing.
- Applications and places that an earlier release let overlap stay as they are, so each of those
  applications is drawn and can win. One can't be replaced while another takes its account or people.
- A quota's percentage is above 0, with up to two decimals, and a flat type's add up to at most 100.
- Shares are rounded by largest remainder, with the general pool as one of them. A tie goes to the
  quota that's listed first, and to any quota before the general pool. A quota may round to nothing.
- A household is seated in the first of its quotas that has room, in the launch's order. Others are
  moved only if none has.
- One flat type's spare flats don't pass to another's applicants.
- The seed is chosen at `draws_at`. A queue is in ascending order of SHA-256 of `SEED:HOUSEHOLD`, so
  whoever has the results can check it.
- A flat type's totals are public after the draw, however few applied for it.
- A launch has up to 100,000 standing applications. While it's full, a household that has none gets
  409, even to replace a rejected one. A withdrawal or a rejection makes room.
- A launch has up to 50 flat types, a flat type up to 10,000 flats and 16 quotas, and an application
  up to 12 people. A name has up to 100 characters, and a rejection's reason 500.
- An account may send 30 applications at once, and then 30 an hour. Beyond that it gets 429.
- An address may make 600 accounts at once, and then 600 an hour.
- A wrong `old_password` gets 403, and after five of them an account has one try every 30 seconds.
  A new password needs at least 8 characters and can't be a well-known one, as when joining.
- A removed administrator's login gets 403 `shut_out`, and their name stays taken. The last one can
  be removed too. Their launches and rejections stay.
- An administrator's application that an earlier release saved stands until it's withdrawn or
  rejected. It can't be replaced.
