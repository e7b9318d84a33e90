# Notes

## Open questions
None.

## Rules that must always hold
1. My household takes at most one place in a launch, which gives no more places than it has flats.
2. Nobody appears in two applications for a launch, and no application is accepted while another,
   in any launch, takes its account or one of its people.
3. A reserved place goes only to a household that has declared that it qualifies, and is released to
   the general pool only when no reshuffling could fill it.
4. The rounded quotas and the general places add up exactly to the flats offered.
5. While I'm in the queue, nobody behind me gets a place that I could have had, and no flat is left
   over while I wait.
6. Only my household and the administrators can see my application and its result.
7. A launch is drawn once: its terms never change, after closing its applications can only be
   rejected or have that taken back, they're fixed from `draws_at`, and its seed and positions are
   final. Its results change only when a household leaves the queue, which is for good.
8. An application that's rejected when `draws_at` comes is never drawn, and nobody can know the queue
   while a rejection can still be made or taken back.
9. No application that's sent, or that stands again, can give a household or a person a second
   place, in any launch.
10. Removing a launch never loses a standing application.
11. Once I change my password, neither the old one nor any earlier token works. An administrator
    who is removed is shut out for good.
12. An administrator's account can't apply.
13. I never lose my place because another household leaves.
14. Moving up never gives a household or a person a second place, in any launch.
15. After every departure, the draw's rules on quotas, released places and turns (3 and 5) hold among
    those still in the queue.
16. A departure and its refilling are saved together or not at all, and a listed change never changes.
17. Only an administrator takes back a rejection, and that never changes what my household declared.
18. While I wait, no application that another account sends, or that stands again, can cost me my turn.
19. Only administrators can search, for rejected applications too.
20. A launch that has told a household `closed` never again accepts an application, a replacement or
    a withdrawal.

## Other rules
- An account is one household. It has one application in a launch, for one flat type.
- A launch is open from when it's set up until just before `closes_at`, and can't be closed early.
- A late request, even an administrator's, saves the closing if that hasn't been done, and its 409 then
  has an `x-partly-done` header. It gets 507 if there's no room for that, and 503 if the clock has just
  been set back.
- Setting the clock back to before `draws_at` gives more time for review only if the server hadn't
  yet chosen the seed.
- Once a rejection is taken back, no route shows that it was made, or who took it back.
- A person is known by their NRIC or FIN, which has to be in capitals with the right check letter.
- A rejected application stays visible to its household with the reason, and isn't drawn. Its people
  are free to apply again, and the household may replace it before closing.
- An administrator gets 403 for taking back the rejection of their own application, which only an
  earlier release could have saved. Another administrator can take it back.
- Applications and places that an earlier release let overlap stay as they are, so each of those
  applications is drawn and can win. One can't be replaced, or move up, while another takes its
  account or people. A holder is never passed over.
- An application that an earlier release accepted with a waiting household's person stands, and can
  still get that household passed over. It can't be sent again while the household waits. If both
  wait, neither account can list that person again until the other has left its queue.
- A quota's percentage is above 0, with up to two decimals, and a flat type's add up to at most 100.
- Shares are rounded by largest remainder, with the general pool as one of them. A tie goes to the
  quota that's listed first, and to any quota before the general pool. A quota may round to nothing.
- A household is seated in the first of its quotas that has room, in the launch's order. Others are
  moved only if none has.
- One flat type's spare flats don't pass to another's applicants.
- The seed is chosen at `draws_at`. A queue is in ascending order of SHA-256 of `SEED:HOUSEHOLD`, so
  whoever has the results can check it.
- A flat that's given up is offered in the order that the draw would give it. So if it's a reserved
  one, a household that qualifies can be passed over before one that's ahead of it and doesn't.
- A household that has moved up is told so for as long as it holds a place. One is told that it was
  moved between quotas only while every refilling has first seated it where the draw did.
- An application that has left is still shown to its household, and listed and found for
  administrators. Only its result says that it has left.
- A flat type's totals are public after the draw, however few applied for it.
- A launch has up to 100,000 standing applications. While it's full, a household that has none gets
  409, even to replace a rejected one, and so does taking back a rejection. A withdrawal or a
  rejection makes room.
- A launch has up to 50 flat types, a flat type up to 10,000 flats and 16 quotas, and an application
  up to 12 people. A name has up to 100 characters, and a rejection's reason 500.
- An account may send 30 applications at once, and then 30 an hour. Beyond that it gets 429.
- An address may make 600 accounts at once, and then 600 an hour.
- A wrong `old_password` gets 403, and after five of them an account has one try every 30 seconds.
  A new password needs at least 8 characters and can't be a well-known one, as when joining.
- A removed administrator's login gets 403 `shut_out`, and their name stays taken. The last one can
  be removed too. Their launches and rejections stay.
- An administrator's application that an earlier release saved stands until it's withdrawn or
  rejected. It can't be replaced.
