# Notes

## Open questions
None.

## Rules that must always hold
1. The rounded quotas and the general places add up exactly to the flats offered, and a launch gives
   no more places than it has flats.
2. A household or a person takes at most one place, across all launches, and nobody appears in two
   applications for a launch. So no application is accepted or stands again, and no household moves
   up, while another application, in any launch, takes its account or one of its people.
3. At the draw, and among those still in the queue after every departure, a reserved place goes only
   to a household that has declared that it qualifies, and is released to the general pool only when
   no reshuffling could fill it. Nobody behind me gets a place that I could have had, and no flat is
   left over while I wait.
4. I never lose my place because another household leaves.
5. While I wait, no application that another account sends, or that stands again, can cost me my turn.
6. Only my household and the administrators can see my application and its result, and only
   administrators can search for applications, whether standing or rejected.
7. A launch only goes forward, and is drawn once, on terms that never change.
   - After closing, its applications can only be rejected or have that taken back. Once it has told a
     household `closed`, it never again accepts an application, a replacement or a withdrawal.
   - Its applications are fixed from `draws_at`, and one that's rejected then is never drawn. Nobody
     can know the queue while a rejection can still be made or taken back.
   - Its seed and positions are final. Its results change only when a household leaves the queue,
     which is for good.
8. A departure and its refilling are saved together or not at all, and a listed change never changes.
9. Only an administrator takes back a rejection, and that never changes what my household declared.
10. Removing a launch never loses a standing application.
11. An administrator's account can't apply.
12. Once I change my password, neither the old one nor any earlier token works. An administrator
    who is removed is shut out for good.

## Other rules

### Accounts
- A wrong `old_password` gets 403. An account has ten wrong tries to begin with, and earns another
  every 30 seconds. With none left it gets 429, even for the right password. After five wrong tries
  from one address, the next ones are also held back to one every 1.5 seconds.
- A new password needs at least 8 characters and can't be a well-known one, as when joining.
- An address may make 600 accounts at once, and then 600 an hour.
- A removed administrator's login gets 403 `shut_out`, and their name stays taken. The last one can
  be removed too. Removing one undoes nothing that they did.

### Launches and closing
- A launch has up to 50 flat types, and a flat type up to 10,000 flats and 16 quotas. A name has up to
  100 characters.
- A quota's percentage is above 0, with up to two decimals, and a flat type's add up to at most 100.
- A launch is open from when it's set up until just before `closes_at`, and can't be closed early.
- A late request, even an administrator's, saves the closing if that hasn't been done, and its 409 then
  has an `x-partly-done` header. It gets 503 if the clock is set back before that's saved.
- Setting the clock back to before `draws_at` gives more time for review only if the server hadn't
  yet chosen the seed.

### Applications and review
- A household has one application in a launch, for one flat type, with up to 12 people.
- A person is known by their NRIC or FIN, which has to be in capitals with the right check letter.
- An account may send 30 applications at once, and then 30 an hour. Beyond that it gets 429.
- A launch has up to 100,000 standing applications. While it's full, a household that has none gets
  409, even to replace a rejected one. A withdrawal or a rejection makes room.
- A rejected application shows its household the latest reason, which has up to 500 characters.
- Once a rejection is taken back, no route shows that it was made, or who took it back.

### The draw and departures
- Shares are rounded by largest remainder, with the general pool as one of them. A tie goes to the
  quota that's listed first, and to any quota before the general pool. A quota may round to nothing.
- A household's quotas are tried in the launch's order, whatever order it declared them in.
- One flat type's spare flats don't pass to another's applicants.
- The seed is chosen at `draws_at`. A queue is in ascending order of SHA-256 of `SEED:HOUSEHOLD`, so
  whoever has the results can check it.
- A flat type's totals are public after the draw, however few applied for it.
- A flat that's given up is offered in the order that the draw would give it. So if it's a reserved
  one, a household that qualifies can be passed over before one that's ahead of it and doesn't.
- A household that has moved up is told so for as long as it holds a place. One is told that it was
  moved between quotas only while every refilling has first seated it where the draw did.
- A household's application doesn't show that it has left the queue, even in a list or a search.

### Saved data that today's rules would refuse
Earlier releases accepted these.
- Applications that share an account or a person are each drawn, and can each win. One can't be
  replaced while another takes its account or people. A holder is never passed over.
- An application that lists a waiting household's person stands, but can't be sent again while the
  household waits. If both wait, neither account can list that person again until the other has left
  its queue.
- An administrator's application stands until it's withdrawn or rejected, and can't be replaced. They
  get 403 for taking back its rejection, though another administrator can do that.
