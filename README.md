# Public Flat Ballot

This is an HTTP service that runs the ballot for new public flats in Singapore. An administrator sets
up a *launch*, which offers flats of several types and reserves shares of them for *quotas*, such as
first-time buyers. Households apply privately, and may qualify for several quotas. The service then
draws a random queue, and fills the quotas without wasting a place that an eligible household could
use. Each household gets its position and an explanation.

## Trying it

You need `stet`, curl 7.82 or later, and GNU `date`. Build the server and start it, from this folder:

```sh
stet build
ADMIN_NAME=officer ADMIN_PASSWORD='a long password' tmp/main
```

**Leave it running, and open another terminal.** There, these commands set up a launch that closes in
ten seconds, apply as one household, and read that household's result:

```sh
api=http://127.0.0.1:8080
field() { sed "s/.*\"$1\":\"\([^\"]*\)\".*/\1/"; }

officer=$(curl -s $api/login --json '{"name":"officer","password":"a long password"}' | field token)
launch=$(curl -s $api/launches --oauth2-bearer $officer --json '{
  "name": "Tengah", "closes_at": "'$(date -u -d '+10 seconds' +%FT%TZ)'",
  "flat_types": [{"name": "4-room", "flats": 10, "quotas": [
    {"name": "first-time", "percent": 45}, {"name": "near parents", "percent": 30}]}]}' | field id)

tan=$(curl -s $api/join --json '{"name":"tan","password":"another long one"}' | field token)
curl -s -X PUT $api/launches/$launch/application --oauth2-bearer $tan --json '{
  "flat_type": "4-room", "quotas": ["first-time", "near parents"],
  "people": [{"name": "Tan Mei Ling", "nric": "S1234567D"}]}' > /dev/null

sleep 12
curl -s $api/launches/$launch/result --oauth2-bearer $tan
```

They print the result:

```json
{"household": "m06…", "flat_type": "4-room", "position": 1, "outcome": "reserved", "quota": "first-time",
 "explanation": "You drew number 1 of 1 for 4-room flats. You have a place in the first-time quota."}
```

Press Ctrl-C in the first terminal to stop the server. It keeps its data in the folder ./data, so
delete that before you run the example again.

## What you can rely on

Stet proves some rules for every input before the program ships. Others are checked each time that
the data changes, and the rest are only tested.

- **It's proved that the draw keeps the rules on places.** They add up to the flats, each application
  gets one result, a reserved place goes only to a household that declared its quota, and none is
  released while any reshuffling could fill it. The rules on reserved places are also proved of the
  new outcomes that are worked out when a household leaves.
- **It's proved that no route breaks the main rules on applications.** Nobody is accepted while
  another application takes them, nobody applies after closing, and a launch is drawn only once.
- **It's proved that another household's data doesn't change what you read** of your own application,
  your own result or the totals, apart from your waiting number.
- **Each change is checked as it's saved,** so that the totals match the results and no household
  loses its place because another leaves.
- **Much else is only tested.** That includes signing in, what the replies and explanations say, that
  the queue is random, crashes and races, speed, memory, and opening older data.

[The full account](#whats-proved-and-whats-only-tested) is at the end. To run the proofs and the tests,
use `stet prove --thorough` and then `stet test --thorough --scripts`, which can take half an hour. A
plain `stet test` takes a few.

## How the ballot works

Each household has one account, and applies until the launch's `closes_at`. Administrators may reject
applications, and take rejections back, until its `draws_at`. That's the same time unless the launch
gives a later one, so give one to have time for checking the last applications. An application
*stands* unless it's rejected, and a household can replace a rejected one until closing. At `draws_at`
the standing ones are drawn, for each flat type:

1. The applicants are put in a random queue.
2. In that order, each is seated in a quota that it qualifies for. Earlier households are moved
   between their own quotas if that makes room, but never lose their place.
3. Reserved places that are still empty join the general pool, which goes to the first households
   without a place. The rest form a waiting list.

A result's `outcome` is `reserved` with a `quota`, `general`, or `waiting` with a `waiting_number`.
For a household that has left, it's `declined`, `disqualified` with a `reason`, or `passed_over`.

A household takes one place across all launches. An application's account and people are *taken*
while it stands in a launch whose results aren't published, and while it holds a place. No other
application that has one of them is accepted, and nor can its rejection be taken back.

After the results, a household that holds a place or waits can decline, or be disqualified. It leaves
the queue for good, and takes nobody from then on. The flat type's results become what the draw would
give those still in its queue, so a holder may move between its quotas, or into one, but never loses
its place. The seed and the positions stay as drawn. A waiting household that's taken when its turn
comes is *passed over*, and leaves the queue too.

**A waiting number isn't the order of moving up.** A reserved flat that's given up goes first to a
household that qualifies for it, so number 5 may move up before number 1.

While a household waits, no other account may list its people. Sending such an application, or taking
back its rejection, gets 409 `already_applied` until the household leaves the queue. So someone who
moves to another household needs the old one to decline, or be disqualified.

**Applying elsewhere can cost a waiting household its turn.** So can an administrator who takes back
its rejection in another launch, or a stranger's application that an older version accepted.
Withdrawing or rejecting that application later doesn't bring the turn back.

## Routes

Bodies and replies are JSON. Send the token from joining or logging in as `Authorization: Bearer TOKEN`.

| Who | Route | What it does |
|-|-|-|
| Anyone | `POST /join`, `POST /login` | Takes a `name` and a `password`, and returns a bearer `token` |
| | `GET /launches`, `GET /launches/:id` | Lists launches, newest first, or shows one with its quotas in whole places |
| | `GET /launches/:id/draw` | The draw's seed, how many places are now filled and released, and how many of the `applicants` have `departed` |
| | `GET /healthz` | Says whether the server is ready |
| Any account | `POST /password` | Takes JSON with an `old_password` and a `new_password`, ends all of its tokens, and returns a new `token` |
| | `POST /logout` | Ends the session |
| A household | `PUT`, `GET`, `DELETE /launches/:id/application` | Sends or replaces, shows, or withdraws its application. An administrator can't apply |
| | `GET /launches/:id/result` | Its position, outcome and explanation |
| | `POST /launches/:id/decline` | Gives up its place, or its turn on the waiting list |
| An administrator | `POST /launches`, `DELETE /launches/:id` | Sets up a launch, or before `draws_at` removes one that has no standing application, along with its rejected ones |
| | `GET /launches/:id/applications` | Lists the applications |
| | `POST /launches/:id/applications/search` | Finds the standing one that lists an `nric`. With `"rejected": true`, it returns a list of the rejected ones that do, in the order and pages of the list of applications |
| | `POST /launches/:id/applications/:household/rejection` | Rejects one before `draws_at`, with a `reason` |
| | `DELETE /launches/:id/applications/:household/rejection` | Takes that back before `draws_at`, so that it stands as it was last sent. It's refused if its account or one of its people is now taken, one of them waits in another household, or the launch is full |
| | `GET /launches/:id/results` | Lists each flat type's queue in order, with those who have left |
| | `POST /launches/:id/applications/:household/disqualification` | Takes a household out of its queue after the results, with a `reason` |
| | `GET /launches/:id/changes` | Lists who has left or moved up, oldest first |

A change has `at`, `household`, `flat_type` and an `event`: `declined`, `disqualified` with the `reason`
and the administrator's name in `by`, `passed_over` or `placed`. Moves of holders aren't listed.

A list has `items` and `next`. Pass that cursor as `?from=` for the next page. A page has 50 items,
unless you give a `limit` of up to 200. **The cursor of a search for rejected applications depends on
the NRIC, and goes in the URL, so keep such URLs private.**

A refusal has an `error` and a `message`. The ballot's own 409s are `closed`, `already_applied`,
`already_left`, `has_applications`, `not_drawn`, `not_rejected` and `rejected`, and a full launch's
is `conflict`. NOTES.md has the limits on sizes and rates, and the finer rules.

## Running it for real

The server listens on `HOST` and `PORT` (127.0.0.1:8080), and keeps its data in the folder `DATA`
(./data). Those files hold names and identity numbers unencrypted. To add another administrator,
start it with a new `ADMIN_NAME` that no account has. That doesn't remove the old one, and starting
it with a new `ADMIN_PASSWORD` doesn't change theirs. To shut one out for good, start it with
`REMOVE_ADMIN` set to their exact name, and check that the log says "is shut out". Any other name
only logs a warning.

### Memory

All of the data is also held in memory. **Give it a limit of twice its data, plus 300 MB,** which
leaves room for any draw, and for any *departure*, which is a household's declining or being
disqualified. The limit is `STET_MEMORY`, or else the machine's memory.

| Each | Takes up to |
|-|-|
| Account, with one session | 0.6 KB |
| Application, even a rejected one, of up to three people with ordinary names | 0.75 KB |
| Further person in it | 0.25 KB |
| Quota that it declares | Twice the bytes of the quota's name |
| Application that's as large as it can be | 13 KB |
| Result | 0.3 KB |
| Item in a list of changes | 0.3 KB |
| Write that has an `idempotency-key`, for a day | 0.5 KB, and its reply |

Say that 100,000 accounts apply with three people each, and the 90,000 who wait then apply in a second
launch. That needs `STET_MEMORY=800M`, or `1100M` if each declares 16 quotas with names of 20 letters.

With less, a draw may log `Memory`, and is tried again until you raise the limit. A departure may get
507, 503 `unavailable` or 500 `unsure`. It's saved whole or not at all, and after a 500 or no answer it
could be either. To find out, read the household's result, whose `outcome` is `declined` or
`disqualified` if it was saved. Or raise the limit and send it again: 204 saves it now, and 409
`already_left` means that the household had left.

### The rate of departures

Departures are saved one at a time, and other writes wait for them. In a queue of 100,000 we measured
about 45 a second without quotas, and 25 with sixteen. A slower machine may manage a third of that,
which still answers 40 at once within ten seconds. In a burst of hundreds, those that have waited
30 seconds get 503 and change nothing, so try them again. One departure took up to seven seconds to
pass over 90,000 households that were each taken by the last of twelve people.

## Its limits

- **Administrators check identity and eligibility by hand.** A false declaration that nobody has
  rejected by `draws_at` takes part in the draw, and stands until it's disqualified.
- **A stranger who lists a number first can keep its person out of a ballot,** or block the taking
  back of their rejection. The stranger can also send the form again after it's rejected, until closing.
- **A form can change until closing,** so only a check after that can be relied on.
- **One administrator can reject everyone and remove the launch,** at any time before `draws_at`.
- **A refusal may reveal that a person is taken or waits,** and so, over time, that they have applied
  or have left a queue. It doesn't say which, or in which launch. An account's tries are limited, but
  anyone can make more accounts.
- **Reserved places are given before general ones.** So a quota is a minimum for its group, and not
  an extra on top of what the group would win anyway.
- **Data is kept for good,** apart from a removed launch's, so memory fills up in the end. What's
  removed can stay in the store's files for a day, and stays in backups.
- **The operator is trusted with the seed and the backups.** Restoring a backup from before
  `draws_at` draws again with a new seed. A restore also undoes later departures, removals and
  changes of password.
- **The server has to see closing time pass.** Once a launch has answered `closed`, it never reopens.
  While nothing can be saved, a late request gets 507 instead. But a server that was down over closing,
  or had no room to save it, can't know of it if its clock is then set back, and takes applications.
- **Names are compared exactly,** so the quotas `a` and `A` are different. So is the name in
  `REMOVE_ADMIN`. Only joining and logging in ignore capitals.

## What's proved, and what's only tested

The proofs are about what's worked out and saved, and they trust Stet's store and job queue. That the
replies show it correctly is only tested. So are signing in, who counts as an administrator, and that
a valid request is accepted.

**Proved of the draw,** for each flat type, whenever the draw finishes:
- The rounded quotas and the general places add up exactly to the flats. Each of them is less than
  one flat from its exact share, and they're rounded by largest remainder, with ties as in NOTES.md.
- Each application gets one result, and nobody else gets any. Positions run 1, 2, 3 in the order of
  the households' hashes. How a hash is worked out is only tested.
- A reserved place goes only to a household that declared that quota, and no quota is overfilled.
- A household first sits in the first of its quotas that has room. If none has, earlier households
  are moved only if that seats it, and none of them loses its seat.
- A household misses a reserved place only if those ahead of it filled its quotas, and no reshuffling
  could seat it along with them.
- Just the empty reserved places are released, and no reshuffling could fill one of them.
- Nobody behind a waiting household has a general place, and waiting numbers are drawn as 1, 2, 3.
- Every flat is given out, unless every applicant has one, and no more places than flats are given.
- The totals count those outcomes, and account for every flat.

**Proved of running a draw:**
- The seed is 32 random bytes, chosen once as the draw begins.
- The draw uses that launch's saved terms and seed, and each of its standing applications once, with
  the flat type and the quotas that it declared.
- The draw saves only the results that it worked out, each for its own household, and hands on its
  own totals to be published. That it saves every result is checked as it runs.

**Proved of a departure,** as the new outcomes are worked out:
- They're worked out from the places of the leaver's flat type, and from the households that are saved
  as still in its queue, in their drawn order. That the leaver is taken out first, and that the rest
  come once each, are only tested.
- Among those who aren't passed over, they keep the draw's rules above on quotas, reshuffling,
  released places and turns. Every flat is given out, unless they all have one.
- Only a waiting household is chosen to be passed over. That it really is taken, and that its turn
  has come, are only tested.

That each household's new outcome is then saved, and that just the chosen ones are saved as passed
over, are only tested. That no holder loses its place is checked as it runs.

**Proved of every route and job:**
- Only an administrator adds or removes a launch. None is removed from `draws_at` on, or while it has
  a standing application.
- Only a household sends, replaces or withdraws its application, and only while the launch is open.
  Until closing, it can clear a rejection by sending the application again, even unchanged.
- Nobody else changes an application, except that an administrator may reject it or take that back,
  which leaves what it declared as it was. A removed launch's rejected ones are deleted.
- No rejection is made or taken back from `draws_at` on, or once the launch has a seed. So one that's
  rejected when the draw begins never stands again, even if the clock is set back.
- Taking a rejection back leaves that application standing, and changes no other.
- No application is accepted, or stands again, while another, in any launch, takes its account or one
  of its people.
- No application is accepted, or stands again, if it lists a person of a household that waits under
  another account.
- An administrator's account can't apply, or take back its own rejection.
- A standing application asks only for what its launch offers.
- A launch that's saved as closed is never reopened, and the answer `closed` is made only for a launch
  that's no longer open in the data. That no route words that answer for itself is only tested.
- A launch is drawn once, and has no seed before `draws_at`. Its terms and seed never change.
- An item in the list of changes is never edited or removed.

Those proofs rely on five small definitions that are only tested: when a launch is open, when its draw
is due, when an application stands, when a household waits, and when a result frees it to apply again.

**Proved of privacy:**
- Another household's saved application or result doesn't change what you get when you read your own
  application, your own result or the totals, even if that's a refusal. Nor does the list of changes.
- The one exception is your waiting number, which another's result can change, both in its field and
  in your explanation. That it's the right count is only tested.
- A household's saved data is opened only for that household, an administrator, the draw, a departure,
  finding who is taken or waits, or the store's own rules and indexes.

The totals and your own result do of course depend on who was in the draw, and who has left. The proof
says nothing of how long a reply takes, and trusts those three routes to pass on the real caller.

**Checked as it runs,** at every change to the data:
- No two households share a position.
- A result is saved during the draw, and changes only along with a departure from its launch. It's for
  a standing application, for its flat type, and in no quota that it didn't declare.
- A draw is published, or a departure saved, only if every standing application has its result, the
  positions have no gap, the totals count the saved results, no quota is overfilled and the right
  number of flats is given.
- A position never changes, and nor does the result of a household that has left.
- A holder loses its place only by declining or being disqualified. Only a household itself declines,
  and only an administrator disqualifies.
- Nobody moves up while another application takes its account or one of its people.
- A launch has at most 100,000 standing applications.

**Only tested:**
- The replies that show results and totals, against a plain model of the rules. That includes the
  waiting numbers, which are counted as they're read.
- That after each departure the results, the totals and the list of changes are just what drawing
  again gives, with those who are taken passed over one at a time.
- That the rules above together leave nobody with two places, over several launches with restarts and a
  clock that's set back.
- That a waiting household keeps its turn, whatever other accounts send and whatever of theirs is
  taken back.
- That a launch which has answered `closed` stays so, despite crashes, disk faults and a clock that's
  set back.
- That the two searches find just the listed applications that have a number, and only for
  administrators.
- That the holder who is moved to make room is the earliest that can be.
- Changing a password, and shutting an administrator out.
- That data which older versions of the server saved still opens and reads as it did. The samples in
  test/ include things that would now be refused, such as one household's places in two launches.
- The explanations: each sentence is checked against the other households' drawn results, and after
  a departure against a new draw's.
- That every order of the queue is about equally likely, and the check letters of identity numbers.
- That no other route, including applying, tells an outsider of a household's application, rejection
  or result, or of who has left and why. What does tell is the public totals, a change in your own
  result, whether a person that you list is taken or waits, and whether the launch is full.
- That a draw survives crashes, disk faults and races with late applications, rejections and their
  taking back.
- That a departure is saved whole or not at all, despite those faults and races with other launches.
- The largest launches, which the scripts in test/ run on the built server under a memory limit:
  - It draws 100,000 households of twelve, once with long chains of moves and once with the largest
    applications. Two of them then leave at once, within ten seconds.
  - One departure passes over 90,000 households within ten seconds.
  - A launch of 100,000 rejected applications is removed, and they're deleted despite a kill.
  - A rejection is taken back in a full launch, once there's room.
  - With 100,000 real accounts, 40 holders decline at once within ten seconds, for five ways of
    declaring quotas. One decline passes over all who wait, with the memory that's asked for above.
