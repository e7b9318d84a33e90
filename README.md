# Public Flat Ballot

An HTTP service that draws queue numbers for new public flats, and fills overlapping priority quotas
without wasting a place that an eligible household could use.

An administrator sets up a launch, and households apply until it closes. Then, for each flat type:

1. The applicants are put in a random queue.
2. In that order, each is seated in a quota that it qualifies for. Earlier households are moved
   between their own quotas if that makes room, but never lose their place.
3. Reserved places that are still empty join the general pool, which goes to the first households
   without a place. The rest form a waiting list.

## Running it

    stet build
    ADMIN_NAME=officer ADMIN_PASSWORD='a long password' tmp/main

It listens on `HOST` and `PORT` (127.0.0.1:8080), and keeps its data in the folder `DATA` (./data).
Those files hold names and identity numbers unencrypted. To add another administrator, start it with
a new `ADMIN_NAME` that no account has. That doesn't remove the old one, and starting it with a new
`ADMIN_PASSWORD` doesn't change theirs.

All of the data is also held in memory, so keep it under half of the limit, which is `STET_MEMORY` or
else the machine's memory. 100,000 applications take about 40 MB with three people each, and 1.3 GB
if each is as large as it can be. Their draw needs up to 200 MB more. If that would pass three
quarters of the limit, the draw logs `Memory` and is tried again until you raise it.

This runs a launch that closes in ten seconds:

```sh
api=http://127.0.0.1:8080
field() { sed "s/.*\"$1\":\"\([^\"]*\)\".*/\1/"; }

officer=$(curl -s $api/login --json '{"name":"officer","password":"a long password"}' | field token)
launch=$(curl -s $api/launches --oauth2-bearer $officer --json '{
  "name": "Tengah", "closes_at": "'$(date -u -d '+10 seconds' +%FT%TZ)'",
  "flat_types": [{"name": "4-room", "flats": 10, "quotas": [
    {"name": "first-time", "percent": 45}, {"name": "near parents", "percent": 30}]}]}' | field id)

tan=$(curl -s $api/join --json '{"name":"tan","password":"another long one"}' | field token)
curl -s -X PUT $api/launches/$launch/application --oauth2-bearer $tan --json '{
  "flat_type": "4-room", "quotas": ["first-time", "near parents"],
  "people": [{"name": "Tan Mei Ling", "nric": "S1234567D"}]}'

sleep 12
curl -s $api/launches/$launch/result --oauth2-bearer $tan
```

The result is:

```json
{"household": "m06…", "flat_type": "4-room", "position": 1, "outcome": "reserved", "quota": "first-time",
 "explanation": "You drew number 1 of 1 for 4-room flats. You have a place in the first-time quota."}
```

An `outcome` is `reserved` with a `quota`, `general`, or `waiting` with a `waiting_number`.

## Routes

| Who | Route | What it does |
|-|-|-|
| Anyone | `POST /join`, `POST /login` | Takes a `name` and a `password`, and returns a bearer `token` |
| | `GET /launches`, `GET /launches/:id` | Lists launches, or shows one with its quotas in whole places |
| | `GET /launches/:id/draw` | The draw's seed, and how many places were filled and released |
| | `GET /healthz` | Says whether the server is ready |
| A household | `PUT`, `GET`, `DELETE /launches/:id/application` | Sends or replaces, shows, or withdraws its application |
| | `GET /launches/:id/result` | Its position, outcome and explanation |
| | `POST /logout` | Ends the session |
| An administrator | `POST /launches`, `DELETE /launches/:id` | Sets up a launch, or removes an open one that has no applications |
| | `GET /launches/:id/applications` | Lists the applications |
| | `POST /launches/:id/applications/search` | Finds the one that lists an `nric` |
| | `POST /launches/:id/applications/:household/rejection` | Rejects one before closing, with a `reason` |
| | `GET /launches/:id/results` | Lists each flat type's queue in order |

A list has `items` and `next`. Pass that as `?from=` for the next page, with a `limit` of up to 200.
A refusal has an `error` and a `message`. The ballot's own 409s are `closed`, `already_applied`,
`has_applications`, `not_drawn` and `rejected`, and a full launch's is `conflict`. NOTES.md has the
limits and the finer rules.

## What's proved, and what isn't

**Proved of the draw** (`draw_launch`), for each flat type's placings and totals, whenever it returns:
- The rounded quotas and the general places add up exactly to the flats. Each of them is less than
  one flat from its exact share, and they're rounded by largest remainder, with ties as in NOTES.md.
- Each application for a flat type on offer gets one result, and nobody else gets any. Positions run
  1, 2, 3 in the order of the households' hashes. How a hash is worked out is only tested.
- A reserved place goes only to a household that declared that quota, and no quota is overfilled.
- A household first sits in the first of its quotas that has room. Others are moved only if none
  has and that seats it, and nobody loses a seat. If it gets none, those ahead filled its quotas.
- Just the empty reserved places are released, and no reshuffling could fill one of them.
- No reshuffling gives reserved places to more of the queue's first households, however many of them
  you count. Nobody behind a waiting household has a general place, and waiting numbers run 1, 2, 3.
- Every flat is given out, unless every applicant has one, and no more places than flats are given.
- The totals count those outcomes, and account for every flat.

**Proved of closing:**
- The seed is 32 random bytes that are drawn once, in the change that closes the launch.
- The draw is given that launch's saved terms and seed, and each of its standing applications once,
  with just the flat type and the quotas that it declared. Nothing checks that those are true.
- Each batch saves only that draw's placings, each for its own household, and the job returns its
  totals to be published. That it saves all of them is checked as it runs.

**Proved of every route and job,** and also checked at every change:
- Only an administrator adds or removes a launch, and none is removed while it has applications.
- Only its household changes an application, apart from a rejection, and only while its launch is
  open. A standing one asks only for what the launch offers.
- A launch goes from open to drawn once, and not before closing. Its terms, seed and totals never
  change.

The code and these claims share the tests of whether a launch is open and whether an application
stands, which are only tested. So is that a valid request is accepted.

**Proved of privacy:** no change to another household's saved application or result changes what a
household gets when it reads its own, or reads the totals, even if that's a refusal. The totals and
its own result do of course depend on who was in the draw. The proof trusts those three handlers to
pass on the real caller, and says nothing of timing. The compiler also checks that a saved row is
opened only for its household, an administrator, the draw, or the store's own rules and indexes.

The proofs about saved data take the word of Stet's store and job queue for what they do.

**Checked as it runs,** at every change to the data:
- Nobody is in two standing applications for a launch, and no two households share a position.
- A result is saved once, during the draw. It's for a standing application, for its flat type, and in
  no quota that it didn't declare.
- A draw is published only if every standing application has its result, the positions have no gap,
  the totals count the saved results, no quota is overfilled and the right number of flats is given.
- A launch has at most 100,000 standing applications.

**Only tested:**
- The replies that show results and totals, against a plain model of the rules.
- The explanations: each sentence is checked against the other households' drawn results.
- That every order of the queue is about equally likely, and the check letters of identity numbers.
- That no other route, including applying, tells an outsider of a household's application, rejection
  or result. What does tell is the public totals, whether a person that you list is taken, and
  whether the launch is full.
- That a draw survives crashes, disk faults and races with late applications.
- The largest launches: the scripts in test/ have the built server draw 100,000 households of twelve
  under a memory limit, once with long chains of moves and once with the largest applications.
