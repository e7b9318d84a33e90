# Public Flat Ballot

An HTTP service that draws queue numbers for new public flats, and fills overlapping priority quotas
without wasting a place that an eligible household could use.

An administrator sets up a launch, and households apply until it closes. Then, for each flat type:

1. The applicants are put in a random queue.
2. In that order, each is seated in a quota that it qualifies for. Earlier households are moved
   between their own quotas if that makes room, but never lose their place.
3. Reserved places that are still empty join the general pool, which goes to the first households
   without a place. The rest form a waiting list.

## Running it

    stet build
    ADMIN_NAME=officer ADMIN_PASSWORD='a long password' tmp/main

It listens on `HOST` and `PORT` (127.0.0.1:8080), and keeps its data in the folder `DATA` (./data).
Those files hold names and identity numbers unencrypted. To add another administrator, start it with
a new `ADMIN_NAME`.

This runs a launch that closes in ten seconds:

```sh
api=http://127.0.0.1:8080
field() { sed "s/.*\"$1\":\"\([^\"]*\)\".*/\1/"; }

officer=$(curl -s $api/login --json '{"name":"officer","password":"a long password"}' | field token)
launch=$(curl -s $api/launches --oauth2-bearer $officer --json '{
  "name": "Tengah", "closes_at": "'$(date -u -d '+10 seconds' +%FT%TZ)'",
  "flat_types": [{"name": "4-room", "flats": 10, "quotas": [
    {"name": "first-time", "percent": 45}, {"name": "near parents", "percent": 30}]}]}' | field id)

tan=$(curl -s $api/join --json '{"name":"tan","password":"another long one"}' | field token)
curl -s -X PUT $api/launches/$launch/application --oauth2-bearer $tan --json '{
  "flat_type": "4-room", "quotas": ["first-time", "near parents"],
  "people": [{"name": "Tan Mei Ling", "nric": "S1234567D"}]}'

sleep 12
curl -s $api/launches/$launch/result --oauth2-bearer $tan
```

The result is:

```json
{"household": "m06…", "flat_type": "4-room", "position": 1, "outcome": "reserved", "quota": "first-time",
 "explanation": "You drew number 1 of 1 for 4-room flats. You have a place in the first-time quota."}
```

An `outcome` is `reserved` with a `quota`, `general`, or `waiting` with a `waiting_number`.

## Routes

| Who | Route | What it does |
|-|-|-|
| Anyone | `POST /join`, `POST /login` | Takes a `name` and a `password`, and returns a bearer `token` |
| | `GET /launches`, `GET /launches/:id` | Lists launches, or shows one with its quotas in whole places |
| | `GET /launches/:id/draw` | The draw's seed, and how many places were filled and released |
| | `GET /healthz` | Says whether the server is ready |
| A household | `PUT`, `GET`, `DELETE /launches/:id/application` | Sends or replaces, shows, or withdraws its application |
| | `GET /launches/:id/result` | Its position, outcome and explanation |
| | `POST /logout` | Ends the session |
| An administrator | `POST /launches`, `DELETE /launches/:id` | Sets up a launch, or removes an open one that has no applications |
| | `GET /launches/:id/applications` | Lists the applications |
| | `POST /launches/:id/applications/search` | Finds the one that lists an `nric` |
| | `POST /launches/:id/applications/:household/rejection` | Rejects one before closing, with a `reason` |
| | `GET /launches/:id/results` | Lists each flat type's queue in order |

A list has `items` and `next`. Pass that as `?from=` for the next page, with a `limit` of up to 200.
A refusal has an `error` and a `message`. The ballot's own 409s are `closed`, `already_applied`,
`has_applications`, `not_drawn` and `rejected`. NOTES.md has the limits and the finer rules.

## What's proved, and what isn't

**Proved** of the functions that work out a flat type's draw, whenever they return:
- The rounded quotas and the general places add up exactly to the flats, and each quota is less than
  one flat from its exact share.
- The queue has each entry for the flat type once, and each place in the queue gets one outcome.
- A reserved place goes only to a household that declared that quota, and no quota is overfilled.
- A reserved place is released only if no reshuffling could fill it.
- No reshuffling gives reserved places to more of the queue's first households, however many of them
  you count. Nobody behind a waiting household has a general place.
- Every flat is given out, unless every applicant has one, and no more places than flats are given.

The compiler also checks that a saved application or result is opened only for its household, an
administrator, the draw, or the store's own rules and indexes.

**Checked as it runs,** at every change to the data:
- Nobody is in two standing applications for a launch, and no two households share a position.
- Only its household changes an application, apart from a rejection, and only before closing.
- A launch's terms, seed and results never change, and no draw is published with a result missing.

**Only tested:**
- The code around the proved functions: collecting the applications, pairing each household with its
  outcome, the totals, the explanations and the replies.
- That every order of the queue is about equally likely, and the check letters of identity numbers.
- That no route shows one household's data to another.
- That a draw survives crashes, disk faults and races with late applications.
- The largest launch: test/largest.stet has the built server draw 100,000 households of twelve.
