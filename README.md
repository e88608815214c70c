# Launch Week Device Coverage

A mobile game studio can't try every mix of phone, language, graphics level, network and account type
before launch. This HTTP service invents the next setup for each tester's phone, so that every pair of
options gets tried together, and it narrows each failure down to the options to blame. A plan with 40
phones, 12 languages, 4 graphics levels, 4 networks and 3 account types has 23,040 mixes, and takes
about 490 runs.

## Terms

- A **plan** lists the **options** for those five **settings**, and the pairs of options that are
  **forbidden**. A pair that no allowed setup can contain is **implied**, and counts as forbidden too.
- Anyone may sign up. Whoever creates a plan is its **lead**, and its **testers** join with a code. The
  lead may test too.
- A **setup** has one option for each setting. A tester **claims** one, which makes a numbered **run**.
  That's pending until they report that it passed or failed, or it's withdrawn. A pair is **covered**
  once it has been in a run that passed.
- A claim gives a **retest** if one is waiting, or else a **follow-up**, or else a **fresh** run, which
  has untried pairs. A retest repeats a failure's setup after a **build** of the game lists it as fixed.
  A follow-up changes one option of a failure's setup, to see whether that option is to blame.
- A **failure** is a fresh run that failed, or a promoted follow-up. It's **open** until it's
  **closed**, either because the lead **resolves** it or because its retest passes. A retest only
  clears its own setup, so the follow-ups that failed are then **promoted** to failures of their own.
- The **suspects** are the combinations of options that the open failures are blamed on. A setup that
  contains one, or repeats an open failure's failed follow-up, is **held back** from fresh runs. So a
  claim may find no work while pairs are still untried.

## A week with Lea and Tom

    stet build
    tmp/main

The server listens on 127.0.0.1:8080 and keeps its data in data/. HOST, PORT and DATA change those, and
HOSTS lists the names that it answers to once it's deployed. Run the commands below in another shell.
The comments show the replies, with `…` for what's left out.

On Monday, Lea creates a plan. Tom joins it with her code, and registers his phones.

```sh
URL=127.0.0.1:8080
field() { python3 -c "import json, sys; print(json.load(sys.stdin)['$1'])"; }
LEA=$(curl -s $URL/join --json '{"name": "lea", "password": "a long password"}' | field token)
TOM=$(curl -s $URL/join --json '{"name": "tom", "password": "another password"}' | field token)
lea() { curl -s -w '\n' -H "Authorization: Bearer $LEA" "$@"; }
tom() { curl -s -w '\n' -H "Authorization: Bearer $TOM" "$@"; }

PLAN=$URL/plans/$(lea $URL/plans --json '{
  "name": "Launch",
  "options": {"phone": ["Pixel", "Galaxy"], "language": ["en", "de"], "graphics": ["low", "high"],
    "network": ["wifi", "5g"], "account": ["guest"]},
  "forbidden": [{"phone": "Pixel", "graphics": "high"}]}' | field id)
tom $PLAN/testers --json "$(lea -X POST $PLAN/code)"
tom -X PUT $PLAN/phones --json '{"phones": ["Pixel", "Galaxy"]}'
```

On Tuesday, Tom claims a run on his Pixel, and the game crashes. His next claim is a follow-up on the
Galaxy. That crashes too, so the phone is no longer suspected.

```sh
tom -X POST "$PLAN/claims?phone=Pixel"
# {"run":1,"setup":{"phone":"Pixel","language":"en","graphics":"low","network":"wifi",…},…}
tom -X PUT $PLAN/runs/1/result --json '{"result": "failed", "note": "Crashes in the shop"}'
tom -X POST $PLAN/claims
# {"run":2,"setup":{"phone":"Galaxy","language":"en",…},…,"follows":{"failure":1,"setting":"phone"},…}
tom -X PUT $PLAN/runs/2/result --json '{"result": "failed"}'
lea $PLAN/suspects
# {"suspects":[{"combination":{"language":"en","graphics":"low","network":"wifi","account":"guest"},
# "failures":[{"run":1,…,"follow_ups":{"phone":"failed","language":"waiting",…}}]}]}
```

On Wednesday, Lea announces a build that fixes run 1. Its retest passes, which closes that failure and
promotes run 2, so the Galaxy gets a retest too. A closed failure shows as `resolved` either way.

```sh
lea $PLAN/builds --json '{"name": "1.1", "fixes": [1]}'
tom -X POST $PLAN/claims
# {"run":3,"setup":{"phone":"Pixel",…},"status":"pending","build":"1.1","retests":1,…}
tom -X PUT $PLAN/runs/3/result --json '{"result": "passed"}'
lea $PLAN/runs/1
# {"run":1,…,"status":"failed","resolved":true,"fixed_in":"1.1",…}
tom -X POST $PLAN/claims
# {"run":4,"setup":{"phone":"Galaxy",…},"status":"pending","build":"1.1","retests":2,…}
tom -X PUT $PLAN/runs/4/result --json '{"result": "passed"}'
```

On Thursday, Tom is given a run on 5G, but has no signal. He could withdraw it and claim with
`?network=wifi`. Instead he plays it on wifi and says so, and it counts for what he played.

```sh
tom -X POST $PLAN/claims
# {"run":5,"setup":{…,"network":"5g",…},…}
tom -X PUT $PLAN/runs/5/result --json '{"result": "passed", "played": {"network": "wifi"}}'
# {"run":5,"setup":{…,"network":"wifi",…},"handed_out":{…,"network":"5g",…},"status":"passed",…}
lea $PLAN/coverage
# {"pairs":{"total":32,"covered":21,"pending":0,"untried":10,"forbidden":1},…}
```

On Friday, the release candidate changes so much that Lea starts over. Only the runs that are claimed
from now on count toward coverage.

```sh
lea $PLAN/builds --json '{"name": "rc1", "start_over": true}'
lea $PLAN/coverage
# {"pairs":{"total":32,"covered":0,"pending":0,"untried":31,"forbidden":1},"since":"rc1",…}
```

## Routes

`POST /join` and `POST /login` take a `name` and a `password`, and return a bearer `token`, which
`POST /logout` ends. `GET /healthz` is open to all. `POST /plans` creates a plan, and `GET /plans` lists
yours. The rest are under `/plans/:plan`, and give 404 to anyone who isn't in that plan, unless the
request itself is malformed.

| Route | Who | What it does |
|-|-|-|
| `GET` | anyone in it | Shows the options, the `forbidden` pairs and the `implied` ones |
| `PUT` | the lead | Takes the same body as `POST /plans`. Options can only be added, at the end of their list. Leaving out `forbidden` keeps the current pairs, and a list replaces them |
| `POST /code` | the lead | Makes a new `code` for testers to join with |
| `POST /testers` | whoever has the code | Joins, with `{"code": "…"}` |
| `GET /testers` | anyone in it | Lists the testers, with their ids and phones |
| `DELETE /testers/:id` | that tester or the lead | Removes the tester |
| `PUT /phones` | anyone in it | Replaces the caller's phones |
| `POST /builds` | the lead | Announces a build, with its `name`, and optionally its `fixes` and `start_over` |
| `GET /builds` | anyone in it | Lists the builds, the oldest first |
| `POST /claims` | anyone in it | Gives a new run (201), the one that the caller already holds (200), or nothing if none fits (204). Its query may name an option for each setting, as in `?phone=Pixel&network=wifi` |
| `PUT /runs/:n/result` | its tester | Reports `passed` or `failed`, with an optional `note` and `played` |
| `POST /runs/:n/withdraw` | its tester or the lead | Gives a pending run back |
| `POST /runs/:n/resolve` | the lead | Closes a failure, so that its pairs are tried again |
| `GET /runs`, `GET /runs/:n` | anyone in it | Shows runs. `?status=` is pending, passed, failed or withdrawn |
| `GET /coverage` | anyone in it | Counts the pairs, and lists the phones that no tester has |
| `GET /pairs` | anyone in it | Lists the pairs. `?status=` is covered, pending, untried or forbidden |
| `GET /suspects` | anyone in it | Lists the combinations under suspicion, with their failures, follow-ups and retests |

Plans, builds, runs and pairs come in pages: pass a reply's `next` as `?from=`. An error has an `error`
code, a `message`, and a `field` if one is at fault. NOTES.md has the finer rules and the largest sizes.

## Limits to know about

- The five settings are fixed. A game that doesn't vary one lists a single option for it.
- Claims don't pause when everything fails, and the lead resolves failures one at a time.
- Two bugs can hold back too much, even a whole phone, until the lead resolves the failure.
- Withdrawn runs count toward a plan's 100,000, with no quota for each tester, but the lead can
  remove a tester who wastes them.
- Closing a failure withdraws its pending follow-ups and retest, even those that are being played.
- A withdrawn run can't be reported. Its tester can report that work as `played` on their next run.
- A run that's held from before a start over covers nothing, so its tester should withdraw it and
  claim again.
- A wrong pass can only be discounted by starting over.
- Other writes wait for a claim's search, which gets about a second.
- Follow-ups have been promoted since commit 9a217eb. The release just before that, 6cb4164, opens
  today's data but doesn't see a promoted follow-up as a failure, so close those before going back to
  it. If a retest passed in that release or an earlier one, its failure's follow-ups stay out of the
  suspects.

## What's proved

The numbers are those of the rules in NOTES.md. The proofs trust the library's sign-in and store. They
don't rule out a panic, or a request that's stopped for taking too long, which gives an error and saves
nothing.

These are proved of the functions that choose runs, take results and work out the reports. That the
routes give them the right inputs, and save and show their answers, is only tested.

- A new run has no forbidden pair, is on one of the tester's phones, and has every option that they
  named (1, 11).
- A new run is a retest if one is due that fits the claim, or else such a follow-up, in each case for the
  oldest failure. Otherwise it's a fresh setup that has an untried pair and isn't held back. There's no
  new run only if none of those fits (12).
- A pair is covered exactly when it isn't forbidden, and is in a passing run that was claimed since any
  start over (2). The four counts add up to the total (3).
- An accepted report counts for the options that were played, and for none that they replaced (14).
- The suspects have every open failure and no other, each blamed as NOTES.md describes.
- If one combination explains every result so far, nothing is held back that would have passed, and five
  finished follow-ups find exactly that combination. This doesn't cover a second bug, one that comes and
  goes, or one that has been fixed.

No route can save a change that breaks one of these. The proofs start from an empty store, and nothing
goes back over rows that an earlier release saved.

- A pending run has an allowed setup, on a phone that its tester has. So does a played setup, when it's
  reported (1).
- A follow-up differs from its failure in exactly one option (4), and a pending retest in none.
- Only its tester gives a run a result, which then never changes, and neither does its setup (5).
- A run that fails stays with an open failure until the lead resolves that, or its exact setup passes a
  retest since it was last listed (6). That the suspects show each failed follow-up is only tested.
- Only someone in a plan changes it, apart from joining (7). Only the lead edits it, adds a build,
  makes a code or removes someone else.
- Runs are numbered without gaps (8), and each stays on the build that was newest when it was
  claimed (13). A plan's implied pairs are exactly right (9).

Plans are kept apart (7). A handler can only look inside a plan's rows for someone who is in it, and
joining takes a code with the current one's hash. An outsider's GET under a plan, and a wrong code, get
the same reply whatever is stored. A plan, one of its runs, and its coverage, pairs and suspects show
nothing of another plan or of a join code. These proofs cover the routes in src/privacy.stet, trust each
handler to pass on the real caller and code, and say nothing of timing.

## What's only tested

- Valid requests are accepted, and do what they should. Generated campaigns go through the routes, and
  are compared with a plain model. That's how we know, for example, that a passing retest does close its
  failure.
- A pair stays forbidden until the lead lifts it, even when revisions race (10).
- Bad requests are refused, including a query or a body that a write has no use for (15).
- The number of runs stays low, and a campaign ends whatever the bugs are.
- The replies to writes, and the lists of plans, runs, builds and testers, give nothing away to outsiders.
- Claims at the same time get different setups, results survive crashes and disk faults, and data from
  earlier releases opens.

Some things aren't proved, but are checked as the server runs. Those are the limits on runs, builds,
testers and plans, that a tester holds one run on each phone, and that a build's name is new.

To check it all, run `stet prove --thorough` and then `stet test --thorough --scripts`.
