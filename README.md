# Launch Week Device Coverage

An HTTP service that invents the next test setup for each tester's phone, so that every pair of game
settings gets tried together. A lead lists the options and the forbidden pairs. Testers register
their phones, claim setups and report results. After a failure, follow-ups change one option at a
time, to narrow down the combination to blame. When a new build of the game says that it fixes a
failure, that setup is retested. A plan with 40 phones, 12 languages, 4 graphics levels, 4 networks
and 3 account types has 23,040 mixes, and takes about 490 runs.

## Running it

    stet build
    tmp/main

It listens on 127.0.0.1:8080 and keeps its data in data/. HOST, PORT and DATA change those, and
HOSTS lists the names that it answers to once it's deployed.

In this example, Lea leads a plan and also tests it:

```sh
URL=127.0.0.1:8080
field() { python3 -c "import json, sys; print(json.load(sys.stdin)['$1'])"; }
TOKEN=$(curl -s $URL/join --json '{"name": "lea", "password": "a long password"}' | field token)
api() { curl -s -w '\n' -H "Authorization: Bearer $TOKEN" "$@"; }

PLAN=$URL/plans/$(api $URL/plans --json '{
  "name": "Launch",
  "options": {"phone": ["Pixel", "Galaxy", "iPhone"], "language": ["en", "de", "ja"],
    "graphics": ["low", "high"], "network": ["wifi", "3g"], "account": ["guest", "paid"]},
  "forbidden": [{"phone": "Pixel", "graphics": "high"}]}' | field id)

api -X PUT $PLAN/phones --json '{"phones": ["Pixel", "Galaxy"]}'
api -X POST $PLAN/claims
api -X PUT $PLAN/runs/1/result --json '{"result": "failed", "note": "Crashes in the shop"}'
api -X POST $PLAN/claims   # a follow-up: the same setup on another phone
api -X PUT $PLAN/runs/2/result --json '{"result": "passed"}'
api $PLAN/coverage
api $PLAN/suspects

api $PLAN/builds --json '{"name": "1.1", "fixes": [1]}'
api -X POST $PLAN/claims   # a retest: exactly the setup of run 1
api -X PUT $PLAN/runs/3/result --json '{"result": "passed"}'
api $PLAN/runs/1           # it's resolved, and fixed in 1.1
```

## Routes

`POST /join` and `POST /login` take a `name` and a `password`, and return a bearer `token`, which
`POST /logout` ends. A name has up to 64 characters, in up to 254 bytes of UTF-8, so one that's all
emoji or other four-byte characters has up to 63. `GET /healthz` is open to all. `POST /plans` creates a
plan, and `GET /plans` lists yours. The rest are under `/plans/:plan`, and give 404 to anyone who isn't
in that plan, unless the request itself is malformed.

| Route | Who | What it does |
|-|-|-|
| `GET` | anyone in it | Shows the options, the `forbidden` pairs and the `implied` ones |
| `PUT` | the lead | Takes the same body as `POST /plans`. Options can only be added, at the end of their list. Leaving out `forbidden` keeps the current pairs. A list replaces them, so `[]` lifts them all, and `null` is refused |
| `POST /code` | the lead | Makes a new `code` for testers to join with |
| `POST /testers` | whoever has the code | Joins, with `{"code": "…"}` |
| `GET /testers` | anyone in it | Lists the testers, with their ids and phones |
| `DELETE /testers/:id` | that tester or the lead | Removes the tester |
| `PUT /phones` | anyone in it | Replaces the caller's phones |
| `POST /builds` | the lead | Announces a build, with its `name`, and optionally its `fixes` and `start_over` |
| `GET /builds` | anyone in it | Lists the builds, the oldest first |
| `POST /claims` | anyone in it | Gives a new run (201), the one that the caller already holds (200), or nothing if none fits (204). It may name options, as below |
| `PUT /runs/:n/result` | its tester | Reports `passed` or `failed`, with an optional `note` and `played` |
| `POST /runs/:n/withdraw` | its tester or the lead | Gives a pending run back |
| `POST /runs/:n/resolve` | the lead | Closes a failure, so that its pairs are tried again |
| `GET /runs`, `GET /runs/:n` | anyone in it | Shows runs. `?status=` is pending, passed, failed or withdrawn |
| `GET /coverage` | anyone in it | Counts the pairs, and lists the phones that no tester has |
| `GET /pairs` | anyone in it | Lists the pairs. `?status=` is covered, pending, untried or forbidden |
| `GET /suspects` | anyone in it | Lists the combinations under suspicion, with their failures, follow-ups and retests |

Plans, builds, runs and pairs come in pages: pass a reply's `next` as `?from=`. An error has an `error`
code, a `message`, and a `field` if one is at fault. NOTES.md has the finer rules and the limits.

Apart from a claim's five names, no write to `/plans` or under it takes a query, and one gets 400 with
its name as the `field`. A write that takes no body, such as a claim, accepts only an empty one or `{}`.

A claim may name one option for any of `phone`, `language`, `graphics`, `network` and `account`, as in
`?phone=Pixel&network=wifi`. A new run has all of them, and they apply to that claim alone. So a
tester who can't run a setup withdraws it, and names what they can run. Until they withdraw it, a
claim that covers its phone returns it. Options that are forbidden together get 204. A blank or
unknown option, a setting that's named twice, or any other name in the query gets 400.

A tester who played something else reports the options that were different, as in
`{"result": "passed", "played": {"network": "wifi"}}`. The run's `setup` becomes what was played, which
is what the reports use, and it shows the setup that was claimed as `handed_out`. An unknown setting or
option gets 400, and a forbidden pair or a phone that the tester hasn't registered gets 409. A retest
that's played differently becomes a fresh run, and so does a follow-up, unless it still differs from
its failure in just its own setting. The retest or follow-up then waits to be claimed again.

A run's `build` is the newest one when it was claimed. Each open failure in a build's `fixes` waits
for one retest, a run of exactly its setup that shows the failure's number as `retests`. If that
passes, the failure is `resolved` and shows the retest's build as `fixed_in`. Until then, the suspects
show its `retest` as waiting, pending, failed or impossible. After a build with `"start_over": true`,
only the runs claimed since then make a pair covered or pending, and coverage names it as `since`.

A passing retest only clears its own setup. Each of its failure's failed follow-ups then becomes a
failure of its own, which counts as listed by the same build, and so waits for a retest. It still shows
its `follows`, and the build's `fixes` stay as they were sent. When the lead resolves a failure, its
follow-ups go with it.

## Limits to know about

- Claims don't pause when everything fails, and the lead resolves failures one at a time.
- Two bugs can hold back too much, even a whole phone, until the lead resolves the failure.
- Withdrawn runs count toward a plan's 100,000, with no quota for each tester, but the lead can
  remove a tester who wastes them.
- Resolving a failure, or passing its retest, withdraws its pending follow-ups, even those that are
  being played.
- Other writes wait for a claim's search.
- A withdrawn run can't be reported. Its tester can report that work as `played` on their next run.
- A run that's held from before a start over covers nothing, so its tester should withdraw it and
  claim again.
- A wrong pass can only be discounted by starting over, with a build that has `"start_over": true`.
- The previous release opens this one's data, but doesn't see a follow-up as a failure. So close any
  such failures before going back to it.

## What's proved

The numbers are those of the rules in NOTES.md. The proofs cover calls that return, so they don't
rule out a panic, or a request that's stopped for taking too long. Either gives an error and saves
nothing. They trust the library's sign-in and store.

### Choosing runs and reporting on them

These hold for any plan, any stored runs, any list of phones and any named options. What's around
them is only tested: that forbidden pairs, phones, builds and results are saved as they were sent,
that a route passes on the right ones and the names in its query, that it saves the run that was
chosen, and that its reply names the right options and builds.

A run is fresh if it isn't a follow-up or a retest, and a failure is a fresh run that failed, or a
failed follow-up whose own failure has passed a retest. Any other run that fails only counts as evidence
about its failure, even if another bug caused it. A setup fits a claim if it's allowed, is on one of the
tester's phones and has every option that was named. A tester who already holds a run gets that back,
and nothing is chosen.

- A setup that's handed out never has a forbidden pair, or a phone that the tester lacks, even in a
  retest (1). It has every option that was named (11).
- A pair counts as covered exactly when it isn't forbidden or implied, and a passing run contains
  it (2). If the plan has started over, that run has to have been claimed since it last did (13).
- Covered, pending, untried and forbidden pairs add up to the total number of pairs (3).
- If a retest is waiting that fits the claim, the tester gets it, for the oldest such failure (12).
  It has exactly the setup that failed. An open failure waits for a retest from when a build last
  listed it, unless its setup is forbidden, or a retest claimed since then is pending or has failed.
- Otherwise, if a follow-up is waiting that can fit the claim, they get one, for the oldest such
  failure whose retest isn't waiting or pending. It differs in exactly one option from the run that
  failed (4).
- Otherwise they get a fresh setup that has an untried pair and isn't being held back. They get
  nothing only if no such setup fits (12).
- The suspects are all of the failures that haven't been resolved, and no others (6). Each is
  blamed on one or more of its own options, chosen as NOTES.md describes. A combination is listed
  once, and those with the most failures come first.
- A setup is held back exactly when it contains a suspected combination, or repeats a failed
  follow-up of an unresolved failure. So an unresolved failure's setup is never handed out as a fresh
  run, though a tester may still report it as `played`.
- Say that every run so far, even a resolved one, failed exactly when it contained one combination
  of options. Then nothing is held back that would have passed, and a failure with results for all
  five follow-ups is blamed on exactly that combination. With fewer, as when a setting has just one
  option, it may be blamed on more. This doesn't cover a second bug, one that comes and goes, or one
  that has been fixed.

### Taking a result

These are about the run that an accepted report leaves, whether it's the first report or a repeat. The
route saves that run and shows it, which is only tested.

- Its setup has each option that `played` names, and the ones that were handed out for the other
  settings. It makes no pair covered or pending unless both options were played (15).
- It has the result and the note that were sent, and keeps its tester and its build.

### Stored data

No route can save a change that breaks one of these. All but the last three are also checked on every
change as the server runs. The proofs start from an empty store, and nothing goes back over rows
that an earlier release saved.

- A pending run has an allowed setup, on a phone that its tester has. So does a run that was played
  differently, at the time that it's reported (1).
- A follow-up differs from its failure in exactly one option, even if it was played differently (4).
  That failure was open when the follow-up was handed out.
- A run's setup only changes as its tester gives it a result, and then `handed_out` is the one that it
  had. After a result, neither changes (16).
- Only its tester gives a run a result, and no result is altered or removed (5).
- A failure is closed only by the lead, or by a passing retest of its exact setup, on the build that
  last listed it or a later one (6).
- Only the lead edits a plan, adds a build, makes a join code or removes someone else.
- A build never changes, and a run stays on the build that was newest when it was claimed (14).
- A new build becomes the latest listing of each failure in its `fixes`, and of no others. All of
  them are open. The only other way to be listed is for a failed follow-up to take its failure's
  listing, as a retest closes that.
- Only its tester or the lead withdraws a run, unless it's a follow-up or a retest of a closed failure.
- Only someone in a plan changes its rows, apart from joining it (7). Leaving ends the join code.
- A plan's runs are numbered from 1 without gaps (8), and its options keep their names and places.
- A run that fails is an open failure, or follows up or repeats one. It stays so until the lead
  resolves that failure, or its exact setup passes a retest (17). That the suspects show each failed
  follow-up beside its failure is only tested.
- A pending retest has the setup of an open failure, and was claimed since its latest listing.
- A plan's implied pairs are exactly those that the lead didn't forbid, and that no allowed setup
  contains (9).

### Keeping plans private (7)

- A handler can look inside a plan's rows only for someone who is in that plan.
- A newcomer joins exactly when their code has the plan's current hash, unless the plan is full. A
  wrong code gets the same refusal whatever is stored, and even if there's no such plan. That the
  route passes on the code that was sent is only tested.
- For someone outside a plan, each GET under it gives the same reply whatever is stored.
- The replies for a plan, one of its runs, and its coverage, pairs and suspects don't depend on any
  other plan's rows, or on any join code.

The last two cover the routes that are listed in src/privacy.stet, and trust each handler to pass on
the real caller. They say nothing of timing. That other replies give nothing away is only tested:
those to writes, `GET /plans`, and a plan's lists of runs, builds and testers.

## What's only checked at run time

The store refuses a change that goes over the limit on runs, builds, testers or plans, that gives a
tester two pending runs on one phone, or that repeats a build's name. Each load of a plan's runs
checks their numbers, so it gets all of them in order, or panics. Closing a failure checks that it's
open in the same way, and so does reporting that its follow-up was played differently. A passing retest
also checks that its failure was listed.

## What's only tested

- Valid requests are accepted. Generated claims, results, played setups, withdrawals, revisions,
  builds and restarts are compared with a plain model, through the routes.
- A passing retest does close its failure, and a failure that's in `fixes` twice is refused.
- A follow-up that's played with another option for its own setting stays one, and a follow-up or a
  retest that became a fresh run is handed out again.
- Data that was saved before there were builds opens, and gives the same reports. In data from
  before a follow-up could become a failure, those of a closed failure stay out of the suspects.
- A pair stays forbidden until the lead sends a list without it (10), even when revisions race.
- A claim's bad names are refused, and a tester who holds a run gets it back whatever else they name.
- Every write to a plan refuses a query or a body that it has no use for, and changes nothing (18).
- The limits on names and notes count characters, whatever the script.
- Options that differ only in case or spacing are refused.
- The greedy choice keeps the number of runs low, and a follow-up prefers options that have passed.
- A campaign ends whatever the bugs are, and with a single bug it covers every pair that can be
  tested without that bug.
- A failure is listed once under its combination, with the progress of each follow-up.
- Closing a failure withdraws its pending follow-ups and retest, and no other runs.
- An outsider's replies are the same whether or not a plan exists, whatever its runs are, and
  whether or not it has a join code.
- Claims at the same time get different setups, and results survive crashes and disk faults.
