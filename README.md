# Launch Week Device Coverage

An HTTP service that invents the next test setup for each tester's phone, so that every pair of game
settings gets tried together. A lead lists the options and the forbidden pairs. Testers register
their phones, claim setups and report results. After a failure, follow-ups change one option at a
time, to narrow down the combination to blame. A plan with 40 phones, 12 languages, 4 graphics
levels, 4 networks and 3 account types has 23,040 mixes, and takes about 490 runs.

## Running it

    stet build
    tmp/main

It listens on 127.0.0.1:8080 and keeps its data in data/. HOST, PORT and DATA change those, and
HOSTS lists the names that it answers to once it's deployed.

In this example, Lea leads a plan and also tests it:

```sh
URL=127.0.0.1:8080
field() { python3 -c "import json, sys; print(json.load(sys.stdin)['$1'])"; }
TOKEN=$(curl -s $URL/join --json '{"name": "lea", "password": "a long password"}' | field token)
api() { curl -s -w '\n' -H "Authorization: Bearer $TOKEN" "$@"; }

PLAN=$URL/plans/$(api $URL/plans --json '{
  "name": "Launch",
  "options": {"phone": ["Pixel", "Galaxy", "iPhone"], "language": ["en", "de", "ja"],
    "graphics": ["low", "high"], "network": ["wifi", "3g"], "account": ["guest", "paid"]},
  "forbidden": [{"phone": "Pixel", "graphics": "high"}]}' | field id)

api -X PUT $PLAN/phones --json '{"phones": ["Pixel", "Galaxy"]}'
api -X POST $PLAN/claims
api -X PUT $PLAN/runs/1/result --json '{"result": "failed", "note": "Crashes in the shop"}'
api -X POST $PLAN/claims   # a follow-up: the same setup on another phone
api -X PUT $PLAN/runs/2/result --json '{"result": "passed"}'
api $PLAN/coverage
api $PLAN/suspects
```

## Routes

`POST /join` and `POST /login` take a `name` and a `password`, and return a bearer `token`, which
`POST /logout` ends. `GET /healthz` is open to all. `POST /plans` creates a plan, and `GET /plans`
lists yours. The rest are under `/plans/:plan`, and give 404 to anyone who isn't in that plan.

| Route | Who | What it does |
|-|-|-|
| `GET` | anyone in it | Shows the options, the `forbidden` pairs and the `implied` ones |
| `PUT` | the lead | Takes the same body as `POST /plans`. Options can only be added, at the end of their list |
| `POST /code` | the lead | Makes a new `code` for testers to join with |
| `POST /testers` | whoever has the code | Joins, with `{"code": "…"}` |
| `GET /testers` | anyone in it | Lists the testers, with their ids and phones |
| `DELETE /testers/:id` | that tester or the lead | Removes the tester |
| `PUT /phones` | anyone in it | Replaces the caller's phones |
| `POST /claims` | anyone in it | Gives a new run (201), the one that the caller already holds (200), or nothing if there's none for their phones (204). `?phone=Pixel` asks for one phone |
| `PUT /runs/:n/result` | its tester | Reports `passed` or `failed`, with an optional `note` |
| `POST /runs/:n/withdraw` | its tester or the lead | Gives a pending run back |
| `POST /runs/:n/resolve` | the lead | Closes a failure, so that its pairs are tried again |
| `GET /runs`, `GET /runs/:n` | anyone in it | Shows runs. `?status=` is pending, passed, failed or withdrawn |
| `GET /coverage` | anyone in it | Counts the pairs, and lists the phones that no tester has |
| `GET /pairs` | anyone in it | Lists the pairs. `?status=` is covered, pending, untried or forbidden |
| `GET /suspects` | anyone in it | Lists the combinations under suspicion, with their failures and follow-ups |

Plans, runs and pairs come in pages: pass a reply's `next` as `?from=`. An error has an `error`
code, a `message`, and a `field` if one is at fault. NOTES.md has the finer rules and the limits.

## What's proved

These hold for any plan, any list of runs and any list of phones. Loading those from the store, and
turning options into names and JSON, is only tested.

- A setup never contains a forbidden pair, or a phone that the tester lacks.
- A pair counts as covered exactly when it isn't forbidden and a passing run contains it.
- Covered, pending, untried and forbidden pairs add up to the total number of pairs.
- A pair is written off as implied only if no allowed setup contains it.
- A fresh setup has at least one untried pair. One is found whenever one exists on the tester's
  phones that avoids what is being held back. Choosing what to hold back is only tested.
- A follow-up differs in exactly one option from a run that failed.
- Each failure that the lead hasn't resolved has a suspicion, made of one or more of its own
  options. Grouping those for the report is only tested.

It's also proved that a handler can look inside a plan's rows only for someone who is in that plan.
That trusts the library's sign-in and store.

## What's checked on every change

The store refuses a change that leaves a pending run with a forbidden pair or without its tester's
phone, that alters or removes a result, that reports someone else's run, or that lets anyone but the
lead edit a plan or resolve a failure.

## What's only tested

- The greedy choice keeps the number of runs low.
- A failure gets one follow-up for each setting, and they narrow it down to the bug.
- A campaign ends whatever the bugs are, and a single bug holds back only the pairs that can't be
  tested without it.
- Every impossible pair is found.
- Joining needs the code, and studios can't see or change each other's plans through any route.
- Claims at the same time get different setups, and results survive crashes and disk faults.
