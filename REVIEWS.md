# Reviews

## 2027-01-06: independent review

Read all of the code and its claims, and then tried the built server over HTTP:

- Odd names, notes, cursors, run numbers and JSON, and a member's 101st plan.
- A removed tester repeating requests with their idempotency keys, eight claims at once, and a kill
  and restart.
- The largest plan to its end (16,384 runs, at most 30 ms a claim), and for up to 24,000 runs with
  flaky results, broken options and forbidden pairs that make dead ends. Also revising it with
  3,000 runs pending, and a small plan with 60,000 runs.

The limits of 1,000 testers and 100,000 runs weren't reached.

### Bugs

1. **Options that differ only in the spacing inside them are accepted.** `POST /plans` with
   `"phone": ["Pixel 8", "Pixel  8"]` should get 400, since NOTES.md says that two options can't
   differ only in case or spacing. It got 201, and so did `Pixel8`, and a no-break space or a tab in
   place of the space. One phone then counts as two, and as options can't be removed, testers have
   to run it twice or leave the plan unfinished. Now fixed.

### Questions for the owner

All seven are settled. A revision that leaves out `forbidden` keeps the forbidden pairs (1), and
a tester gets past a setup that they can't run by naming options in their claim (4). The behavior
stays for the other five, which README.md lists under "Limits to know about".

## 2027-01-07: review after named options, builds and played setups

Read all of the code and its claims, and then tried the built server over HTTP:

- About 43,000 random steps on 270 small plans, against a model written apart from the project's:
  claims, played setups, builds, retests, revisions, changes of phones and testers, and 19 kills.
- Odd option and build names, queries, `played` bodies, run numbers and cursors.
- A stranger, a removed tester, reused idempotency keys, and two played reports racing a withdrawal.
- A second server on the same data, which is refused. A journal that's cut short opens at its last
  whole change, and the log says so.
- The largest plan up to the limit of 100,000 runs, with 4,012 open failures (at most 0.1 s a claim),
  and then a restart and a build with 1,000 fixes. The README's plan of 23,040 mixes with every run
  failing, to its end (72,312 runs, at most about 0.25 s a claim).

The limits of 1,000 testers and 1,000 builds weren't reached.

### Bugs

None found.

### Questions for the owner

All three are settled. A failed follow-up now outlasts its failure's passing retest (1). The behavior
stays for a run that's withdrawn before it's reported (2) and one that's held across a start over (3),
which README.md lists under "Limits to know about".

## 2027-01-07: second review, of accounts, limits and upgrades

Read all of the code and its claims, and then tried the built server where the last review hadn't:

- Odd member names and passwords, logging out and restarting, and a stranger guessing the lead's
  password. Cursors from another plan or member, and a member's 100 plans, page by page.
- The limits of 1,000 testers (the lead is one) and 1,000 builds, which both hold. On the largest plan,
  999 claims at once got 999 different setups in 6 s. With 16,000 runs pending, a revision took 0.3 s.
- Data from the first release, opened and added to by the one with builds and then by this one. Each
  gave the same reports. Going back a release is refused, and loses nothing.
- Writes that fail at the disk, which get 507 and lose no accepted result. Eight revisions racing,
  with idempotency keys.
- Slow searches: a named option that's a dead end two steps later (at most 0.14 s), and 256 phones by
  64 languages with every run failing, to its end (47,831 runs). There a claim that got 204 took 0.8 s,
  close to its limit of 1 s, but none was stopped.

### Bugs

1. **A member's name that isn't in ASCII is refused well short of 64 characters.** `POST /join` with
   `{"name": "Анастасия Александровна Овчинникова", "password": "a long password"}` should get 200,
   since the name has 35 characters and NOTES.md allows a member 64. It got 400 `bad_name`, "that isn't
   a valid name", which doesn't say that it's too long. So did `लक्ष्मीनारायण सुब्रमण्यम` (24) and
   33 of `é`, while 32 of `é` and 64 of `x` were accepted. It's minor, as a shorter name works.
   Now fixed.

### Questions for the owner

Both are settled. Options that are sent in the wrong place now get 400 (1). A wrong pass can still only
be discounted by starting over (2), which README.md lists under "Limits to know about".
