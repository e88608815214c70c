# Reviews

## 2027-01-06: independent review

Read all of the code and its claims, and then tried the built server over HTTP:

- Odd names, notes, cursors, run numbers and JSON, and a member's 101st plan.
- A removed tester repeating requests with their idempotency keys, eight claims at once, and a kill
  and restart.
- The largest plan to its end (16,384 runs, at most 30 ms a claim), and for up to 24,000 runs with
  flaky results, broken options and forbidden pairs that make dead ends. Also revising it with
  3,000 runs pending, and a small plan with 60,000 runs.

The limits of 1,000 testers and 100,000 runs weren't reached.

### Bugs

1. **Options that differ only in the spacing inside them are accepted.** `POST /plans` with
   `"phone": ["Pixel 8", "Pixel  8"]` should get 400, since NOTES.md says that two options can't
   differ only in case or spacing. It got 201, and so did `Pixel8`, and a no-break space or a tab in
   place of the space. One phone then counts as two, and as options can't be removed, testers have
   to run it twice or leave the plan unfinished. Now fixed.

### Questions for the owner

All seven are settled. A revision that leaves out `forbidden` keeps the forbidden pairs (1), and
a tester gets past a setup that they can't run by naming options in their claim (4). The behavior
stays for the other five, which README.md lists under "Limits to know about".
