# Reviews

## 2027-01-06: independent review

Read all of the code and its claims, and then tried the built server over HTTP:

- Odd names, notes, cursors, run numbers and JSON, and a member's 101st plan.
- A removed tester repeating requests with their idempotency keys, eight claims at once, and a kill
  and restart.
- The largest plan to its end (16,384 runs, at most 30 ms a claim), and for up to 24,000 runs with
  flaky results, broken options and forbidden pairs that make dead ends. Also revising it with
  3,000 runs pending, and a small plan with 60,000 runs.

The limits of 1,000 testers and 100,000 runs weren't reached.

### Bugs

1. **Options that differ only in the spacing inside them are accepted.** `POST /plans` with
   `"phone": ["Pixel 8", "Pixel  8"]` should get 400, since NOTES.md says that two options can't
   differ only in case or spacing. It got 201, and so did `Pixel8`, and a no-break space or a tab in
   place of the space. One phone then counts as two, and as options can't be removed, testers have
   to run it twice or leave the plan unfinished. Now fixed.

### For the owner to decide

Each of these was seen, and SPEC.md doesn't rule it out, so it's left as it is.

1. **A revision that leaves out `forbidden` lifts every forbidden pair.** A lead who adds a phone
   with just `name` and `options` gets 200, and testers can then be handed what was forbidden. The
   field could be required on `PUT`, or be kept when it's left out.
2. **A build that fails everywhere keeps testers busy.** On the README's 40-phone plan, claims were
   still being served after 18,000 failed runs, and the lead had 3,052 suspects to resolve, one
   request each. Claims could pause after many failures that nothing explains, or the lead could
   resolve many at once.
3. **Two bugs can hold back a whole phone** (named in NOTES.md). With one bug in a phone on low
   graphics and another in a language on high graphics, the phone alone was blamed, and it got no
   more fresh runs. A failed follow-up could be tried again with another option before it clears one.
4. **A tester can't skip a setup.** One who withdraws a run, say for want of a 5G signal, is handed
   the same setup on their next claim. It could go to the back of their queue.
5. **One tester can use up a plan's 100,000 runs,** since withdrawn runs count. A loop of claims and
   withdrawals used 60,000 in nine minutes, and they can't be got back. Each tester could have a quota.
6. **Resolving a failure discards follow-ups that are being played.** Their testers get 409 when
   they report, even if it still crashes. Such a result could be kept as a new failure.
7. **A claim's search holds up every other write.** On the largest plan, with 12,000 forbidden pairs
   and one broken language, claims took up to 0.45 s. None was refused, but one that took over 1 s
   would be, as it might on a slower machine. Anyone may sign up and make such a plan. The search
   could run before the change, at the price of retries when testers claim at once.
