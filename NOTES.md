# Notes

There are no open questions about the spec. README.md explains the terms that are used here.

## What must always hold

1. I'm never handed a setup that contains a forbidden pair, or a phone that I don't have, and I
   can't report one as played.
2. A pair counts as covered only after a run that contains it has passed. If the lead has started
   over, that run was claimed since they last did.
3. Covered, pending, untried and forbidden pairs add up to the total number of pairs.
4. A follow-up differs from the failed setup in exactly one option.
5. Nobody else can report my run. Once I have, its result is never lost or changed, and neither is
   its `setup` or its `handed_out`.
6. A setup that fails stays in the suspects, as a failure or as one's follow-up, until the lead
   resolves that failure, or that exact setup passes a retest claimed since it was last listed.
7. Nobody outside a plan can see it or change it, and joining it takes its current code.
8. A plan's runs are numbered from 1, without gaps.
9. A pair that nobody forbade is implied exactly when the plan's current forbidden pairs leave no
   setup that contains it.
10. A pair that I forbade stays forbidden until I send a list of forbidden pairs without it.
11. A new run has every option that I named in my claim.
12. I'm told that there's no work only when no waiting retest, no follow-up that's due and no useful
    fresh setup fits what I named.
13. A run's build is the newest one when it was claimed, and never changes.
14. When my report is accepted, it counts for the options that I played, and never for one that I
    replaced.
15. A write to a plan never ignores a query or a body that I sent.

## Other rules

### Plans and people

- A plan has to allow at least one setup. A new plan without `forbidden` forbids nothing.
- `"forbidden": null` is refused, but inside a pair, a null is the same as leaving that setting out.
- Two options of a setting can't differ only in case or spacing, so `Pixel 8` and `pixel8` are the
  same, though a plan keeps any that it was saved with. A request has to spell an option as the plan
  does.
- A pair has the first status that fits: forbidden, covered, pending, untried. So one that has only
  been in failed runs is untried.
- A plan's join code works until the lead makes another, or anyone leaves or is removed.
- The lead can't leave or be replaced. Plans and accounts can't be deleted.

### Claims

- A tester holds at most one run on each phone. Until it ends, a claim that names that phone or no
  phone returns it, whatever other options the claim names.
- Retests and follow-ups go the oldest failure first, to any tester whose claim they fit. A follow-up
  fits if any allowed option for its changed setting does. Those that can't fit keep waiting.
- Named options apply to that claim alone, and those that are forbidden together get 204.
- A blank or unknown option, a setting that's named twice, or any other name in the query gets 400,
  even if the tester holds a run or lacks the phone. Settings are in lower case, so `?Network=` is
  refused.

### Results and withdrawals

- Sending the same result, note and played setup again is harmless, even if its phone has been dropped
  or one of its pairs forbidden since. Anything else gets 409.
- `"played": null` is the same as leaving it out, but a null option or an unknown setting inside it
  gets 400. So does an option that the plan doesn't list, even if the run has ended, though anyone but
  its tester gets 403 or 404 first.
- A played setup with a forbidden pair or an unregistered phone gets 409, and leaves its run pending.
  The tester can register the phone, or the lead can lift the pair, and then it can be reported.
- A played setup may be one that's held back, or on a phone where the tester holds another run.
- A retest that's played differently becomes a fresh run, and so does a follow-up, unless it still
  differs from its failure in just its own setting. It then has no `follows` or `retests`, and the
  retest or follow-up waits to be claimed again.
- A pending run never expires, so the lead withdraws one that has been abandoned.
- A pending run is withdrawn when its tester leaves or drops its phone, when one of its pairs is
  forbidden, or when it's a retest and its failure is listed again. The same setup may be handed out
  again after any withdrawal.

### Follow-ups and suspects

- A failure gets one follow-up for each setting that has another allowed option. A follow-up may
  repeat a setup that has been run before, and counts even if it's on a later build than its failure.
- A follow-up prefers a new option that isn't in doubt, and then one whose pairs have passed.
- An option is cleared when the follow-up that changed it still fails. The options that are left are
  the suspected combination, so it includes any setting that couldn't be changed.
- The whole setup is suspected instead if every possible follow-up has failed, or if a passing run
  on the failure's build or a later one contains all that is left. The failure's build is that of
  the run that first failed, whatever its retests show.
- The suspects list each combination once, and those with the most failures come first.
- When the lead resolves a failure, its follow-ups leave the suspects with it. That covers nothing, and
  doesn't ask for the failed setup to be run again. Resolving one that's already closed changes nothing.
- A promoted follow-up still shows its `follows`, and isn't added to the `fixes` of the build that it
  counts as listed by. It keeps its own build, and its place by run number among the failures. It
  waits for a retest even if its setup has passed in another run since.

### Builds and retests

- Build names are compared exactly, so `rc1` and `RC1` are two builds. A repeated name gets 409 even
  if its `fixes` are bad too.
- `fixes` may only list open failures, once each. A failed retest isn't a failure, so it can't be
  listed or resolved.
- Each listing gets one retest, which is never held back, and waits again if it's withdrawn. The
  suspects show a listed failure's `retest` as waiting, pending, failed or impossible.
- Only a forbidden pair makes a retest impossible. While nobody has its phone, it keeps waiting.
- While its retest is waiting or pending, a failure hands out no follow-ups, though they still show
  as waiting. They go on if the retest fails, or while it's impossible.
- A passing retest closes its own failure and no other, even if the plan has started over since it
  was claimed. `fixed_in` is the retest's build, which may be later than the one that listed it.
- Starting over withdraws nothing and closes nothing. Earlier runs make no pair covered or pending,
  but one that fails late is still a failure, and follow-ups still prefer the options that they passed.

### Malformed requests

- Apart from a claim's five names, no write to `/plans` or under it takes a query. One that takes no
  body accepts only an empty one or `{}`. A bare `?` is no query, and `{}` may have whitespace, but
  whitespace alone is refused.
- A query or a body that a write doesn't take gets 400 whoever sends it, ahead of a 403, 404 or 409.
  The `field` is the query's first name, even if the body is bad too. A build of the wrong shape, or
  with a bad name, also gets 400 whoever sends it.
- Someone outside a plan gets 404 for a claim, unless its body is refused, or it names a setting twice
  or has an option that can't be decoded. That gets 400 whether or not the plan exists.

### Sizes

- A plan has up to 256 phones, 64 languages and 16 options of each other setting, in up to 4 MiB of
  JSON. It has up to 1,000 testers, 100,000 runs and 1,000 builds, and a build lists up to 1,000 fixes.
  A member leads up to 100 plans.
- The name of a plan, an option or a build has up to 80 characters, and a note up to 2,000. These count
  Unicode code points, so an accent that's typed separately is one more.
- A member's name has up to 64 characters in up to 254 bytes of UTF-8, so 63 if they're all emoji. A
  longer one gets 400 `bad_name`.
- A page has up to 50 plans. For builds, runs and pairs, `?limit=` is 1 to 1,000, and 100 by default. A
  page of builds may end before its limit if they have many fixes, so go by `next`.
