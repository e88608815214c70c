# Notes

## Open questions

SPEC.md is a short brief. Where it's silent on something that matters, this is what was decided.

- **What is a pair that nobody forbade, but that no allowed setup can contain?** Say that a phone
  can only run low graphics, and low graphics is forbidden on 5G. That phone on 5G counts as
  forbidden, and the report says how many pairs are implied like this. Otherwise a plan could never
  be finished.
- **What is a pair that has only been in failed runs?** It's untried, since the brief has four
  counts and a pair is covered only by a pass.
- **Can the lead add a sixth setting?** No. The five are those that the brief names, and the lead
  lists their options. A game that doesn't vary one of them lists a single option for it.
- **Who is the lead?** Anyone may sign up. Whoever creates a plan leads it, and gives its
  testers a code to join with.

## What must always hold

1. I'm never handed a setup that contains a forbidden pair, or a phone that I don't have, and I
   can't report one as played.
2. A pair counts as covered only after a run that contains it has passed.
3. Covered, pending, untried and forbidden pairs add up to the total number of pairs.
4. A follow-up differs from the failed setup in exactly one option.
5. A result that I've reported is never lost or changed, and nobody else can report my run.
6. A failure leaves the suspects only when the lead resolves it, or when its exact setup passes a
   retest claimed since the lead last listed it as fixed.
7. Nobody outside a plan can see it or change it, and joining it takes its current code.
8. A plan's runs are numbered from 1, without gaps.
9. A pair that nobody forbade is written off exactly when the plan's current forbidden pairs leave
   no setup that contains it.
10. A pair that I forbade stays forbidden until I send a list of forbidden pairs without it.
11. A new run has every option that I named in my claim.
12. I'm told that there's no work only when no waiting retest, no follow-up that's due and no useful
    fresh setup fits what I named.
13. After the lead starts over, a pair is covered only by a passing run claimed since then.
14. A run's build is the newest one when it was claimed, and never changes.
15. When my report is accepted, it counts for the options that I played, and never for one that I
    replaced.
16. Once I've reported a run, neither its `setup` nor its `handed_out` ever changes.
17. A setup that fails stays in the suspects, as a failure or as one's follow-up, until the lead
    resolves that failure or that exact setup passes a retest.
18. A write to a plan never ignores a query or a body that I sent.

## Other rules

- A pair has the first status that fits: forbidden, covered, pending (it's in a pending run), untried.
- A tester holds at most one run on each phone. A claim that names no phone returns any run that
  they hold, and the other four names never keep a held run from being returned.
- A bad name in a claim gets 400 even if the tester holds a run or lacks the phone. A setting's name
  is in lower case, so `?Network=` is refused.
- Someone outside a plan gets 404 for a claim, unless its body is refused, or it names a setting twice
  or has an option that can't be decoded. That gets 400 whether or not the plan exists.
- A query or a body that a write doesn't take gets 400 whoever sends it, ahead of a 403, 404 or 409.
  The `field` is the query's first name, even if the body is bad too. A bare `?` is no query, and `{}`
  may have whitespace, but whitespace alone is refused.
- A pending run never expires. The lead withdraws one that has been abandoned.
- A pending run is withdrawn when its tester leaves or drops its phone, when one of its pairs is
  forbidden, when it's a follow-up or a retest and its failure is closed, or when it's a retest and
  its failure is listed again. It can't be reported after that, and the same setup may be handed out
  again.
- A result is final. Sending the same result, note and played setup again is harmless, even if its
  phone has been dropped or one of its pairs forbidden since. Anything else gets 409.
- `"played": null` is the same as leaving it out, but a null option inside it gets 400. An option that
  the plan doesn't list gets 400 even if the run has ended, though anyone but its tester gets 403 or
  404 first.
- A played setup with a forbidden pair or an unregistered phone leaves its run pending. The tester can
  register the phone, or the lead can lift the pair, and then it can be reported.
- A follow-up or a retest that became a fresh run has no `follows` or `retests`, and covers its pairs
  or is a new failure.
- A played setup may be one that's held back, or on a phone where the tester holds another run. The
  suspects show a failure's played setup, and its `handed_out` is on the run.
- Retests go first, then follow-ups, and then fresh setups. Retests and follow-ups go the oldest
  failure first, to any tester whose claim they fit. A follow-up fits if any allowed choice for its
  changed setting does. Those that can't fit keep waiting.
- A failure gets one follow-up for each setting that has another allowed option. A follow-up that
  fails gets none of its own until it's a failure, and one may repeat a setup that has been run before.
- An option is cleared when the follow-up that changed it still fails. The options that are left are
  the suspected combination, so it includes any setting that couldn't be changed.
- The whole setup is suspected instead if every possible follow-up has failed, or if a passing run
  on the failure's build or a later one contains all that is left. The failure's build is that of
  the run that first failed, whatever its retests show.
- Fresh setups never contain a suspected combination, or repeat a failed follow-up, until the
  failure is closed. So pairs can stay untried while claims get 204. With two bugs in one setup,
  the combination may be too small, and hold back more than it should.
- Resolving a failure covers nothing, and doesn't ask for the failed setup to be run again. Resolving
  one that's already closed changes nothing.
- Each listing in a build's `fixes` gets one retest, of exactly the failed setup. It's never held
  back as a suspect, and waits again if it's withdrawn.
- While its retest is waiting or pending, a failure hands out no follow-ups, though they still show
  as waiting. They go on if the retest fails, or while it's impossible.
- Only a forbidden pair makes a retest impossible. While nobody has its phone, it keeps waiting, and
  so do its failure's follow-ups.
- A follow-up counts even if it's on a later build than its failure.
- A passing retest closes its own failure and no other, even if the plan has started over since it
  was claimed. `fixed_in` is the retest's build, which may be later than the one that listed it.
- A follow-up that becomes a failure keeps its own build and its place by run number among the
  failures. It waits for a retest even if its setup has passed in another run since.
- A failure that a retest closed in an earlier release took its failed follow-ups with it, and they
  stay out of the suspects.
- A failed retest isn't a new failure, so it can't be resolved or listed in `fixes`.
- Starting over withdraws nothing and closes nothing. Earlier runs make no pair covered or pending,
  but one that fails late is still a failure, and follow-ups still prefer the options that they passed.
- A page of builds may end before its `limit` if they have many fixes, so go by `next`.
- Build names are compared exactly, so `rc1` and `RC1` are two builds. A repeated name gets 409 even
  if its `fixes` are bad too. A body of the wrong shape, or with a bad name, gets 400 whoever sends it.
- A plan's join code works until the lead makes another, or anyone leaves or is removed.
- The lead can't leave or be replaced. Plans and accounts can't be deleted.
- A new plan without `forbidden` forbids nothing. Every revision works out the implied pairs again.
- A plan has to allow at least one setup. Two options of a setting can't differ only in case or
  spacing, so `Pixel 8` and `pixel8` are the same, though a plan keeps any that it was saved with. A
  request has to spell an option as the plan does.
- A plan has up to 256 phones, 64 languages and 16 options of each other setting, in up to 4 MiB of
  JSON, and up to 1,000 testers, 100,000 runs and 1,000 builds. A build lists up to 1,000 fixes. A
  member leads up to 100 plans. The name of a plan, an option or a build has up to 80 characters, a
  member's up to 64, and a note up to 2,000. These count Unicode code points, so an accent that's
  typed separately is one more. A member's name that's too long gets 400 `bad_name`.
