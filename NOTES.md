# Notes

## Open questions

SPEC.md is a short brief. Where it's silent on something that matters, this is what was decided.

- **What is a pair that nobody forbade, but that no allowed setup can contain?** Say that a phone
  can only run low graphics, and low graphics is forbidden on 5G. That phone on 5G counts as
  forbidden, and the report says how many pairs are implied like this. Otherwise a plan could never
  be finished.
- **What is a pair that has only been in failed runs?** It's untried, since the brief has four
  counts and a pair is covered only by a pass.
- **Can the lead add a sixth setting?** No. The five are those that the brief names, and the lead
  lists their options. A game that doesn't vary one of them lists a single option for it.
- **Who is the lead?** Anyone may sign up. Whoever creates a plan leads it, and gives its
  testers a code to join with.

## What must always hold

1. I'm never handed a setup that contains a forbidden pair, or a phone that I don't have.
2. A pair counts as covered only after a run that contains it has passed.
3. Covered, pending, untried and forbidden pairs add up to the total number of pairs.
4. A follow-up differs from the failed setup in exactly one option.
5. A result that I've reported is never lost or changed, and nobody else can report my run.
6. A failure stays under suspicion until the lead resolves it.
7. Nobody outside a plan can see it or change it.
