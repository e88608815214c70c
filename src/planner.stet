// Decides what a tester runs next.
import ./coverage
import ./failures
import ./follow_ups
import ./greedy
import ./retests
import ./runs { Run }
import ./scopes { Scope }
import ./setups { Setup }
import ./spaces { Space }
import ./suspicions

// Retests come first, and then follow-ups, so that a bug is closed or narrowed down before more
// runs are spent on it. `since` is the build at which the plan last started over.
pub fn next_run(space: Space, runs: [Run], since: Int, scope: Scope) -> Run? {
  claim if result is some(run) {
    scope.phones.has(run.setup.phone)
      and setups.matches(run.setup, scope.named)
      and every pair in space.forbidden { not setups.contains(run.setup, pair) }
  }

  claim if result is some(run) and run.follows is not none { follow_ups.is_follow_up(runs, run) }

  // Every run starts out pending, with options that the plan lists.
  claim if result is some(run) {
    run.status == :pending
      and not run.is_closed
      and run.listed_in is none
      and run.fixed_by is none
      and spaces.is_allowed(space, run.setup)
  }

  // A retest repeats the oldest failure that is waiting for one that fits the scope. Anything else
  // means that none fits.
  claim if result is some(run) and run.retests is some(failure) {
    retests.is_due(space, runs, scope, failure)
      and run == (Run { setup: runs[failure - 1].setup, retests: failure })
      and retests.none_is_due(space, runs, scope, failure - 1)
  } else {
    retests.none_is_due(space, runs, scope, runs.size)
  }

  // A follow-up is one that is waiting, of the oldest failure that has one that fits the scope.
  // Anything else but a retest means that none fits.
  claim if result is some(run) and run.follows is some(link) {
    follow_ups.is_due(space, runs, scope, link, run.setup)
      and follow_ups.none_is_due(space, runs, scope, link.failure - 1)
  } else {
    result?.retests is not none or follow_ups.none_is_due(space, runs, scope, runs.size)
  }

  // No fresh run is wasted, and no tester is sent away while they could help.
  spec avoided = suspicions.to_avoid(suspicions.open_suspicions(space, runs))
  spec counted = coverage.counted(runs, since)
  claim match result {
    some(run) => run.follows is not none
      or run.retests is not none
      or greedy.is_useful(space, counted, scope, avoided, run.setup)
    none => every setup: Setup { not greedy.is_useful(space, counted, scope, avoided, setup) }
  }

  // However many bugs there are, no fresh run is spent on a setup that is known to fail.
  claim if result is some(run)
      and run.follows is none
      and run.retests is none
      and follow_ups.are_linked(runs) {
    not failures.is_known_to_fail(runs, run.setup)
  }

  if retests.next_retest(space, runs, scope) is some(run) { return run }
  if follow_ups.next_follow_up(space, runs, scope) is some(run) { return run }
  open = suspicions.open_suspicions(space, runs)
  Run { setup: try greedy.fresh_setup(space, coverage.counted(runs, since), scope, open) }
}
