// Decides what a tester runs next.
import ./follow_ups
import ./greedy
import ./runs { Run }
import ./setups
import ./spaces { Space }
import ./suspicions

// Follow-ups come first, so that a bug is narrowed down before more runs are spent on it.
pub fn next_run(space: Space, runs: [Run], phones: [u8]) -> Run? {
  claim if result is some(run) {
    phones.has(run.setup.phone)
      and every pair in space.forbidden { not setups.contains(run.setup, pair) }
  }

  claim if result is some(run) and run.follows is not none { follow_ups.is_follow_up(runs, run) }

  if follow_ups.next_follow_up(space, runs, phones) is some(run) { return run }
  Run {
    setup: try greedy.fresh_setup(space, runs, phones, suspicions.open_suspicions(space, runs)),
  }
}
