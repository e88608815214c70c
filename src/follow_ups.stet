// Builds the follow-ups to a failure. They're built when they're claimed, so that each suits the
// phones of whoever claims it.
import ./coverage
import ./failures
import ./runs { FollowUp, Run }
import ./setups { Setting, Setup }
import ./spaces { Space }
import ./suspicions

pub spec fn differs_only_in(setting: Setting, a: Setup, b: Setup) -> Bool {
  every other: Setting { (a.get(other) != b.get(other)) == (other == setting) }
}

// Returns the allowed setups on these phones that differ from `failed` in just this setting.
fn variations(space: Space, failed: Setup, setting: Setting, phones: [u8]) -> List<Setup> {
  claim every setup in result {
    differs_only_in(setting, failed, setup)
      and spaces.is_allowed(space, setup)
      and phones.has(setup.phone)
  }

  if setting != :phone and not phones.has(failed.phone) { return [] }
  space.choices(setting)
    .map(choice => failed.with_value(setting, choice.option))
    .filter(setup => setup != failed and phones.has(setup.phone) and space.allows(setup))
}

// A follow-up only shows which option is to blame if its new option is sound. So this prefers the
// fewest pairs that are in doubt, and then the most that have passed.
fn most_telling(space: Space, candidates: [Setup], runs: [Run]) -> Setup? {
  claim if result is some(setup) { candidates.has(setup) }

  if candidates.is_empty() { return none }
  doubtful = suspicions.doubtful_pairs(suspicions.open_suspicions(space, runs), runs)
  passed = coverage.pairs_in_runs(runs, :passed)
  candidates.min_by(setup => {
    pairs = setups.pairs_in(setup)
    (pairs.count(pair => doubtful.has(pair)), -pairs.count(pair => passed.has(pair)))
  })
}

pub spec fn is_follow_up(runs: [Run], run: Run) -> Bool {
  run.follows is some(link)
    and runs.get(link.failure - 1) is some(failed)
    and failed.status == :failed
    and differs_only_in(link.setting, failed.setup, run.setup)
}

// Returns a follow-up that these phones can run, for the oldest failure that is waiting for one.
pub fn next_follow_up(space: Space, runs: [Run], phones: [u8]) -> Run? {
  claim if result is some(run) {
    is_follow_up(runs, run) and spaces.is_allowed(space, run.setup) and phones.has(run.setup.phone)
  }

  for failure in failures.open_failures(runs) {
    for setting in Setting.all {
      if failure.follow_ups.get(setting) is not none { continue }
      setup =
        most_telling(space, variations(space, failure.setup, setting, phones), runs) else continue
      return Run { setup, follows: FollowUp { failure: failure.number, setting } }
    }
  }

  none
}
