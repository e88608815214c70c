// Builds the follow-ups to a failure. They're built when they're claimed, so that each fits the
// scope of the claim.
import ./coverage
import ./failures
import ./retests
import ./runs { FollowUp, Run }
import ./scopes { Scope }
import ./setups { Setting, Setup }
import ./spaces { Space }
import ./suspicions

spec fn is_variation(
  space: Space,
  failed: Setup,
  setting: Setting,
  scope: Scope,
  setup: Setup,
) -> Bool {
  setups.differs_only_in(setting, failed, setup)
    and spaces.is_allowed(space, setup)
    and scopes.fits(scope, setup)
}

// Returns the allowed setups in this scope that differ from `failed` in just this setting.
fn variations(space: Space, failed: Setup, setting: Setting, scope: Scope) -> List<Setup> {
  claim every setup: Setup {
    result.has(setup) == is_variation(space, failed, setting, scope, setup)
  }

  rest_fits =
    Setting.all.all(other => other == setting or scope.has_choice(setups.choice_in(failed, other)))
  if not rest_fits { return [] }
  changed = space.choices(setting).map(choice => failed.with_value(setting, choice.option))
  prove every setup: Setup {
    if is_variation(space, failed, setting, scope, setup) {
      space.choices(setting).has(setups.choice_in(setup, setting))
        and setup == failed.with_value(setting, setup.get(setting))
        and changed.has(setup)
    }
  }

  changed.filter(
    setup => setup != failed
      and scope.has_choice(setups.choice_in(setup, setting))
      and space.allows(setup)
  )
}

// A follow-up only shows which option is to blame if its new option is sound. So this prefers the
// fewest pairs that are in doubt, and then the most that have passed.
fn most_telling(space: Space, candidates: [Setup], runs: [Run]) -> Setup? {
  claim match result {
    some(setup) => candidates.has(setup)
    none => candidates.is_empty()
  }

  if candidates.is_empty() { return none }
  doubtful = suspicions.doubtful_pairs(suspicions.open_suspicions(space, runs), runs)
  passed = coverage.pairs_in_runs(runs, :passed)
  candidates.min_by(setup => {
    pairs = setups.pairs_in(setup)
    (pairs.count(pair => doubtful.has(pair)), -pairs.count(pair => passed.has(pair)))
  })
}

pub spec fn is_follow_up(runs: [Run], run: Run) -> Bool {
  run.follows is some(link)
    and runs.get(link.failure - 1) is some(failed)
    and failed.status == :failed
    and setups.differs_only_in(link.setting, failed.setup, run.setup)
}

pub spec fn are_linked(runs: [Run]) -> Bool {
  every run in runs { run.follows is none or is_follow_up(runs, run) }
}

// Whether an open failure is waiting for this follow-up, and `setup` would do for it in this scope.
// None is due while the failure's retest is waiting or pending, since that may close it.
pub spec fn is_due(space: Space, runs: [Run], scope: Scope, link: FollowUp, setup: Setup) -> Bool {
  1 <= link.failure <= runs.size
    and failures.is_open_failure(runs[link.failure - 1])
    and retests.true_progress(space, runs, link.failure) is not some(:waiting | :pending)
    and failures.follow_up_in(runs, link) is none
    and is_variation(space, runs[link.failure - 1].setup, link.setting, scope, setup)
}

// Whether this scope fits no follow-up that the first `count` runs are waiting for.
pub spec fn none_is_due(space: Space, runs: [Run], scope: Scope, count: Int) -> Bool {
  every link: FollowUp {
    every setup: Setup {
      link.failure > count or not is_due(space, runs, scope, link, setup)
    }
  }
}

// Returns a follow-up that fits the scope, for the oldest failure that is waiting for one.
pub fn next_follow_up(space: Space, runs: [Run], scope: Scope) -> Run? {
  claim if result is some(run) {
    is_follow_up(runs, run)
      and spaces.is_allowed(space, run.setup)
      and scopes.fits(scope, run.setup)
  }

  claim match result {
    some(run) => run.follows is some(link)
      and run == (Run { setup: run.setup, follows: link })
      and is_due(space, runs, scope, link, run.setup)
      and none_is_due(space, runs, scope, link.failure - 1)
    none => none_is_due(space, runs, scope, runs.size)
  }

  open = failures.open_failures(runs)
  listed = retests.progress(space, runs)
  for done, failure in open {
    invariant every link: FollowUp {
      every setup: Setup {
        if is_due(space, runs, scope, link, setup) {
          any at in done..open.size { open[at].number == link.failure }
        }
      }
    }

    if listed.get(failure.number) is some(:waiting | :pending) { continue }
    for tried, setting in Setting.all {
      invariant every link: FollowUp {
        every setup: Setup {
          if link.failure == failure.number and Int(link.setting) < tried {
            not is_due(space, runs, scope, link, setup)
          }
        }
      }

      if failure.follow_ups.get(setting) is not none { continue }
      setup =
        most_telling(space, variations(space, failure.setup, setting, scope), runs) else continue
      return Run { setup, follows: FollowUp { failure: failure.number, setting } }
    }
  }

  none
}
