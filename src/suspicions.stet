// Works out which of a failed setup's options are under suspicion.
import ./coverage
import ./failures { Failure }
import ./follow_ups
import ./runs { Run }
import ./search
import ./setups { Combination, Pair, PerSetting, Setting, Setup }
import ./spaces { Space }

pub data Suspicion { failure: Failure, combination: Combination }

// Whether it has passed on this build or a later one.
spec fn has_passed(runs: [Run], combination: Combination, build: Int) -> Bool {
  any run in runs {
    run.status == :passed and run.build >= build and setups.matches(run.setup, combination)
  }
}

spec fn all_follow_ups_failed(space: Space, failure: Failure) -> Bool {
  every setting: Setting {
    match failure.follow_ups.get(setting) {
      some(run) => run.status == :failed
      none => not spaces.has_variation(space, failure.setup, setting)
    }
  }
}

// The combination that NOTES.md says to suspect.
pub spec fn true_suspect(space: Space, runs: [Run], failure: Failure) -> Combination {
  left: Combination = setups.per_setting(setting => match failure.follow_ups.get(setting) {
    some(run) if run.status == :failed => none
    else => some(failure.setup.get(setting))
  })

  if all_follow_ups_failed(space, failure) or has_passed(runs, left, failure.build) {
    setups.whole(failure.setup)
  } else {
    left
  }
}

// An option is cleared if the run still failed without it.
fn not_cleared(failure: Failure) -> Combination {
  setups.per_setting(setting => {
    if failure.follow_ups.get(setting)?.status == :failed {
      none
    } else {
      some(failure.setup.get(setting))
    }
  })
}

// Says which settings a combination has an option for.
fn shape_of(combination: Combination) -> PerSetting<Bool> {
  setups.per_setting(setting => combination.get(setting) is not none)
}

// The newest build on which each combination has passed.
data Passes { newest: Map<Combination, Int> = Map() }

fn Passes.has(self, combination: Combination, build: Int) -> Bool {
  @newest.get(combination) is some(newest) and newest >= build
}

// Finds the passing runs that contain these combinations. It reads the runs once for each set of
// settings, of which there are at most 32, and not once for each combination.
fn seen_to_pass(combinations: [Combination], runs: [Run]) -> Passes {
  claim every combination in combinations {
    every build: Int {
      result.has(combination, build) == has_passed(runs, combination, build)
    }
  }

  wanted = Set.of(combinations)
  shapes = Set.of(combinations.map(shape_of))
  var seen = Passes {}
  for shape in shapes {
    invariant every combination in combinations {
      every build: Int {
        seen.has(combination, build)
          == (not _rest.has(shape_of(combination)) and has_passed(runs, combination, build))
      }
    }

    spec earlier = seen
    for done, run in runs {
      invariant every combination in combinations {
        every build: Int {
          seen.has(combination, build)
            == (earlier.has(combination, build)
              or (shape_of(combination) == shape and has_passed(runs[..done], combination, build)))
        }
      }

      if run.status != :passed { continue }
      part = setups.per_setting(setting => if shape.get(setting) {
        some(run.setup.get(setting))
      } else {
        none
      })

      if wanted.has(part) and not seen.has(part, run.build) { seen.newest[part] = run.build }
    }
  }

  seen
}

// Returns whether a follow-up has passed, or one still could.
fn may_be_explained(space: Space, failure: Failure) -> Bool {
  claim result == not all_follow_ups_failed(space, failure)

  Setting.all.any(setting => match failure.follow_ups.get(setting) {
    some(run) => run.status != :failed
    none => space.can_vary(failure.setup, setting)
  })
}

// With two bugs in one setup, or one that comes and goes, the follow-ups can clear too much. If
// they have all failed, or what they leave has passed, the whole setup stays under suspicion. A
// pass on an earlier build shows nothing, since a new build can break what used to work.
fn suspect(space: Space, failure: Failure, passed: Passes) -> Combination {
  claim setups.matches(failure.setup, result) and result != setups.no_options
  claim every setting: Setting {
    if result.get(setting) is none { failure.follow_ups.get(setting)?.status == :failed }
  }

  left = not_cleared(failure)
  if may_be_explained(space, failure) and not passed.has(left, failure.build) {
    left
  } else {
    setups.whole(failure.setup)
  }
}

// Returns one for each open failure, the oldest first.
pub fn open_suspicions(space: Space, runs: [Run]) -> List<Suspicion> {
  // No failure is explained away.
  claim every at, run in runs {
    if failures.is_open_failure(run) {
      result.any(suspicion => {
        suspicion.failure.number == at + 1
          and setups.matches(run.setup, suspicion.combination)
          and suspicion.combination != setups.no_options
      })
    }
  }

  // Nothing else is suspected, and each failure is narrowed down as far as its follow-ups go.
  claim every suspicion in result {
    failures.is_failure_in(runs, suspicion.failure)
      and suspicion.combination == true_suspect(space, runs, suspicion.failure)
  }

  claim every later, suspicion in result {
    every earlier in 0..later { result[earlier].failure.number < suspicion.failure.number }
  }

  claim every setup: Setup {
    if follow_ups.are_linked(runs) and failures.is_known_to_fail(runs, setup) {
      any suspicion in result { suspicion.holds_back(setup) }
    }
  }

  open = failures.open_failures(runs)
  left = open.map(not_cleared)
  passed = seen_to_pass(left, runs)
  prove every at, failure in open {
    left[at] == not_cleared(failure)
      and passed.has(left[at], failure.build) == has_passed(runs, left[at], failure.build)
  }

  open.map(failure => Suspicion { failure, combination: suspect(space, failure, passed) })
}

// Returns the pairs that are part of a combination under suspicion, and have never passed.
pub fn doubtful_pairs(open: [Suspicion], runs: [Run]) -> Set<Pair> {
  if open.is_empty() { return Set() }

  passed = coverage.pairs_in_runs(runs, :passed)
  Set.of(open.flat_map((Suspicion { failure, combination }) => {
    setups.pairs_in(failure.setup).filter(pair => {
      [pair.first, pair.second].all(choice => combination.get(choice.setting) is not none)
        and not passed.has(pair)
    })
  }))
}

// Whether a setup repeats this setting's follow-up, which failed but didn't clear its option.
spec fn Suspicion.repeats(self, setting: Setting, setup: Setup) -> Bool {
  @failure.follow_ups.get(setting) is some(run)
    and run.status == :failed
    and run.setup == setup
    and @combination.get(setting) is not none
}

pub spec fn Suspicion.holds_back(self, setup: Setup) -> Bool {
  setups.matches(setup, @combination) or any setting: Setting { @repeats(setting, setup) }
}

// Returns what would only fail again: each combination, and the failed follow-ups that it doesn't
// account for.
pub fn to_avoid(open: [Suspicion]) -> Set<Combination> {
  claim every setup: Setup {
    search.avoids(setup, result) == every suspicion in open { not suspicion.holds_back(setup) }
  }

  var avoided = Set<Combination>()
  for done, Suspicion { failure, combination } in open {
    invariant every setup: Setup {
      search.avoids(setup, avoided)
        == every suspicion in open[..done] { not suspicion.holds_back(setup) }
    }

    avoided.add(combination)
    spec earlier = avoided
    for tried, setting in Setting.all {
      invariant every setup: Setup {
        search.avoids(setup, avoided)
          == (search.avoids(setup, earlier) and every other: Setting {
            not (Int(other) < tried and open[done].repeats(other, setup))
          })
      }

      run = failure.follow_ups.get(setting) else continue
      if run.status == :failed and combination.get(setting) is not none {
        avoided.add(setups.whole(run.setup))
      }
    }
  }

  avoided
}

// Whether every result so far is explained by this one bug.
spec fn explains(bug: Combination, runs: [Run]) -> Bool {
  every run in runs {
    match run.status {
      :failed => setups.matches(run.setup, bug)
      :passed => not setups.matches(run.setup, bug)
      :pending | :withdrawn => true
    }
  }
}

// If the game has one bug, nothing is held back that would have passed.
pub proof fn sound_setups_are_not_held_back(space: Space, runs: [Run], bug: Combination) {
  require follow_ups.are_linked(runs), explains(bug, runs)
  claim every suspicion in open_suspicions(space, runs) {
    every setup: Setup {
      if suspicion.holds_back(setup) { setups.matches(setup, bug) }
    }
  }
}

// If the game has one bug, a failure's five follow-ups narrow it down to just that.
pub proof fn follow_ups_find_the_bug(space: Space, runs: [Run], bug: Combination) {
  require follow_ups.are_linked(runs), explains(bug, runs), bug != setups.no_options
  claim every suspicion in open_suspicions(space, runs) {
    if every setting: Setting {
      suspicion.failure.follow_ups.get(setting)?.status is some(:passed | :failed)
    } {
      suspicion.combination == bug
    }
  }

  prove every suspicion in open_suspicions(space, runs) {
    every setting: Setting {
      if suspicion.failure.follow_ups.get(setting) is some(run)
          and run.status is :passed | :failed {
        (run.status == :failed) == (bug.get(setting) is none)
      }
    }
  }
}
