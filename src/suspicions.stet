// Works out which of a failed setup's options are under suspicion.
import ./coverage
import ./failures { Failure }
import ./runs { Run }
import ./setups { Combination, Pair, Setting }
import ./spaces { Space }

pub data Suspicion { failure: Failure, combination: Combination }

// An option is cleared if the run still failed without it.
fn not_cleared(failure: Failure) -> Combination {
  setups.per_setting(setting => {
    if failure.follow_ups.get(setting)?.status == :failed {
      none
    } else {
      some(failure.setup.get(setting))
    }
  })
}

// Returns the combinations that some passing run contains. It reads the runs once for each set of
// settings, of which there are at most 32, and not once for each combination.
fn seen_to_pass(combinations: [Combination], runs: [Run]) -> Set<Combination> {
  wanted = Set.of(combinations)
  shapes = Set.of(
    combinations.map(
      combination => setups.per_setting(setting => combination.get(setting) is not none)
    )
  )
  var seen = Set<Combination>()
  for shape in shapes {
    for run in runs {
      if run.status != :passed { continue }
      part = setups.per_setting(setting => if shape.get(setting) {
        some(run.setup.get(setting))
      } else {
        none
      })

      if wanted.has(part) { seen.add(part) }
    }
  }

  seen
}

// Returns whether a follow-up has passed, or one still could.
fn may_be_explained(space: Space, failure: Failure) -> Bool {
  Setting.all.any(setting => match failure.follow_ups.get(setting) {
    some(run) => run.status != :failed
    none => space.can_vary(failure.setup, setting)
  })
}

// With two bugs in one setup, or one that comes and goes, the follow-ups can clear too much. If
// they have all failed, or what they leave has passed, the whole setup stays under suspicion.
fn suspect(space: Space, failure: Failure, passed: Set<Combination>) -> Combination {
  claim setups.matches(failure.setup, result) and result != setups.no_options
  claim every setting: Setting {
    if result.get(setting) is none { failure.follow_ups.get(setting)?.status == :failed }
  }

  left = not_cleared(failure)
  if may_be_explained(space, failure) and not passed.has(left) {
    left
  } else {
    setups.whole(failure.setup)
  }
}

// Returns one for each open failure, the oldest first.
pub fn open_suspicions(space: Space, runs: [Run]) -> List<Suspicion> {
  // No failure is explained away.
  claim every at, run in runs {
    if failures.is_open_failure(run) {
      result.any(suspicion => {
        suspicion.failure.number == at + 1
          and setups.matches(run.setup, suspicion.combination)
          and suspicion.combination != setups.no_options
      })
    }
  }

  open = failures.open_failures(runs)
  passed = seen_to_pass(open.map(not_cleared), runs)
  open.map(failure => Suspicion { failure, combination: suspect(space, failure, passed) })
}

// Returns the pairs that are part of a combination under suspicion, and have never passed.
pub fn doubtful_pairs(open: [Suspicion], runs: [Run]) -> Set<Pair> {
  if open.is_empty() { return Set() }

  passed = coverage.pairs_in_runs(runs, :passed)
  Set.of(open.flat_map((Suspicion { failure, combination }) => {
    setups.pairs_in(failure.setup).filter(pair => {
      [pair.first, pair.second].all(choice => combination.get(choice.setting) is not none)
        and not passed.has(pair)
    })
  }))
}

// Returns what would only fail again: each combination, and the failed follow-ups that it doesn't
// account for.
pub fn to_avoid(open: [Suspicion]) -> Set<Combination> {
  var avoided = Set<Combination>()
  for Suspicion { failure, combination } in open {
    avoided.add(combination)
    for setting in Setting.all {
      run = failure.follow_ups.get(setting) else continue
      if run.status == :failed and combination.get(setting) is not none {
        avoided.add(setups.whole(run.setup))
      }
    }
  }

  avoided
}
