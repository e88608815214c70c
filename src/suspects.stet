// Groups the open failures for the report, by the combination that each is blamed on.
import ./failures { Failure }
import ./runs { Run }
import ./setups { Combination }
import ./spaces { Space }
import ./suspicions

pub data Suspect { combination: Combination, failures: List<Failure> }

// Lists first the combinations that account for the most failures.
pub fn ranked(space: Space, runs: [Run]) -> List<Suspect> {
  // A failure is in the report until it's closed, under some of its own options.
  claim every at, run in runs {
    if failures.is_open_failure(run) {
      any suspect in result {
        suspect.failures.any(failure => failure.number == at + 1)
          and setups.matches(run.setup, suspect.combination)
          and suspect.combination != setups.no_options
      }
    }
  }

  // Nothing else is, and a combination is listed once.
  claim every suspect in result {
    not suspect.failures.is_empty() and every failure in suspect.failures {
      failures.is_failure_in(runs, failure)
        and suspect.combination == suspicions.true_suspect(space, runs, failure)
    }
  }

  claim every later, suspect in result {
    every earlier in 0..later {
      result[earlier].combination != suspect.combination
        and result[earlier].failures.size >= suspect.failures.size
    }
  }

  open = suspicions.open_suspicions(space, runs)
  grouped = open.group_by(suspicion => suspicion.combination).map((combination, group) => Suspect {
    combination,
    failures: group.map(suspicion => suspicion.failure),
  })

  prove every suspicion in open {
    any suspect in grouped {
      suspect.combination == suspicion.combination and suspect.failures.has(suspicion.failure)
    }
  }

  grouped.sorted_by(suspect => -suspect.failures.size)
}
