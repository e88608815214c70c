// A failure is a fresh run that failed. It gets one follow-up for each setting. A follow-up that
// fails is evidence about its failure and isn't a new one, or one bug would breed runs without end.
import ./runs { FollowUp, Run }
import ./setups { PerSetting, Setup }

// `follow_ups` has none for a setting that is still waiting for its follow-up.
pub data Failure { number: Int, setup: Setup, follow_ups: PerSetting<Run?> }

pub spec fn is_open_failure(run: Run) -> Bool {
  run.status == :failed and run.follows is none and not run.is_resolved
}

// Returns those that the lead hasn't resolved, the oldest first.
pub fn open_failures(runs: [Run]) -> List<Failure> {
  claim every failure in result {
    runs.get(failure.number - 1) is some(run)
      and is_open_failure(run)
      and run.setup == failure.setup
  }

  claim every at, run in runs {
    if is_open_failure(run) { result.any(failure => failure.number == at + 1) }
  }

  var follow_ups = Map<FollowUp, Run>()
  for run in runs {
    if run.follows is some(link) and run.status != :withdrawn { follow_ups[link] = run }
  }

  var failures = List<Failure>()
  for at, run in runs {
    if run.status != :failed or run.follows is not none or run.is_resolved { continue }
    number = at + 1
    failures.push(Failure {
      number,
      setup: run.setup,
      follow_ups: setups.per_setting(setting => follow_ups.get(FollowUp {
        failure: number,
        setting,
      })),
    })
  }

  failures
}
