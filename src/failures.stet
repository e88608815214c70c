// Finds the open failures among a plan's runs, each with its one follow-up for each setting. The
// top of runs.stet says what a failure is.
import ./runs { FollowUp, Run }
import ./setups { PerSetting, Setting, Setup }

// `follow_ups` has none for a setting that is still waiting for its follow-up.
pub data Failure { number: Int, setup: Setup, build: Int, follow_ups: PerSetting<Run?> }

// The claims' own version of `Run.is_open_failure`, so that one slip can't change both.
pub spec fn is_open_failure(run: Run) -> Bool {
  run.status == :failed
    and (run.follows is none or run.listed_in is not none)
    and run.retests is none
    and not run.is_closed
}

// The follow-up that stands for this link. One that was withdrawn doesn't count.
pub spec fn follow_up_in(runs: [Run], link: FollowUp) -> Run? {
  claim match result {
    some(run) => runs.has(run) and run.follows == link and run.status != :withdrawn
    none => every run in runs { run.follows != link or run.status == :withdrawn }
  }

  last = runs.last() else return none
  if last.follows == link and last.status != :withdrawn { return last }
  follow_up_in(runs[..runs.size - 1], link)
}

// Whether this is the setup of an open failure, or of one of its follow-ups that failed too.
pub spec fn is_known_to_fail(runs: [Run], setup: Setup) -> Bool {
  any link: FollowUp {
    1 <= link.failure <= runs.size
      and is_open_failure(runs[link.failure - 1])
      and (runs[link.failure - 1].setup == setup
        or (follow_up_in(runs, link) is some(run) and run.status == :failed and run.setup == setup))
  }
}

fn follow_ups_by_link(runs: [Run]) -> Map<FollowUp, Run> {
  claim every link: FollowUp { result.get(link) == follow_up_in(runs, link) }

  var follow_ups = Map<FollowUp, Run>()
  for run in runs {
    if run.follows is some(link) and run.status != :withdrawn { follow_ups[link] = run }
  }

  follow_ups
}

// Whether `failure` is an open failure among these runs, and has its own follow-ups.
pub spec fn is_failure_in(runs: [Run], failure: Failure) -> Bool {
  1 <= failure.number <= runs.size
    and is_open_failure(runs[failure.number - 1])
    and runs[failure.number - 1].setup == failure.setup
    and runs[failure.number - 1].build == failure.build
    and every setting: Setting {
      failure.follow_ups.get(setting)
        == follow_up_in(runs, FollowUp { failure: failure.number, setting })
    }
}

// Returns them with the oldest first.
pub fn open_failures(runs: [Run]) -> List<Failure> {
  claim every failure in result { is_failure_in(runs, failure) }
  claim every later, failure in result {
    every earlier in 0..later { result[earlier].number < failure.number }
  }

  claim every at, run in runs {
    if is_open_failure(run) { result.any(failure => failure.number == at + 1) }
  }

  follow_ups = follow_ups_by_link(runs)
  var failures = List<Failure>()
  for at, run in runs {
    invariant every failure in failures { failure.number <= at }

    if not run.is_open_failure() { continue }
    number = at + 1
    failures.push(Failure {
      number,
      setup: run.setup,
      build: run.build,
      follow_ups: setups.per_setting(setting => follow_ups.get(FollowUp {
        failure: number,
        setting,
      })),
    })
  }

  failures
}
