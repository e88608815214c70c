// A failure that a build lists as fixed waits for one retest, which is a run of exactly its setup.
import ./failures
import ./runs { Run, Status }
import ./scopes { Scope }
import ./spaces { Space }

// How the retest is going for a failure's latest listing. One that passes closes the failure. It's
// `impossible`, in place of `waiting`, while the setup has a forbidden pair.
pub type RetestProgress = waiting | impossible | pending | failed

// Whether this is a retest of the failure, and was claimed since that was last listed.
spec fn is_current(runs: [Run], failure: Int, run: Run) -> Bool {
  run.retests == failure
    and runs.get(failure - 1)?.listed_in is some(listing)
    and run.build >= listing
}

spec fn has_retest(runs: [Run], failure: Int, status: Status) -> Bool {
  any run in runs { is_current(runs, failure, run) and run.status == status }
}

// This is none unless the run with this number is an open failure that a build has listed.
pub spec fn true_progress(space: Space, runs: [Run], failure: Int) -> RetestProgress? {
  failed = try runs.get(failure - 1)
  if not failures.is_open_failure(failed) or failed.listed_in is none { return none }
  if has_retest(runs, failure, :pending) { return :pending }
  if has_retest(runs, failure, :failed) { return :failed }
  if spaces.is_allowed(space, failed.setup) { :waiting } else { :impossible }
}

// Returns the failure and the status of each retest that is for its failure's latest listing.
fn current_retests(runs: [Run]) -> Set<(Int, Status)> {
  claim every failure: Int {
    every status: Status {
      result.has((failure, status)) == has_retest(runs, failure, status)
    }
  }

  var current = Set<(Int, Status)>()
  for done, run in runs {
    invariant every failure: Int {
      every status: Status {
        current.has((failure, status)) == any earlier in runs[..done] {
          is_current(runs, failure, earlier) and earlier.status == status
        }
      }
    }

    failure = run.retests else continue
    if runs.get(failure - 1)?.listed_in is some(listing) and run.build >= listing {
      current.add((failure, run.status))
    }
  }

  current
}

// The keys are the numbers of the open failures that a build has listed.
pub fn progress(space: Space, runs: [Run]) -> Map<Int, RetestProgress> {
  claim every failure: Int { result.get(failure) == true_progress(space, runs, failure) }

  current = current_retests(runs)
  var listed = Map<Int, RetestProgress>()
  for at, run in runs {
    if run.listed_in is none or not run.is_open_failure() { continue }
    failure = at + 1
    listed[failure] = if current.has((failure, :pending)) {
      :pending
    } else if current.has((failure, :failed)) {
      :failed
    } else if space.allows(run.setup) {
      :waiting
    } else {
      :impossible
    }
  }

  listed
}

// Whether this failure is waiting for a retest that fits the scope.
pub spec fn is_due(space: Space, runs: [Run], scope: Scope, failure: Int) -> Bool {
  1 <= failure <= runs.size
    and true_progress(space, runs, failure) == :waiting
    and scopes.fits(scope, runs[failure - 1].setup)
}

// Whether this scope fits no retest that the first `count` runs are waiting for.
pub spec fn none_is_due(space: Space, runs: [Run], scope: Scope, count: Int) -> Bool {
  every failure: Int { failure > count or not is_due(space, runs, scope, failure) }
}

// Returns the retest of the oldest failure that is waiting for one that fits the scope.
pub fn next_retest(space: Space, runs: [Run], scope: Scope) -> Run? {
  claim match result {
    some(run) => run.retests is some(failure)
      and is_due(space, runs, scope, failure)
      and run == (Run { setup: runs[failure - 1].setup, retests: failure })
      and none_is_due(space, runs, scope, failure - 1)
    none => none_is_due(space, runs, scope, runs.size)
  }

  listed = progress(space, runs)
  for at, run in runs {
    if listed.get(at + 1) == :waiting and scope.has_setup(run.setup) {
      return Run { setup: run.setup, retests: at + 1 }
    }
  }

  none
}
