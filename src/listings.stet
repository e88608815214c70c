// What's always true of the failures that builds have listed. From these, `State.rules` proves that
// no failure is closed by a retest that's out of date, and that no failed setup is forgotten.
part of state

spec fn State.listings_are_announced(self) -> Bool {
  every key: (Text, Int) {
    if inside(@runs.row(key))?.run.listed_in is some(build) {
      @builds.row((key.0, build)) is not none
    }
  }
}

spec fn State.pending_retests_are_current(self) -> Bool {
  every key: (Text, Int) {
    if inside(@runs.row(key))?.run is some(run)
        and run.status == :pending
        and run.retests is some(failure) {
      inside(@runs.row((key.0, failure)))?.run is some(failed)
        and failures.is_open_failure(failed)
        and failed.setup == run.setup
        and failed.listed_in is some(listing)
        and listing <= run.build
    }
  }
}

// Whether this failure's exact setup has passed a retest that was claimed since its latest listing.
spec fn State.has_passed_retest(self, key: (Text, Int), failed: Run) -> Bool {
  failed.fixed_by is some(number)
    and inside(@runs.row((key.0, number)))?.run is some(retest)
    and retest.status == :passed
    and retest.retests == key.1
    and retest.setup == failed.setup
    and failed.listed_in is some(listing)
    and listing <= retest.build
}

// Whether every open failure is still open, unless `member` is its lead or it has passed a retest.
spec fn State.keeps_failures_of(self, earlier: State, member: Str) -> Bool {
  every key: (Text, Int) {
    if inside(earlier.runs.row(key))?.run is some(was) and failures.is_open_failure(was) {
      inside(@runs.row(key))?.run is some(run)
        and (failures.is_open_failure(run)
          or (run.fixed_by is none and inside(@plans.row(key.0))?.lead == member)
          or @has_passed_retest(key, run))
    }
  }
}

spec fn State.only_failures_are_resolved(self) -> Bool {
  every key: (Text, Int) {
    if inside(@runs.row(key))?.run is some(run) and run.is_resolved { run.is_failure() }
  }
}

spec fn State.pending_runs_have_open_subjects(self) -> Bool {
  every key: (Text, Int) {
    if inside(@runs.row(key))?.run is some(run)
        and run.status == :pending
        and run.subject() is some(failure) {
      inside(@runs.row((key.0, failure)))?.run is some(failed) and failures.is_open_failure(failed)
    }
  }
}

// If this run failed, the number of the open failure that keeps its setup in the suspects. That's
// the run itself, the failure that it follows up, or the one whose setup it repeated.
spec fn State.suspected_under(self, key: (Text, Int)) -> Int? {
  run = try inside(@runs.row(key))?.run
  if run.status != :failed { return none }
  if run.is_failure() {
    return if failures.is_open_failure(run) { key.1 } else { none }
  }

  failure = try run.subject()
  failed = try inside(@runs.row((key.0, failure)))?.run
  if failures.is_open_failure(failed) and (run.retests is none or run.setup == failed.setup) {
    failure
  } else {
    none
  }
}

// Whether every run that has just failed is in the suspects, whatever kind of run it is.
spec fn State.suspects_runs_failed_since(self, earlier: State) -> Bool {
  every key: (Text, Int) {
    if inside(@runs.row(key))?.run.status == :failed
        and inside(earlier.runs.row(key))?.run.status != :failed {
      @suspected_under(key) is not none
    }
  }
}

// Whether every failed setup that was in the suspects still is, unless `member` is the lead and has
// resolved its failure, or that exact setup has passed a retest.
spec fn State.keeps_failed_setups_of(self, earlier: State, member: Str) -> Bool {
  every key: (Text, Int) {
    if earlier.suspected_under(key) is some(failure) and @suspected_under(key) is none {
      inside(@runs.row((key.0, failure)))?.run is some(closed)
        and closed.is_resolved
        and ((closed.fixed_by is none and inside(@plans.row(key.0))?.lead == member)
          or (@has_passed_retest((key.0, failure), closed)
            and inside(earlier.runs.row(key))?.run.setup == closed.setup))
    }
  }
}
