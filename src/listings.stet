// What's always true of the failures that builds have listed. From these, `State.rules` proves that
// no failure is closed by a retest that's out of date.
part of state

spec fn State.listings_are_announced(self) -> Bool {
  every key: (Text, Int) {
    if inside(@runs.row(key))?.run.listed_in is some(build) {
      @builds.row((key.0, build)) is not none
    }
  }
}

spec fn State.pending_retests_are_current(self) -> Bool {
  every key: (Text, Int) {
    if inside(@runs.row(key))?.run is some(run)
        and run.status == :pending
        and run.retests is some(failure) {
      inside(@runs.row((key.0, failure)))?.run is some(failed)
        and failures.is_open_failure(failed)
        and failed.setup == run.setup
        and failed.listed_in is some(listing)
        and listing <= run.build
    }
  }
}

// Whether this failure's exact setup has passed a retest that was claimed since its latest listing.
spec fn State.has_passed_retest(self, key: (Text, Int), failed: Run) -> Bool {
  failed.fixed_by is some(number)
    and inside(@runs.row((key.0, number)))?.run is some(retest)
    and retest.status == :passed
    and retest.retests == key.1
    and retest.setup == failed.setup
    and failed.listed_in is some(listing)
    and listing <= retest.build
}

// Whether every open failure is still open, unless `member` is its lead or it has passed a retest.
spec fn State.keeps_failures_of(self, earlier: State, member: Str) -> Bool {
  every key: (Text, Int) {
    if inside(earlier.runs.row(key))?.run is some(was) and failures.is_open_failure(was) {
      inside(@runs.row(key))?.run is some(run)
        and (failures.is_open_failure(run)
          or (run.fixed_by is none and inside(@plans.row(key.0))?.lead == member)
          or @has_passed_retest(key, run))
    }
  }
}
