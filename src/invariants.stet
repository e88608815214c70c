// What's always true of all the stored rows, and what no change loses: a result, an open failure or
// a setup that failed. None of this runs. It's proved of a new store, and then of every change.
part of state

pub proof fn new_state_is_valid() {
  claim State {}.pending_runs_are_allowed()
  claim State {}.pending_runs_have_phones()
  claim State {}.runs_have_no_gaps()
  claim State {}.follow_ups_are_linked()
  claim State {}.listings_are_announced()
  claim State {}.pending_retests_are_current()
  claim State {}.only_failures_are_closed()
  claim State {}.pending_runs_have_open_subjects()
  claim State {}.implied_pairs_are_current()
}

// The tests that break a rule on purpose skip these proofs.
fn prove_invariants(before: State, after: State, tx: Tx) {
  if not tx.skips_proof {
    proved require after.keeps_results_of(before, tx.user_id)
    proved require if before.pending_runs_are_allowed() { after.pending_runs_are_allowed() }
    proved require if before.pending_runs_have_phones() { after.pending_runs_have_phones() }
    proved require if before.runs_have_no_gaps() { after.runs_have_no_gaps() }
    proved require if before.follow_ups_are_linked() { after.follow_ups_are_linked() }
    proved require if before.listings_are_announced() { after.listings_are_announced() }
    proved require if before.listings_are_announced() and before.pending_retests_are_current() {
      after.pending_retests_are_current()
    }

    proved require if before.pending_retests_are_current() {
      after.keeps_failures_of(before, tx.user_id)
    }

    proved require if before.only_failures_are_closed() { after.only_failures_are_closed() }
    proved require if before.pending_runs_have_open_subjects() {
      after.pending_runs_have_open_subjects()
    }

    proved require if before.only_failures_are_closed()
        and before.pending_runs_have_open_subjects()
        and before.pending_retests_are_current() {
      after.suspects_runs_failed_since(before) and after.keeps_failed_setups_of(before, tx.user_id)
    }

    // This has no guard, since the search would hold up every other change while it ran.
    proved require if before.implied_pairs_are_current() { after.implied_pairs_are_current() }
  }
}

spec fn State.implied_pairs_are_current(self) -> Bool {
  every id: Text {
    if inside(@plans.row(id)) is some(plan) { search.is_searched(plan.space) }
  }
}

spec fn State.pending_runs_are_allowed(self) -> Bool {
  every key: (Text, Int) {
    if inside(@runs.row(key)) is some(record) and record.run.status == :pending {
      inside(@plans.row(key.0)) is some(plan) and spaces.is_allowed(plan.space, record.run.setup)
    }
  }
}

spec fn State.pending_runs_have_phones(self) -> Bool {
  every key: (Text, Int) {
    if inside(@runs.row(key)) is some(record) and record.run.status == :pending {
      inside(@testers.row((key.0, record.tester))) is some(tester)
        and tester.phones.has(record.run.setup.phone)
    }
  }
}

spec fn State.runs_have_no_gaps(self) -> Bool {
  every key: (Text, Int) {
    if @runs.row(key) is not none {
      key.1 == 1 or (key.1 > 1 and @runs.row((key.0, key.1 - 1)) is not none)
    }
  }
}

pub spec fn State.follow_ups_are_linked(self) -> Bool {
  every key: (Text, Int) {
    if inside(@runs.row(key)) is some(record) and record.run.follows is some(link) {
      inside(@runs.row((key.0, link.failure))) is some(failed)
        and failed.run.status == :failed
        and setups.differs_only_in(link.setting, failed.run.setup, record.run.setup)
    }
  }
}

// Whether every result is still there as it was reported, and any new one is `member`'s own.
spec fn State.keeps_results_of(self, earlier: State, member: Str) -> Bool {
  every key: (Text, Int) {
    match (inside(earlier.runs.row(key)), inside(@runs.row(key))) {
      (some(was), some(record)) if was.run.status is :passed | :failed => record.run.status
          == was.run.status
        and record.run.setup == was.run.setup
        and record.handed_out == was.handed_out
        and record.tester == was.tester
        and record.note == was.note
      (some(was), some(record)) =>
        record.run.status is :pending | :withdrawn or was.tester == member
      (some(_), none) => false
      (none, some(record)) => record.run.status == :pending
      (none, none) => true
    }
  }
}

spec fn State.listings_are_announced(self) -> Bool {
  every key: (Text, Int) {
    if inside(@runs.row(key))?.run.listed_in is some(build) {
      @builds.row((key.0, build)) is not none
    }
  }
}

spec fn State.pending_retests_are_current(self) -> Bool {
  every key: (Text, Int) {
    if inside(@runs.row(key))?.run is some(run)
        and run.status == :pending
        and run.retests is some(failure) {
      inside(@runs.row((key.0, failure)))?.run is some(failed)
        and failures.is_open_failure(failed)
        and failed.setup == run.setup
        and failed.listed_in is some(listing)
        and listing <= run.build
    }
  }
}

// Whether this failure's exact setup has passed a retest that was claimed since its latest listing.
spec fn State.has_passed_retest(self, key: (Text, Int), failed: Run) -> Bool {
  failed.fixed_by is some(number)
    and inside(@runs.row((key.0, number)))?.run is some(retest)
    and retest.status == :passed
    and retest.retests == key.1
    and retest.setup == failed.setup
    and failed.listed_in is some(listing)
    and listing <= retest.build
}

// Whether every open failure is still open, unless `member` is its lead or it has passed a retest.
spec fn State.keeps_failures_of(self, earlier: State, member: Str) -> Bool {
  every key: (Text, Int) {
    if inside(earlier.runs.row(key))?.run is some(was) and failures.is_open_failure(was) {
      inside(@runs.row(key))?.run is some(run)
        and (failures.is_open_failure(run)
          or (run.fixed_by is none and inside(@plans.row(key.0))?.lead == member)
          or @has_passed_retest(key, run))
    }
  }
}

spec fn State.only_failures_are_closed(self) -> Bool {
  every key: (Text, Int) {
    if inside(@runs.row(key))?.run is some(run) and run.is_closed { run.is_failure() }
  }
}

spec fn State.pending_runs_have_open_subjects(self) -> Bool {
  every key: (Text, Int) {
    if inside(@runs.row(key))?.run is some(run)
        and run.status == :pending
        and run.subject() is some(failure) {
      inside(@runs.row((key.0, failure)))?.run is some(failed) and failures.is_open_failure(failed)
    }
  }
}

// If this run failed, the number of the open failure that keeps its setup in the suspects. That's
// the run itself, the failure that it follows up, or the one whose setup it repeated.
spec fn State.suspected_under(self, key: (Text, Int)) -> Int? {
  run = try inside(@runs.row(key))?.run
  if run.status != :failed { return none }
  if run.is_failure() {
    return if failures.is_open_failure(run) { key.1 } else { none }
  }

  failure = try run.subject()
  failed = try inside(@runs.row((key.0, failure)))?.run
  if failures.is_open_failure(failed) and (run.retests is none or run.setup == failed.setup) {
    failure
  } else {
    none
  }
}

// Whether every run that has just failed is in the suspects, whatever kind of run it is.
spec fn State.suspects_runs_failed_since(self, earlier: State) -> Bool {
  every key: (Text, Int) {
    if inside(@runs.row(key))?.run.status == :failed
        and inside(earlier.runs.row(key))?.run.status != :failed {
      @suspected_under(key) is not none
    }
  }
}

// Whether every failed setup that was in the suspects still is, unless `member` is the lead and has
// resolved its failure, or that exact setup has passed a retest.
spec fn State.keeps_failed_setups_of(self, earlier: State, member: Str) -> Bool {
  every key: (Text, Int) {
    if earlier.suspected_under(key) is some(failure) and @suspected_under(key) is none {
      inside(@runs.row((key.0, failure)))?.run is some(closed)
        and closed.is_closed
        and ((closed.fixed_by is none and inside(@plans.row(key.0))?.lead == member)
          or (@has_passed_retest((key.0, failure), closed)
            and inside(earlier.runs.row(key))?.run.setup == closed.setup))
    }
  }
}
