// The rules that tie follow-ups and retests to their failures.
part of state

fn check_failures(before: State, after: State, edit tx: Tx) {
  // If a run's setup stays the same, `is_next_step` keeps its link as it was saved.
  linked = after.runs.all_changes(before.runs, ((id, _), was, row) => {
    reader = private_rows.read_as(id)
    run = row?.read(reader)?.run else return false
    link = run.follows else return true
    was?.read(reader)?.run.setup == run.setup or after.follows_a_failure(reader, run, link)
  })

  kept_linked =
    tx.keeps_rule("a follow-up differs in exactly one option from an open failure", linked)
  proved require kept_linked

  repeated = after.runs.all_changes(before.runs, ((id, _), was, row) => {
    reader = private_rows.read_as(id)
    run = row?.read(reader)?.run else return false
    failure = run.retests else return true
    was is not none or after.repeats_a_listed_failure(reader, run, failure)
  })

  kept_repeated =
    tx.keeps_rule("a retest has the setup of an open failure that was listed", repeated)
  proved require kept_repeated

  // This only follows from an invariant, so it can't use `keeps_rule`, which starts from any rows.
  fixed = after.runs.all_changes(before.runs, ((id, number), was, row) => {
    reader = private_rows.read_as(id)
    run = row?.read(reader)?.run else return false
    if run.fixed_by == was?.read(reader)?.run.fixed_by { return true }
    retest = after.run(reader, run.fixed_by else return true) else return false
    run.is_closed and shows_fix(retest, number, run)
  })

  tx.guard_rule("a failure is fixed by a retest that passes since its latest listing", fixed)
  if not tx.skips_proof {
    proved require if before.pending_retests_are_current() { fixed }
  }
}

fn State.follows_a_failure(self, reader: Reader, run: Run, link: FollowUp) -> Bool {
  failed = @run(reader, link.failure) else return false
  failed.is_open_failure() and setups.changes_only(link.setting, failed.setup, run.setup)
}

fn State.repeats_a_listed_failure(self, reader: Reader, run: Run, failure: Int) -> Bool {
  failed = @run(reader, failure) else return false
  failed.is_open_failure()
    and failed.listed_in is not none
    and failed.setup == run.setup
    and run.follows is none
}

fn shows_fix(retest: Run, failure: Int, failed: Run) -> Bool {
  retest.status == :passed
    and retest.retests == failure
    and retest.setup == failed.setup
    and failed.listed_in is some(listing)
    and retest.build >= listing
}
