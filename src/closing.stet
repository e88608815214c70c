// Closes a failure, because the lead has resolved it or its retest has passed.
import server/private_rows { Private }
import ./access { Viewer }
import ./failures
import ./listings
import ./runs { Run }
import ./state { inside, RunRecord, State }
import ./withdrawals

// Whether the row with this key goes from `was` to `row` when `failure` is closed. `listing` is
// the build that last listed that failure.
pub spec fn is_after_closing(
  was: Private<RunRecord>?,
  row: Private<RunRecord>?,
  key: (Text, Int),
  failure: (Text, Int),
  fixed_by: Int?,
  listing: Int?,
  now: Moment,
) -> Bool {
  if key == failure {
    was?.owner == key.0
      and row?.owner == key.0
      and inside(was) is some(record)
      and failures.is_open_failure(record.run)
      and inside(row)
        == RunRecord { ..record, run: Run { ..record.run, is_closed: true, fixed_by } }
  } else if key.0 == failure.0
      and inside(was) is some(record)
      and record.run.status == :pending
      and record.run.subject() == failure.1 {
    was?.owner == key.0 and withdrawals.is_withdrawal(was, row, now)
  } else if key.0 == failure.0
      and fixed_by is not none
      and inside(was)?.run.evidence_for() == failure.1 {
    was?.owner == key.0 and listing is some(build) and listings.is_listing(was, row, build)
  } else {
    identical(row, was)
  }
}

// `fixed_by` is the retest that passed, or none if the lead has resolved the failure.
pub fn close_failure(edit state: State, viewer: Viewer, number: Int, fixed_by: Int?, now: Moment) {
  spec failure = (viewer.plan_id(), number)
  spec listing = inside((old state).runs.row(failure))?.run.listed_in
  claim state.differs_only_in_runs(old state)
  claim if succeeds {
    every key: (Text, Int) {
      is_after_closing(
        (old state).runs.row(key),
        state.runs.row(key),
        key,
        failure,
        fixed_by,
        listing,
        now,
      )
    }
  }

  var record = viewer.record(state, number)
  if not record.run.is_open_failure() { panic("only an open failure is closed") }
  evidence = state.evidence(viewer.plan_id(), number)
  record.run.is_closed = true
  record.run.fixed_by = fixed_by
  state.save_run(viewer.plan_id(), number, record)

  // If one of these went on to fail, no report would show it.
  withdrawals.withdraw_where(edit state, viewer, now, other => other.run.subject() == number)
  prove state.runs.row(failure)?.owner == failure.0 and inside(state.runs.row(failure)) == record

  // A fixed failure's evidence is promoted, by giving it the same listing.
  if fixed_by is not none {
    build = record.run.listed_in else panic("only a listed failure is retested")
    listings.mark_listed(edit state, viewer, evidence, build)
  }
}
