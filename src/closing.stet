// Closes a failure, because the lead has resolved it or its retest has passed.
import server/private_rows { Private }
import ./access { Viewer }
import ./failures
import ./runs { Run }
import ./state { inside, RunRecord, State }
import ./withdrawals

// Whether the row with this key goes from `was` to `row` when `failure` is closed.
pub spec fn is_after_closing(
  was: Private<RunRecord>?,
  row: Private<RunRecord>?,
  key: (Text, Int),
  failure: (Text, Int),
  fixed_by: Int?,
  now: Moment,
) -> Bool {
  if key == failure {
    was?.owner == key.0
      and row?.owner == key.0
      and inside(was) is some(record)
      and failures.is_open_failure(record.run)
      and inside(row)
        == RunRecord { ..record, run: Run { ..record.run, is_resolved: true, fixed_by } }
  } else if key.0 == failure.0
      and inside(was) is some(record)
      and record.run.status == :pending
      and record.run.subject() == failure.1 {
    was?.owner == key.0 and withdrawals.is_withdrawal(was, row, now)
  } else {
    identical(row, was)
  }
}

// `fixed_by` is the retest that passed, or none if it's the lead who closes the failure.
pub fn close_failure(edit state: State, viewer: Viewer, number: Int, fixed_by: Int?, now: Moment) {
  spec failure = (viewer.plan_id(), number)
  claim state.differs_only_in_runs(old state)
  claim if succeeds {
    every key: (Text, Int) {
      is_after_closing((old state).runs.row(key), state.runs.row(key), key, failure, fixed_by, now)
    }
  }

  var record = viewer.record(state, number)
  if not record.run.is_open_failure() { panic("only an open failure is closed") }
  record.run.is_resolved = true
  record.run.fixed_by = fixed_by
  state.runs.put((viewer.plan_id(), number), Private(viewer.plan_id(), record))

  // If one of these went on to fail, no report would show it.
  withdrawals.withdraw_where(edit state, viewer, now, other => other.run.subject() == number)
}
