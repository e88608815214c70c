// Takes back pending runs, which frees their pairs for someone else.
import server/private_rows { Private }
import ./access { Viewer }
import ./runs { Run }
import ./state { inside, is_pending, RunRecord, State }

fn withdrawn(record: RunRecord, now: Moment) -> RunRecord {
  RunRecord { ..record, run: Run { ..record.run, status: :withdrawn }, ended_at: now }
}

// Whether `row` is the withdrawn form of `was`.
pub spec fn is_withdrawal(was: Private<RunRecord>?, row: Private<RunRecord>?, now: Moment) -> Bool {
  row?.owner == was?.owner and inside(was) is some(record) and inside(row) == withdrawn(record, now)
}

pub fn withdraw(edit state: State, viewer: Viewer, number: Int, now: Moment) {
  spec key = (viewer.plan_id(), number)
  claim state.differs_only_in_runs(old state)
  claim state.runs.differs_only_at((old state).runs, key)
  claim if succeeds {
    is_withdrawal((old state).runs.row(key), state.runs.row(key), now)
  }

  record = withdrawn(viewer.record(state, number), now)
  state.save_run(viewer.plan_id(), number, record)
}

fn pending_where(
  state: State,
  viewer: Viewer,
  is_unwanted: pure fn(RunRecord) -> Bool,
) -> List<Int> {
  spec plan = viewer.plan_id()
  claim if succeeds {
    every number: Int {
      result.has(number)
        == (inside(state.runs.row((plan, number))) is some(record)
          and record.run.status == :pending
          and is_unwanted(record))
    }
  }

  claim if succeeds {
    every number: Int {
      if is_pending(state.runs.row((plan, number))) {
        state.runs.row((plan, number))?.owner == plan
      }
    }
  }

  var numbers = List<Int>()
  keys = state.pending_runs(viewer.plan_id())
  for done, (_, next) in keys {
    invariant every number: Int {
      numbers.has(number)
        == (keys[..done].has((plan, number))
          and inside(state.runs.row((plan, number))) is some(record)
          and is_unwanted(record))
    }

    if is_unwanted(viewer.record(state, next)) { numbers.push(next) }
  }

  numbers
}

pub fn withdraw_where(
  edit state: State,
  viewer: Viewer,
  now: Moment,
  is_unwanted: pure fn(RunRecord) -> Bool,
) {
  spec plan = viewer.plan_id()

  // It misses none of the plan's pending runs, and touches nothing else.
  claim if succeeds {
    every key: (Text, Int) {
      if key.0 == plan
          and inside((old state).runs.row(key)) is some(record)
          and record.run.status == :pending
          and is_unwanted(record) {
        is_withdrawal((old state).runs.row(key), state.runs.row(key), now)
      } else {
        identical(state.runs.row(key), (old state).runs.row(key))
      }
    }
  }

  claim if succeeds {
    every key: (Text, Int) {
      if key.0 == plan and is_pending((old state).runs.row(key)) {
        (old state).runs.row(key)?.owner == plan
      }
    }
  }

  claim state.differs_only_in_runs(old state)

  unwanted = pending_where(state, viewer, is_unwanted)
  for done, number in unwanted {
    invariant every key: (Text, Int) {
      if key.0 == plan and unwanted[..done].has(key.1) {
        is_withdrawal((old state).runs.row(key), state.runs.row(key), now)
      } else {
        identical(state.runs.row(key), (old state).runs.row(key))
      }
    }

    withdraw(edit state, viewer, number, now)
  }
}
