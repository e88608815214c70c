// Marks runs as listed by a build, so that each waits for a retest. They're either the build's own
// fixes, or follow-ups that are being promoted.
import server/private_rows { Private }
import ./access { Viewer }
import ./runs { Run }
import ./state { inside, RunRecord, State }

// Whether `row` is `was`, once this build has listed it.
pub spec fn is_listing(was: Private<RunRecord>?, row: Private<RunRecord>?, build: Int) -> Bool {
  row?.owner == was?.owner
    and inside(was) is some(record)
    and inside(row) == RunRecord { ..record, run: Run { ..record.run, listed_in: build } }
}

pub fn mark_listed(edit state: State, viewer: Viewer, numbers: [Int], build: Int) {
  spec plan = viewer.plan_id()
  claim state.differs_only_in_runs(old state)
  claim if succeeds {
    every key: (Text, Int) {
      if key.0 == plan and numbers.has(key.1) {
        is_listing((old state).runs.row(key), state.runs.row(key), build)
      } else {
        identical(state.runs.row(key), (old state).runs.row(key))
      }
    }
  }

  claim if succeeds {
    every number in numbers { (old state).runs.row((plan, number))?.owner == plan }
  }

  for done, number in numbers {
    invariant every key: (Text, Int) {
      if key.0 == plan and numbers[..done].has(key.1) {
        is_listing((old state).runs.row(key), state.runs.row(key), build)
      } else {
        identical(state.runs.row(key), (old state).runs.row(key))
      }
    }

    var record = viewer.record(state, number)
    record.run.listed_in = build
    state.save_run(viewer.plan_id(), number, record)
  }
}
