// How a run is shown.
import json { Json }
import ./access { Viewer }
import ./names { Named }
import ./runs { FollowUp, Run, Status }
import ./state { RunRecord, State }

pub data RunView is Json {
  run: Int,
  setup: Named,
  handed_out: Named?,
  status: Status,
  build: Text?,
  follows: FollowUp?,
  retests: Int?,
  resolved: Bool?,  // Only a failure has this. It's true once that's closed, in either way.
  fixed_in: Text?,
  tester: Text,
  claimed_at: Moment,
  ended_at: Moment?,
  note: Text?,
}

fn fixed_in(state: State, viewer: Viewer, run: Run) -> Text? {
  viewer.build_name(state, viewer.record(state, try run.fixed_by).run.build)
}

pub fn of_run(state: State, viewer: Viewer, number: Int, record: RunRecord) -> RunView {
  RunView {
    run: number,
    setup: names.of_setup(viewer.plan.space, record.run.setup),
    handed_out: record.handed_out.map(setup => names.of_setup(viewer.plan.space, setup)),
    status: record.run.status,
    build: viewer.build_name(state, record.run.build),
    follows: record.run.follows,
    retests: record.run.retests,
    resolved: if record.run.is_failure() { record.run.is_closed } else { none },
    fixed_in: fixed_in(state, viewer, record.run),
    tester: record.tester_name,
    claimed_at: record.claimed_at,
    ended_at: record.ended_at,
    note: record.note,
  }
}
