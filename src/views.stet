// How a run is shown.
import json { Json }
import ./access { Viewer }
import ./names { Named }
import ./runs { FollowUp, Status }
import ./state { RunRecord, State }

pub data RunView is Json {
  run: Int,
  setup: Named,
  status: Status,
  build: Text?,
  follows: FollowUp?,
  resolved: Bool?,  // Only a failure has this.
  tester: Text,
  claimed_at: Moment,
  ended_at: Moment?,
  note: Text?,
}

pub fn of_run(state: State, viewer: Viewer, number: Int, record: RunRecord) -> RunView {
  is_failure = record.run.status == :failed and record.run.follows is none
  RunView {
    run: number,
    setup: names.of_setup(viewer.plan.space, record.run.setup),
    status: record.run.status,
    build: viewer.build_name(state, record.run.build),
    follows: record.run.follows,
    resolved: if is_failure { record.run.is_resolved } else { none },
    tester: record.tester_name,
    claimed_at: record.claimed_at,
    ended_at: record.ended_at,
    note: record.note,
  }
}
