// How a run is shown.
import json { Json }
import ./names { Named }
import ./runs { FollowUp, Status }
import ./spaces { Space }
import ./state { RunRecord }

pub data RunView is Json {
  run: Int,
  setup: Named,
  status: Status,
  follows: FollowUp?,
  tester: Text,
  claimed_at: Moment,
  ended_at: Moment?,
  note: Text?,
}

pub fn of_run(space: Space, number: Int, record: RunRecord) -> RunView {
  RunView {
    run: number,
    setup: names.of_setup(space, record.run.setup),
    status: record.run.status,
    follows: record.run.follows,
    tester: record.tester_name,
    claimed_at: record.claimed_at,
    ended_at: record.ended_at,
    note: record.note,
  }
}
