// How a run is shown.
import json { Json }
import ./names { Named }
import ./runs { FollowUp, Status }
import ./spaces { Space }
import ./state { RunRecord }

pub data RunView is Json {
  run: Int,
  setup: Named,
  status: Status,
  follows: FollowUp?,
  resolved: Bool?,  // Only a failure has this.
  tester: Text,
  claimed_at: Moment,
  ended_at: Moment?,
  note: Text?,
}

pub fn of_run(space: Space, number: Int, record: RunRecord) -> RunView {
  is_failure = record.run.status == :failed and record.run.follows is none
  RunView {
    run: number,
    setup: names.of_setup(space, record.run.setup),
    status: record.run.status,
    follows: record.run.follows,
    resolved: if is_failure { record.run.is_resolved } else { none },
    tester: record.tester_name,
    claimed_at: record.claimed_at,
    ended_at: record.ended_at,
    note: record.note,
  }
}
