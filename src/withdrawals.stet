// Takes back pending runs, which frees their pairs for someone else.
import server/private_rows { Private }
import ./access { Viewer }
import ./state { RunRecord, State }

pub fn withdraw(edit state: State, viewer: Viewer, number: Int, now: Moment) {
  var record = viewer.record(state, number)
  record.run.status = :withdrawn
  record.ended_at = now
  state.runs.put((viewer.plan_id(), number), Private(viewer.plan_id(), record))
}

pub fn withdraw_where(
  edit state: State,
  viewer: Viewer,
  now: Moment,
  is_unwanted: fn(RunRecord) -> Bool,
) {
  for (_, number) in state.runs.all_by(it => it.pending).under(viewer.plan_id()).keys() {
    if is_unwanted(viewer.record(state, number)) { withdraw(edit state, viewer, number, now) }
  }
}
