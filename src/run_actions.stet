// The routes that act on one run: reporting its result, withdrawing it and resolving it.
import error
import server/http { Request, Response, SignedIn }
import server/verbs { Verbs }
import ./access { Viewer }
import ./closing
import ./inputs { NoBody, NoQuery }
import ./refusals
import ./results { Report }
import ./state { database, inside, RunRecord, State }
import ./views
import ./withdrawals

pub fn add_routes(edit router: http.Router<Text>) {
  router.write("PUT /plans/:plan/runs/:number/result", report)
  router.write("POST /plans/:plan/runs/:number/withdraw", withdraw)
  router.write("POST /plans/:plan/runs/:number/resolve", resolve)
}

// A retest that passes also closes its failure.
fn save_result(edit state: State, viewer: Viewer, number: Int, record: RunRecord, now: Moment) {
  require record.run.status != :pending
  spec plan = viewer.plan_id()
  spec fixed = if record.run.status == :passed { record.run.retests } else { none }
  claim state.differs_only_in_runs(old state)
  claim if succeeds {
    state.runs.row((plan, number))?.owner == plan
      and inside(state.runs.row((plan, number))) == record
      and fixed != number
  }

  claim if succeeds {
    every key: (Text, Int) {
      key == (plan, number) or match fixed {
        some(failure) => closing.is_after_closing(
          (old state).runs.row(key),
          state.runs.row(key),
          key,
          (plan, failure),
          number,
          inside((old state).runs.row((plan, failure)))?.run.listed_in,
          now,
        )
        none => identical(state.runs.row(key), (old state).runs.row(key))
      }
    }
  }

  state.save_run(viewer.plan_id(), number, record)
  if record.run.status == :passed and record.run.retests is some(failure) {
    closing.close_failure(edit state, viewer, failure, fixed_by: number, now)
  }
}

fn report(
  caller: SignedIn<Text>,
  request: Request,
  plan: Str,
  number: Int,
  _: NoQuery,
  sent: Report,
) -> Response {
  database.write(request, caller, (state, tx) => {
    viewer = access.writer_for(state, tx, plan)
    was = viewer.record(state, number)
    viewer.require_self(was.tester)
    record = results.reported(state, viewer, was, sent, tx.now)
    if was.run.status == :pending { save_result(edit state, viewer, number, record, tx.now) }
    http.json_of(200, views.of_run(state, viewer, number, record))
  })
}

fn withdraw(
  caller: SignedIn<Text>,
  request: Request,
  plan: Str,
  number: Int,
  _: NoQuery,
  _: NoBody,
) -> Response {
  database.write(request, caller, (state, tx) => {
    viewer = access.writer_for(state, tx, plan)
    record = viewer.record(state, number)
    viewer.require_self_or_lead(record.tester)
    match record.run.status {
      :pending => withdrawals.withdraw(edit state, viewer, number, tx.now)
      :withdrawn => {}
      :passed | :failed => fail refusals.run_ended()
    }

    http.json_of(200, views.of_run(state, viewer, number, viewer.record(state, number)))
  })
}

// The lead says that a failure has been fixed, or wasn't real, so its pairs can be tried again.
fn resolve(
  caller: SignedIn<Text>,
  request: Request,
  plan: Str,
  number: Int,
  _: NoQuery,
  _: NoBody,
) -> Response {
  database.write(request, caller, (state, tx) => {
    viewer = access.writer_for(state, tx, plan)
    viewer.require_lead()
    record = viewer.record(state, number)
    if not record.run.is_failure() {
      fail error.conflict(
        "only a failure can be resolved, and not a run that's just its follow-up or retest",
        code: "not_a_failure",
      )
    }

    if not record.run.is_closed {
      closing.close_failure(edit state, viewer, number, fixed_by: none, tx.now)
    }

    http.json_of(200, views.of_run(state, viewer, number, viewer.record(state, number)))
  })
}
