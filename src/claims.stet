// The routes that hand out runs and take their results.
import error
import json { Json }
import url
import server/http { Reply, Request, Response, SignedIn }
import server/private_rows { Private }
import server/verbs { Verbs }
import ./access { Viewer }
import ./names { Named }
import ./planner
import ./runs { Run, Status }
import ./scopes { Scope }
import ./setups { Setting }
import ./state { database, inside, Note, RunRecord, State }
import ./views
import ./withdrawals

pub fn add_routes(edit router: http.Router<Text>) {
  router.with(http.Options { cpu: 1s }, group => group.write("POST /plans/:plan/claims", claim_run))
  router.write("PUT /plans/:plan/runs/:number/result", report)
  router.write("POST /plans/:plan/runs/:number/withdraw", withdraw)
  router.write("POST /plans/:plan/runs/:number/resolve", resolve)
}

// A blank, as in `?phone=`, is refused, and doesn't mean any option.
data Wanted { phone: Text?, language: Text?, graphics: Text?, network: Text?, account: Text? }
Wanted is http.Query { null_is_none = false }

fn Wanted.named(self) -> Named {
  Wanted { phone, language, graphics, network, account } = self
  Named { phone, language, graphics, network, account }
}

// Reading a `Wanted` skips other names, so a misspelled setting would get a run with any option.
fn refuse_unknown_names(request: Request) {
  (_, query) = request.target().cut('?')
  for param in url.parse_query(query else return) {
    if Setting.from_name(param.name) is none {
      fail error.with_field(error.bad_request("isn't one of the five settings"), param.name)
    }
  }
}

// The setup is chosen inside the change, so two testers who claim at once get different pairs.
fn claim_run(caller: SignedIn<Text>, request: Request, plan: Str, wanted: Wanted) -> Response {
  database.write(request, caller, (state, tx) => {
    viewer = access.writer_for(state, tx, plan)
    space = viewer.plan.space
    tester = viewer.own_row(state)
    refuse_unknown_names(request)
    named = names.read_combination(space, wanted.named())
    phones = tester.phones.filter(phone => named.phone is none or named.phone == phone)
    if phones.is_empty() {
      fail error.conflict("register the phone first", code: "no_phone")
    }

    // So a tester who lost the reply can simply ask again. Only the phone has to match.
    for phone in phones {
      if state.runs.find(it => it.pending, (plan, tx.user_id, phone))
          is some(((_, number), stored)) {
        return http.json_of(200, views.of_run(state, viewer, number, viewer.open(stored)))
      }
    }

    history = viewer.history(state)
    planned = planner.next_run(space, history, state.latest_start(plan), Scope { phones, named })
      else return http.empty(204)
    run = Run { ..planned, build: state.newest_build(plan) }
    number = history.size + 1
    record = RunRecord { run, tester: tx.user_id, tester_name: tester.name, claimed_at: tx.now }

    state.runs.insert((plan, number), Private(plan, record))
    http.json_of(201, views.of_run(state, viewer, number, record))
  })
}

fn run_ended() -> error.Error {
  error.conflict("the run has already ended", code: "run_ended")
}

type Outcome = passed | failed
data Report is Json { result: Outcome, note: Note? }

fn report(
  caller: SignedIn<Text>,
  request: Request,
  plan: Str,
  number: Int,
  sent: Report,
) -> Response {
  database.write(request, caller, (state, tx) => {
    status: Status = match sent.result {
      :passed => :passed
      :failed => :failed
    }

    viewer = access.writer_for(state, tx, plan)
    var record = viewer.record(state, number)
    viewer.require_self(record.tester)
    if record.run.status == :pending {
      record.run.status = status
      record.ended_at = tx.now
      record.note = sent.note
      state.runs.put((plan, number), Private(plan, record))
      if status == :passed and record.run.retests is some(failure) {
        close_failure(edit state, viewer, failure, fixed_by: number, tx.now)
      }
    } else if record.run.status != status or record.note != sent.note {
      fail run_ended()
    }

    http.json_of(200, views.of_run(state, viewer, number, record))
  })
}

fn withdraw(caller: SignedIn<Text>, request: Request, plan: Str, number: Int) -> Response {
  database.write(request, caller, (state, tx) => {
    viewer = access.writer_for(state, tx, plan)
    record = viewer.record(state, number)
    viewer.require_self_or_lead(record.tester)
    match record.run.status {
      :pending => withdrawals.withdraw(edit state, viewer, number, tx.now)
      :withdrawn => {}
      :passed | :failed => fail run_ended()
    }

    http.json_of(200, views.of_run(state, viewer, number, viewer.record(state, number)))
  })
}

fn mark_resolved(edit state: State, viewer: Viewer, number: Int, fixed_by: Int?) {
  spec key = (viewer.plan_id(), number)
  claim state.differs_only_in_runs(old state)
  claim state.runs.differs_only_at((old state).runs, key)
  claim if succeeds {
    (old state).runs.row(key)?.owner == key.0
      and state.runs.row(key)?.owner == key.0
      and inside((old state).runs.row(key)) is some(was)
      and inside(state.runs.row(key))
        == RunRecord { ..was, run: Run { ..was.run, is_resolved: true, fixed_by } }
  }

  var record = viewer.record(state, number)
  record.run.is_resolved = true
  record.run.fixed_by = fixed_by
  state.runs.put((viewer.plan_id(), number), Private(viewer.plan_id(), record))
}

// `fixed_by` is the retest that passed, or none if it's the lead who closes the failure.
fn close_failure(edit state: State, viewer: Viewer, number: Int, fixed_by: Int?, now: Moment) {
  mark_resolved(edit state, viewer, number, fixed_by)

  // If one of these went on to fail, no report would show it.
  withdrawals.withdraw_where(edit state, viewer, now, other => other.run.subject() == number)
}

// The lead says that a failure has been fixed, or wasn't real, so its pairs can be tried again.
fn resolve(caller: SignedIn<Text>, request: Request, plan: Str, number: Int) -> Response {
  database.write(request, caller, (state, tx) => {
    viewer = access.writer_for(state, tx, plan)
    viewer.require_lead()
    record = viewer.record(state, number)
    if not record.run.is_failure() {
      fail error.conflict(
        "only a failed run that isn't a follow-up or a retest can be resolved",
        code: "not_a_failure",
      )
    }

    if not record.run.is_resolved {
      close_failure(edit state, viewer, number, fixed_by: none, tx.now)
    }

    http.json_of(200, views.of_run(state, viewer, number, viewer.record(state, number)))
  })
}
