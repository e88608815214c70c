// The route that hands out runs.
import error
import server/http { Reply, Request, Response, SignedIn }
import server/private_rows { Private }
import server/verbs { Verbs }
import ./access { Viewer }
import ./failures
import ./inputs { NoBody }
import ./names { StrictNamed }
import ./planner
import ./refusals
import ./runs { Run }
import ./scopes { Scope }
import ./setups { Setting }
import ./spaces
import ./state { database, inside, RunRecord, State }
import ./views

pub fn add_routes(edit router: http.Router<Text>) {
  router.with(http.Options { cpu: 1s }, group => group.write("POST /plans/:plan/claims", claim_run))
}

// Reading the query skips other names, so a misspelled setting would get a run with any option.
fn refuse_unknown_names(request: Request) {
  for name in inputs.query_names(request) {
    if Setting.from_name(name) is none {
      fail error.with_field(error.bad_request("isn't one of the five settings"), name)
    }
  }
}

// Whether a follow-up or a retest goes with the open failure that it names.
spec fn has_its_failure(state: State, plan: Str, run: Run) -> Bool {
  failure = run.subject() else return true
  failed = inside(state.runs.row((plan, failure)))?.run else return false
  state.runs.row((plan, failure))?.owner == plan
    and failures.is_open_failure(failed)
    and match run.follows {
      some(link) =>
        run.retests is none and setups.differs_only_in(link.setting, failed.setup, run.setup)
      none => failed.listed_in is not none and failed.setup == run.setup
    }
}

// Gives the viewer the plan's next run in this scope, if there is one, and returns its number.
fn hand_out(edit state: State, viewer: Viewer, name: Str, scope: Scope, now: Moment) -> Int? {
  spec plan = viewer.plan_id()
  claim state.differs_only_in_runs(old state)
  claim match result {
    some(number) => state.runs.differs_only_at((old state).runs, (plan, number))
      and (old state).runs.row((plan, number)) is none
      and (number == 1 or (number > 1 and (old state).runs.row((plan, number - 1)) is not none))
      and state.runs.row((plan, number))?.owner == plan
      and inside(state.runs.row((plan, number))) is some(record)
      and record.tester == viewer.member
      and record.run.status == :pending
      and not record.run.is_closed
      and record.run.listed_in is none
      and record.run.fixed_by is none
      and record.handed_out is none
      and (old state).is_newest_build(plan, record.run.build)
      and spaces.is_allowed(viewer.plan.space, record.run.setup)
      and scope.phones.has(record.run.setup.phone)
      and has_its_failure(old state, plan, record.run)
    none => identical(state, old state)
  }

  history = viewer.history(state)
  since = state.latest_start(viewer.plan_id())
  planned = try planner.next_run(viewer.plan.space, history, since, scope)
  run = Run { ..planned, build: state.newest_build(viewer.plan_id()) }
  number = history.size + 1
  record = RunRecord { run, tester: viewer.member, tester_name: name, claimed_at: now }
  state.runs.insert((viewer.plan_id(), number), Private(viewer.plan_id(), record))
  number
}

// The setup is chosen inside the change, so two testers who claim at once get different pairs.
fn claim_run(
  caller: SignedIn<Text>,
  request: Request,
  plan: Str,
  wanted: StrictNamed,
  _: NoBody,
) -> Response {
  database.write(request, caller, (state, tx) => {
    viewer = access.writer_for(state, tx, plan)
    space = viewer.plan.space
    tester = viewer.own_row(state)
    refuse_unknown_names(request)
    named = names.read_combination(space, wanted.named())
    phones = tester.phones.filter(phone => named.phone is none or named.phone == phone)
    if phones.is_empty() { fail refusals.no_phone() }

    // So a tester who lost the reply can simply ask again. Only the phone has to match.
    for phone in phones {
      if state.runs.find(it => it.pending, (plan, tx.user_id, phone))
          is some(((_, number), stored)) {
        return http.json_of(200, views.of_run(state, viewer, number, viewer.open(stored)))
      }
    }

    number = hand_out(edit state, viewer, tester.name, Scope { phones, named }, tx.now)
      else return http.empty(204)
    http.json_of(201, views.of_run(state, viewer, number, viewer.record(state, number)))
  })
}
