// The routes for the people in a plan, and their phones.
import codec
import error
import json { Json }
import server/http { Reply, Request, Response, SignedIn }
import server/verbs { Verbs }
import ./access
import ./inputs { NoBody, NoQuery }
import ./names
import ./spaces { Space }
import ./state { database, State, Tester }
import ./withdrawals

pub fn add_routes(edit router: http.Router<Text>) {
  router.read("GET /plans/:plan/testers", list)
  router.write("POST /plans/:plan/code", make_code)
  router.write("POST /plans/:plan/testers", join)
  router.write("DELETE /plans/:plan/testers/:member", remove)
  router.write("PUT /plans/:plan/phones", register_phones)
}

pub data TesterView is Json { id: Text, name: Text, phones: List<Text> }
pub data TestersView is Json { testers: List<TesterView> }

fn view_of(space: Space, member: Str, tester: Tester) -> TesterView {
  TesterView { id: member, name: tester.name, phones: names.of_phones(space, tester.phones) }
}

fn list(caller: SignedIn<Text>, request: Request, plan: Str) -> TestersView {
  database.read(request, state => testers_of(state, caller, plan))
}

pub fn testers_of(state: State, caller: SignedIn<Text>, plan: Str) -> TestersView {
  viewer = access.viewer_for(state, caller, plan)
  rows = state.testers.all().under(plan).to_list()
  TestersView {
    testers: rows.map(
      (((_, member), stored)) => view_of(viewer.plan.space, member, viewer.open(stored))
    ),
  }
}

data JoinCode is Json { code: Text }

fn make_code(
  caller: SignedIn<Text>,
  request: Request,
  plan: Str,
  _: NoQuery,
  _: NoBody,
) -> Response {
  code = codec.hex(Random.bytes(16))
  database.write(request, caller, (state, tx) => {
    access.writer_for(state, tx, plan).require_lead()
    state.set_code(plan, code)
    tx.mark_response_secret()
    http.json_of(201, JoinCode { code })
  })
}

fn join(
  caller: SignedIn<Text>,
  request: Request,
  plan: Str,
  _: NoQuery,
  given: JoinCode,
) -> Response {
  database.write(request, caller, (state, tx) => {
    member = tx.members.get(tx.user_id) else panic("the caller is a member")
    state.join(plan, given.code, tx.user_id, member.name)
    http.json_of(201, TesterView { id: tx.user_id, name: member.name, phones: [] })
  })
}

fn remove(
  caller: SignedIn<Text>,
  request: Request,
  plan: Str,
  member: Str,
  _: NoQuery,
  _: NoBody,
) -> Response {
  database.write(request, caller, (state, tx) => {
    viewer = access.writer_for(state, tx, plan)
    viewer.require_self_or_lead(member)
    if not state.testers.has((plan, member)) { fail error.not_found() }
    if member == viewer.plan.lead { fail error.conflict("the lead can't leave", code: "is_lead") }

    withdrawals.withdraw_where(edit state, viewer, tx.now, record => record.tester == member)
    state.remove_tester(plan, member)
    tx.withhold_stored_responses(member)
    http.empty(204)
  })
}

data Phones is Json { phones: List<Text> }

// Replaces the caller's list of phones.
fn register_phones(
  caller: SignedIn<Text>,
  request: Request,
  plan: Str,
  _: NoQuery,
  owned: Phones,
) -> Response {
  database.write(request, caller, (state, tx) => {
    viewer = access.writer_for(state, tx, plan)
    tester = Tester {
      ..viewer.own_row(state),
      phones: names.read_phones(viewer.plan.space, owned.phones),
    }

    state.update_tester(plan, tx.user_id, tester)
    withdrawals.withdraw_where(edit state, viewer, tx.now, record => {
      record.tester == tx.user_id and not tester.phones.has(record.run.setup.phone)
    })

    http.json_of(200, view_of(viewer.plan.space, tx.user_id, tester))
  })
}
