// The routes for plans.
import error
import json { Json }
import server/http { Created, Reply, Request, Response, SignedIn }
import server/private_rows { Private }
import server/verbs { Verbs }
import ./access
import ./inputs { NoQuery }
import ./names { Named }
import ./spaces { Name, OptionNames, Space }
import ./state { database, Plan, State }
import ./withdrawals

pub fn add_routes(edit router: http.Router<Text>) {
  router.read("GET /plans", list)
  router.read("GET /plans/:plan", show)

  // There's room for the largest plan to forbid nearly every pair, unless its names are long.
  router.with(http.Options { max_body: 4 << 20 }, group => {
    group.write("POST /plans", create)
    group.write("PUT /plans/:plan", revise)
  })
}

// Leaving out `forbidden` isn't the same as sending an empty list, and null is refused.
data Definition { name: Name, options: OptionNames, forbidden: List<Named>? }
Definition is Json { null_is_none = false }

pub data PlanView is Json {
  id: Text,
  name: Text,
  lead: Text,
  options: OptionNames,
  forbidden: List<Named>,
  implied: List<Named>,
}

fn view_of(id: Str, plan: Plan) -> PlanView {
  PlanView {
    id,
    name: plan.name,
    lead: plan.lead,
    options: plan.space.names,
    forbidden: plan.space.forbidden.map(pair => names.of_pair(plan.space, pair)),
    implied: plan.space.implied.map(pair => names.of_pair(plan.space, pair)),
  }
}

fn create(
  caller: SignedIn<Text>,
  request: Request,
  _: NoQuery,
  definition: Definition,
) -> Response {
  searched = request.compute(() => names.read_space(definition.options, definition.forbidden))
  database.write(request, caller, (state, tx) => {
    id = tx.new_id()
    plan = Plan { name: definition.name, lead: tx.user_id, space: searched.space() }
    lead = tx.members.get(tx.user_id) else panic("the caller is a member")
    state.add_plan(id, plan, lead.name)
    Created(view_of(id, plan)).respond()
  })
}

// A revision that keeps the forbidden pairs starts again if another changed them while it searched.
fn revise(
  caller: SignedIn<Text>,
  request: Request,
  plan: Str,
  _: NoQuery,
  definition: Definition,
) -> Response {
  loop {
    return try_to_revise(caller, request, plan, definition) catch e {
      if e.client_code() == "overtaken" { continue }
      fail e
    }
  }
}

fn try_to_revise(
  caller: SignedIn<Text>,
  request: Request,
  plan: Str,
  definition: Definition,
) -> Response {
  // This comes before the long work.
  current = access.viewer_for(database.state(), caller, plan)
  current.require_lead()
  searched = request.compute(
    () => names.read_space(definition.options, definition.forbidden, current.plan.space)
  )
  database.write(request, caller, (state, tx) => {
    viewer = access.writer_for(state, tx, plan)
    viewer.require_lead()
    space = searched.space()
    if not space.keeps_options_of(viewer.plan.space) {
      fail error.conflict(
        "options can only be added, at the end of their list",
        code: "options_changed",
      )
    }

    if definition.forbidden is none and space.forbidden != viewer.plan.space.forbidden {
      tx.rollback()  // This lets the request write again.
      fail error.conflict(code: "overtaken")
    }

    revised = Plan { ..viewer.plan, name: definition.name, space }
    state.plans.put(plan, Private(plan, revised))
    withdrawals.withdraw_where(
      edit state,
      viewer,
      tx.now,
      record => not space.allows(record.run.setup),
    )
    http.json_of(200, view_of(plan, revised))
  })
}

fn show(caller: SignedIn<Text>, request: Request, plan: Str) -> PlanView {
  database.read(request, state => plan_of(state, caller, plan))
}

pub fn plan_of(state: State, caller: SignedIn<Text>, plan: Str) -> PlanView {
  view_of(plan, access.viewer_for(state, caller, plan).plan)
}

data WantedPlans is http.Query { from: Text = "" }
data PlanTitle is Json { id: Text, name: Text }
data PlansView { plans: List<PlanTitle>, next: Text? }
PlansView is Json { writes_null = true }

fn list(caller: SignedIn<Text>, request: Request, wanted: WantedPlans) -> PlansView {
  database.read(request, state => {
    rows = state.testers.all_with_key(it => it.member, caller.id)
    page = rows.page(wanted.from, 50, ((id, _), _) => {
      some(PlanTitle { id, name: access.viewer_for(state, caller, id).plan.name })
    })

    PlansView { plans: page.items, next: page.next }
  })
}
