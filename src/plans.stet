// The routes for plans.
import json { Json }
import server/http { Created, Reply, Request, Response, SignedIn }
import server/private_rows { Private }
import server/verbs { Verbs }
import ./names
import ./spaces { Name, OptionNames, Space }
import ./state { database, Plan }

pub fn add_routes(edit router: http.Router<Text>) {
  // There's room for a plan that forbids nearly every pair.
  router.with(http.Options { max_body: 4 << 20 }, group => group.write("POST /plans", create))
}

data Definition is Json { name: Name, options: OptionNames }
data PlanView is Json { id: Text, name: Text, options: OptionNames }

fn view_of(id: Str, plan: Plan) -> PlanView {
  PlanView { id, name: plan.name, options: plan.space.names }
}

fn create(caller: SignedIn<Text>, request: Request, definition: Definition) -> Response {
  names.check_options(definition.options)
  space = Space { names: definition.options }
  database.write(request, caller, (state, tx) => {
    id = tx.new_id()
    plan = Plan { name: definition.name, lead: tx.user_id, space }
    state.plans.insert(id, Private(id, plan))
    Created(view_of(id, plan)).respond()
  })
}
