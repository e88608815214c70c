// The routes that say how a plan is going.
import json { Json }
import server/http { Request, SignedIn }
import server/verbs { Verbs }
import ./access
import ./coverage { Counts }
import ./names
import ./state { database }

pub fn add_routes(edit router: http.Router<Text>) {
  router.read("GET /plans/:plan/coverage", show_coverage)
}

data CoverageView is Json {
  pairs: Counts,
  implied_forbidden: Int,
  phones_without_tester: List<Text>,
}

fn show_coverage(caller: SignedIn<Text>, request: Request, plan: Str) -> CoverageView {
  database.read(request, state => {
    viewer = access.viewer_for(state, caller, plan)
    space = viewer.plan.space
    owned = Set.of(
      state.testers.all().under(plan).values().flat_map(stored => viewer.open(stored).phones)
    )
    CoverageView {
      pairs: coverage.count(space, viewer.history(state)),
      implied_forbidden: space.implied.size,
      phones_without_tester: names.of_phones(
        space,
        space.all_phones().filter(phone => not owned.has(phone)),
      ),
    }
  })
}
