// The routes that say how a plan is going.
import json { Json }
import server/http { Request, SignedIn }
import server/verbs { Verbs }
import ./access
import ./coverage { Counts }
import ./names
import ./runs { Status }
import ./state { database }
import ./views { RunView }

pub fn add_routes(edit router: http.Router<Text>) {
  router.read("GET /plans/:plan/coverage", show_coverage)
  router.read("GET /plans/:plan/runs", list_runs)
  router.read("GET /plans/:plan/runs/:number", show_run)
}

data CoverageView is Json {
  pairs: Counts,
  implied_forbidden: Int,
  phones_without_tester: List<Text>,
}

fn show_coverage(caller: SignedIn<Text>, request: Request, plan: Str) -> CoverageView {
  database.read(request, state => {
    viewer = access.viewer_for(state, caller, plan)
    space = viewer.plan.space
    owned = Set.of(
      state.testers.all().under(plan).values().flat_map(stored => viewer.open(stored).phones)
    )
    CoverageView {
      pairs: coverage.count(space, viewer.history(state)),
      implied_forbidden: space.implied.size,
      phones_without_tester: names.of_phones(
        space,
        space.all_phones().filter(phone => not owned.has(phone)),
      ),
    }
  })
}

type PageSize = Int where 1 <= it <= 1_000
data WantedRuns is http.Query { status: Status?, from: Text = "", limit: PageSize = 100 }
data RunsView { runs: List<RunView>, next: Text? }
RunsView is Json { writes_null = true }

fn list_runs(caller: SignedIn<Text>, request: Request, plan: Str, wanted: WantedRuns) -> RunsView {
  database.read(request, state => {
    viewer = access.viewer_for(state, caller, plan)
    page = state.runs.all().under(plan).page(wanted.from, wanted.limit, ((_, number), stored) => {
      record = viewer.open(stored)
      if wanted.status is some(status) and record.run.status != status { return none }
      some(views.of_run(viewer.plan.space, number, record))
    })

    RunsView { runs: page.items, next: page.next }
  })
}

fn show_run(caller: SignedIn<Text>, request: Request, plan: Str, number: Int) -> RunView {
  database.read(request, state => {
    viewer = access.viewer_for(state, caller, plan)
    views.of_run(viewer.plan.space, number, viewer.record(state, number))
  })
}
