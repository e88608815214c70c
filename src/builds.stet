// The routes for the game's builds.
import error
import json { Json }
import server/http { Request, Response, SignedIn }
import server/private_rows { Private }
import server/verbs { Verbs }
import ./access { Viewer }
import ./failures
import ./inputs { NoQuery, PageSize }
import ./listings
import ./state { Build, database, inside, State }
import ./withdrawals

pub fn add_routes(edit router: http.Router<Text>) {
  router.read("GET /plans/:plan/builds", list)

  // allow(mass-assignment): a build has only what the lead says of it.
  router.write("POST /plans/:plan/builds", announce)
}

fn check_fixes(state: State, viewer: Viewer, fixes: [Int]) {
  claim if succeeds {
    every failure in fixes {
      state.runs.row((viewer.plan_id(), failure))?.owner == viewer.plan_id()
        and inside(state.runs.row((viewer.plan_id(), failure))) is some(record)
        and failures.is_open_failure(record.run)
    }
  }

  var seen = Set<Int>()
  for i, failure in fixes {
    if not seen.add(failure) {
      fail error.with_field(error.bad_request("is listed twice"), "fixes[{i}]")
    }

    if not viewer.has_open_failure(state, failure) {
      fail error.with_field(error.bad_request("isn't an open failure"), "fixes[{i}]")
    }
  }
}

fn announce(
  caller: SignedIn<Text>,
  request: Request,
  plan: Str,
  _: NoQuery,
  build: Build,
) -> Response {
  database.write(request, caller, (state, tx) => {
    viewer = access.writer_for(state, tx, plan)
    viewer.require_lead()
    if state.builds.count_by(it => it.name, (plan, build.name)) > 0 {
      fail error.conflict("an earlier build has that name", code: "name_taken")
    }

    check_fixes(state, viewer, build.fixes)
    number = state.newest_build(plan) + 1
    state.builds.insert((plan, number), Private(plan, build))
    listings.mark_listed(edit state, viewer, build.fixes, number)

    // A retest that's being played on an earlier build says nothing about this one's fix.
    listed = Set.of(build.fixes)
    withdrawals.withdraw_where(edit state, viewer, tx.now, record => {
      record.run.retests is some(failure) and listed.has(failure)
    })

    http.json_of(201, build)
  })
}

pub data WantedBuilds is http.Query { from: Text = "", limit: PageSize = 100 }
pub data BuildsView { builds: List<Build>, next: Text? }
BuildsView is Json { writes_null = true }

fn list(caller: SignedIn<Text>, request: Request, plan: Str, wanted: WantedBuilds) -> BuildsView {
  database.read(request, state => builds_of(state, caller, plan, wanted))
}

pub fn builds_of(
  state: State,
  caller: SignedIn<Text>,
  plan: Str,
  wanted: WantedBuilds,
) -> BuildsView {
  viewer = access.viewer_for(state, caller, plan)
  rows = state.builds.all().under(plan)
  page = rows.page(wanted.from, wanted.limit, (_, stored) => some(viewer.open(stored)))
  BuildsView { builds: page.items, next: page.next }
}
