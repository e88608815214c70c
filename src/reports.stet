// The routes that say how a plan is going.
import json { Json }
import server/http { Request, SignedIn }
import server/verbs { Verbs }
import ./access { Viewer }
import ./coverage { Counts, Standing }
import ./failures { Failure }
import ./inputs { PageSize }
import ./names { Named }
import ./retests { RetestProgress }
import ./runs { Run, Status }
import ./setups { PerSetting, Setting }
import ./spaces { Space }
import ./state { database, inside, State }
import ./suspects
import ./views { RunView }

pub fn add_routes(edit router: http.Router<Text>) {
  router.read("GET /plans/:plan/coverage", show_coverage)
  router.read("GET /plans/:plan/pairs", list_pairs)
  router.read("GET /plans/:plan/suspects", list_suspects)
  router.read("GET /plans/:plan/runs", list_runs)
  router.read("GET /plans/:plan/runs/:number", show_run)
}

pub data CoverageView is Json {
  pairs: Counts,
  since: Text?,
  implied_forbidden: Int,
  phones_without_tester: List<Text>,
}

fn counted_runs(state: State, viewer: Viewer) -> List<Run> {
  spec plan = viewer.plan_id()

  // No run counts if a later build than its own has started over.
  claim every run in result {
    (any number: Int { inside(state.runs.row((plan, number)))?.run == run }) and every build: Int {
      if state.starts_over_at(plan, build) { build <= run.build }
    }
  }

  // Every other run does.
  claim every number: Int {
    if inside(state.runs.row((plan, number)))?.run is some(run)
        and run.build >= state.latest_start(plan) {
      result.has(run)
    }
  }

  history = viewer.history(state)
  prove every number: Int {
    if inside(state.runs.row((plan, number)))?.run is some(run) {
      history[number - 1] == run and history.has(run)
    }
  }

  coverage.counted(history, state.latest_start(viewer.plan_id()))
}

fn show_coverage(caller: SignedIn<Text>, request: Request, plan: Str) -> CoverageView {
  database.read(request, state => coverage_of(state, caller, plan))
}

pub fn coverage_of(state: State, caller: SignedIn<Text>, plan: Str) -> CoverageView {
  viewer = access.viewer_for(state, caller, plan)
  since = viewer.build_name(state, state.latest_start(plan))
  coverage_view(viewer.plan.space, counted_runs(state, viewer), since, viewer.owned_phones(state))
}

fn coverage_view(space: Space, runs: [Run], take since: Text?, is_owned: [Bool]) -> CoverageView {
  CoverageView {
    pairs: coverage.count(space, runs),
    since,
    implied_forbidden: space.implied.size,
    phones_without_tester: names.of_phones(
      space,
      space.all_phones().filter(phone => not is_owned[phone]),
    ),
  }
}

// `from` is a position among all of the pairs, so a result that comes in doesn't shift the pages.
pub data WantedPairs is http.Query { status: Standing?, from: Size = 0, limit: PageSize = 100 }
pub data PairView is Json { pair: Named, status: Standing }
pub data PairsView { pairs: List<PairView>, next: Text? }
PairsView is Json { writes_null = true }

fn list_pairs(
  caller: SignedIn<Text>,
  request: Request,
  plan: Str,
  wanted: WantedPairs,
) -> PairsView {
  database.read(request, state => pairs_of(state, caller, plan, wanted))
}

pub fn pairs_of(state: State, caller: SignedIn<Text>, plan: Str, wanted: WantedPairs) -> PairsView {
  viewer = access.viewer_for(state, caller, plan)
  page_of_pairs(viewer.plan.space, counted_runs(state, viewer), wanted)
}

fn page_of_pairs(space: Space, runs: [Run], wanted: WantedPairs) -> PairsView {
  var pairs = List<PairView>()
  for at, entry in coverage.standings(space, runs) {
    if at < wanted.from or (wanted.status is some(status) and entry.standing != status) { continue }

    if pairs.size == wanted.limit { return PairsView { pairs, next: "{at}" } }
    pairs.push(PairView { pair: names.of_pair(space, entry.pair), status: entry.standing })
  }

  PairsView { pairs, next: none }
}

// A follow-up is `impossible` if the plan allows no other option for that setting.
pub type FollowUpProgress = waiting | impossible | pending | passed | failed

pub data FailureView is Json {
  run: Int,
  setup: Named,
  follow_ups: PerSetting<FollowUpProgress>,
  retest: RetestProgress?,
}

pub data SuspectView is Json { combination: Named, failures: List<FailureView> }
pub data SuspectsView is Json { suspects: List<SuspectView> }

fn follow_up_progress(space: Space, failure: Failure, setting: Setting) -> FollowUpProgress {
  match failure.follow_ups.get(setting)?.status {
    some(:pending) => :pending
    some(:passed) => :passed
    some(:failed) => :failed
    some(:withdrawn) | none => if space.can_vary(failure.setup, setting) {
      :waiting
    } else {
      :impossible
    }
  }
}

fn failure_view(space: Space, failure: Failure, retest: RetestProgress?) -> FailureView {
  FailureView {
    run: failure.number,
    setup: names.of_setup(space, failure.setup),
    follow_ups: setups.per_setting(setting => follow_up_progress(space, failure, setting)),
    retest,
  }
}

fn list_suspects(caller: SignedIn<Text>, request: Request, plan: Str) -> SuspectsView {
  database.read(request, state => suspects_of(state, caller, plan))
}

pub fn suspects_of(state: State, caller: SignedIn<Text>, plan: Str) -> SuspectsView {
  viewer = access.viewer_for(state, caller, plan)
  suspects_view(viewer.plan.space, viewer.history(state))
}

fn suspects_view(space: Space, runs: [Run]) -> SuspectsView {
  listed = retests.progress(space, runs)
  SuspectsView {
    suspects: suspects.ranked(space, runs).map(suspect => SuspectView {
      combination: names.of_combination(space, suspect.combination),
      failures: suspect.failures.map(
        failure => failure_view(space, failure, listed.get(failure.number))
      ),
    }),
  }
}

pub data WantedRuns is http.Query { status: Status?, from: Text = "", limit: PageSize = 100 }
pub data RunsView { runs: List<RunView>, next: Text? }
RunsView is Json { writes_null = true }

fn list_runs(caller: SignedIn<Text>, request: Request, plan: Str, wanted: WantedRuns) -> RunsView {
  database.read(request, state => runs_of(state, caller, plan, wanted))
}

pub fn runs_of(state: State, caller: SignedIn<Text>, plan: Str, wanted: WantedRuns) -> RunsView {
  viewer = access.viewer_for(state, caller, plan)
  page = state.runs.all().under(plan).page(wanted.from, wanted.limit, ((_, number), stored) => {
    record = viewer.open(stored)
    if wanted.status is some(status) and record.run.status != status { return none }
    some(views.of_run(state, viewer, number, record))
  })

  RunsView { runs: page.items, next: page.next }
}

fn show_run(caller: SignedIn<Text>, request: Request, plan: Str, number: Int) -> RunView {
  database.read(request, state => run_of(state, caller, plan, number))
}

pub fn run_of(state: State, caller: SignedIn<Text>, plan: Str, number: Int) -> RunView {
  viewer = access.viewer_for(state, caller, plan)
  views.of_run(state, viewer, number, viewer.record(state, number))
}
