// Proves that replies give nothing away about a plan to someone who isn't in it. Nothing calls this
// code. Refusals are caught and compared like any other reply.
import error
import server/http { SignedIn }
import ./access
import ./builds
import ./plans
import ./reports
import ./state { State }
import ./testers
import ./views

// Every GET under /plans/:plan, with its parameters. Add a case for each new one.
pub type Get =
  | plan
  | testers
  | builds(builds.WantedBuilds)
  | coverage
  | pairs(reports.WantedPairs)
  | suspects
  | runs(reports.WantedRuns)
  | run(Int)

type Outcome =
  | plan(plans.PlanView)
  | testers(testers.TestersView)
  | builds(builds.BuildsView)
  | coverage(reports.CoverageView)
  | pairs(reports.PairsView)
  | suspects(reports.SuspectsView)
  | runs(reports.RunsView)
  | run(views.RunView)
  | refused(error.Error)

fn reply_to(state: State, caller: SignedIn<Text>, plan: Str, get: Get) -> Outcome {
  match get {
    :plan => :plan(plans.plan_of(state, caller, plan))
    :testers => :testers(testers.testers_of(state, caller, plan))
    :builds(wanted) => :builds(builds.builds_of(state, caller, plan, wanted))
    :coverage => :coverage(reports.coverage_of(state, caller, plan))
    :pairs(wanted) => :pairs(reports.pairs_of(state, caller, plan, wanted))
    :suspects => :suspects(reports.suspects_of(state, caller, plan))
    :runs(wanted) => :runs(reports.runs_of(state, caller, plan, wanted))
    :run(number) => :run(reports.run_of(state, caller, plan, number))
  }
}

fn outcome_of(state: State, caller: SignedIn<Text>, plan: Str, get: Get) -> Outcome {
  reply_to(state, caller, plan, get) catch refusal { :refused(refusal) }
}

// An outsider gets the same reply whatever is stored, and whether or not the plan exists.
pub fn outsider_learns_nothing(
  a: State,
  b: State,
  caller: SignedIn<Text>,
  plan: Str,
  get: Get,
) -> ProofOnly<Bool> fails nothing {
  claim result

  if a.testers.has((plan, caller.id)) or b.testers.has((plan, caller.id)) {
    return proof_only(true)
  }

  in_a = outcome_of(a, caller, plan, get)
  in_b = outcome_of(b, caller, plan, get)
  proof_only(identical(in_a, in_b))
}

fn refusal_to_join(
  edit state: State,
  plan: Str,
  code: Str,
  member: Str,
  name: Str,
) -> error.Error? {
  state.join(plan, code, member, name) catch refusal { return refusal }
  none
}

// So does anyone who tries a wrong code, whatever the right one is, and whether or not there is
// one.
pub fn wrong_code_tells_nothing(
  edit a: State,
  edit b: State,
  plan: Str,
  code: Str,
  member: Str,
  name: Str,
) -> ProofOnly<Bool> fails nothing {
  claim result

  spec is_right = a.has_code(plan, code) or b.has_code(plan, code)
  in_a = refusal_to_join(edit a, plan, code, member, name)
  in_b = refusal_to_join(edit b, plan, code, member, name)
  proof_only(is_right or identical(in_a, in_b))
}

spec fn agree_on(plan: Str, a: State, b: State) -> Bool {
  identical(a.plans.row(plan), b.plans.row(plan))
    and (every member: Text {
      identical(a.testers.row((plan, member)), b.testers.row((plan, member)))
    })
    and every number: Int {
      identical(a.runs.row((plan, number)), b.runs.row((plan, number)))
        and identical(a.builds.row((plan, number)), b.builds.row((plan, number)))
    }
}

// Whether a reply about this plan is the same in two states that differ only in other plans' rows,
// and in the join codes. The lists of testers, builds and runs are left to privacy.tests, since a
// proof can't tell that two walks agree. The rest are proved one at a time, which keeps the search
// short.
fn is_own(a: State, b: State, caller: SignedIn<Text>, plan: Str, get: Get) -> ProofOnly<Bool> {
  in_a = outcome_of(a, caller, plan, get)
  in_b = outcome_of(b, caller, plan, get)
  proof_only(not agree_on(plan, a, b) or identical(in_a, in_b))
}

pub fn plan_is_own(a: State, b: State, caller: SignedIn<Text>, plan: Str) -> ProofOnly<Bool>
    fails nothing {
  claim result

  is_own(a, b, caller, plan, :plan)
}

pub fn run_is_own(
  a: State,
  b: State,
  caller: SignedIn<Text>,
  plan: Str,
  number: Int,
) -> ProofOnly<Bool> fails nothing {
  claim result

  is_own(a, b, caller, plan, :run(number))
}

pub fn suspects_are_own(a: State, b: State, caller: SignedIn<Text>, plan: Str) -> ProofOnly<Bool>
    fails nothing {
  claim result

  is_own(a, b, caller, plan, :suspects)
}

pub fn pairs_are_own(
  a: State,
  b: State,
  caller: SignedIn<Text>,
  plan: Str,
  wanted: reports.WantedPairs,
) -> ProofOnly<Bool> fails nothing {
  claim result

  is_own(a, b, caller, plan, :pairs(wanted))
}

pub fn coverage_is_own(a: State, b: State, caller: SignedIn<Text>, plan: Str) -> ProofOnly<Bool>
    fails nothing {
  claim result

  prove if agree_on(plan, a, b)
      and access.viewer_for(a, caller, plan) returns in_a
      and access.viewer_for(b, caller, plan) returns in_b {
    (if in_a.history(a) returns x and in_b.history(b) returns y { identical(x, y) })
      and if in_a.owned_phones(a) returns x and in_b.owned_phones(b) returns y { identical(x, y) }
  }

  is_own(a, b, caller, plan, :coverage)
}
