// A service that invents test setups for testers' phones, until every pair of game settings has
// been tried together. NOTES.md lists what must always hold, and README.md says what checks it.
//
// The terms are defined in setups.stet, spaces.stet, scopes.stet and runs.stet.
//
// The core is pure, and works from a plan's space and its list of runs:
// - planner.stet picks a run. It tries retests.stet, then follow_ups.stet, and then greedy.stet,
//   which builds a fresh setup with search.stet.
// - coverage.stet counts the pairs.
// - failures.stet finds the open failures, suspicions.stet works out what to blame for each, and
//   suspects.stet groups them for the report.
//
// The stored data is in state.stet and its parts. membership.stet has the ways in and out of a
// plan, the *_rules.stet files judge every change, and invariants.stet says what's always true.
//
// The routes are in accounts.stet, plans.stet, testers.stet, builds.stet, claims.stet,
// run_actions.stet and reports.stet. None of those imports another, and they share these:
// - access.stet says who may do what.
// - inputs.stet and names.stet read requests, and views.stet and refusals.stet word replies.
// - results.stet works out what a report makes of a run.
// - withdrawals.stet takes runs back, listings.stet lists failures as fixed, and closing.stet
//   closes a failure.
//
// privacy.stet proves that replies keep plans apart.

import cores
import settings
import system
import server/auth
import server/config
import server/http
import server/members
import server/private_rows
import server/saved_state
import ./access
import ./accounts
import ./builds
import ./claims
import ./plans
import ./privacy
import ./reports
import ./run_actions
import ./state { database }
import ./testers

// A plan's rows can only be read for someone who is in it, or by the rules that judge a change.
claim never uses private_rows.read_as except [
  access.viewer_for,
  access.writer_for,
  state.State.rules,
]

fn add_routes(edit router: http.Router<Text>) {
  accounts.add_routes(edit router)
  plans.add_routes(edit router)
  testers.add_routes(edit router)
  builds.add_routes(edit router)
  claims.add_routes(edit router)
  run_actions.add_routes(edit router)
  reports.add_routes(edit router)
  router.health("/healthz", () => true)
}

fn sign_in(request: http.SignInRequest) -> auth.SignIn<Text> {
  members.identify_caller(request, database.members())
}

// HOSTS lists the names that the server answers to, and DATA is the folder for its data.
fn main() {
  system.private_file_modes()  // so that this machine's other users can't read what it saves
  host = settings.host("HOST") else "127.0.0.1"
  port = settings.port("PORT") else 8080
  http_config = http.Config { max_body: 131_072, logged_params: ["plan", "member", "number"] }

  // Check the settings first, since opening the data may upgrade it, and that can't be undone.
  http_config.validate(host)
  with saved_state.Store = database.open(saved_state.Options { members: accounts.options }) {
    cores.each(config.core_count(port), _ => {
      http.serve(
        host,
        port,
        http_config,
        sign_in,
        http.coded_errors,
        add_routes,
        store: database.upkeep(),
      )
    })
  }
}
