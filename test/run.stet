// Tries the built server, for what a simulation can't show: real sockets and files, and speed.
import exec
import json { Json }
import unix
import web
import ./built_server

data Definition is Json {
  name: Text,
  options: Map<Text, List<Text>>,
  forbidden: List<Map<Text, Text>>,
}

data Plan is Json { id: Text }
data Run is Json { run: Int, setup: Map<Text, Text>, handed_out: Map<Text, Text>?, retests: Int? }
data Build is Json { name: Text, fixes: List<Int>, start_over: Bool }
data Builds is Json { builds: List<Build>, next: Text? }
data Counts is Json { total: Int, covered: Int, pending: Int, untried: Int, forbidden: Int }
data Coverage is Json { pairs: Counts }
data Suspect is Json { combination: Map<Text, Text> }
data Suspects is Json { suspects: List<Suspect> }

const setting_names = ["phone", "language", "graphics", "network", "account"]

// Each name is as long as a name may be.
fn option(number: Int) -> Text { "{number}".pad_start(80, '-') }

fn two_options(a: Str, a_number: Int, b: Str, b_number: Int) -> Map<Text, Text> {
  Map.of_pairs([(copy a, option(a_number)), (copy b, option(b_number))])
}

// Creates a plan, registers all of its phones, and returns its id.
fn create_plan(api: web.Client, sizes: [Int; 5], take forbidden: List<Map<Text, Text>>) -> Text {
  var options = Map<Text, List<Text>>()
  for i, name in setting_names { options[name] = List.filled_by(sizes[i], option) }

  plan =
    api.post_json<Plan>("/plans", json.encode(Definition { name: "Launch", options, forbidden })).id
  phones = json.object().put("phones", List.filled_by(sizes[0], option)).finish()
  _ = api.request("/plans/{plan}/phones", web.Request { method: "PUT", body: :json(phones) })
  plan
}

fn report(api: web.Client, plan: Str, run: Int, outcome: Str) {
  _ = api.request("/plans/{plan}/runs/{run}/result", web.Request {
    method: "PUT",
    body: :json(json.object().put("result", outcome).finish()),
  })
}

// Claims and reports up to `limit` runs of a game that fails on any setup that contains `bug`.
fn play(api: web.Client, plan: Str, bug: Map<Text, Text>, limit: Int) {
  for _ in 0..limit {
    claimed = api.post("/plans/{plan}/claims", :empty)
    if claimed.status == 204 { return }
    Run { run, setup, .. } = claimed.parse_json<Run>()
    crashes = bug.all((setting, name) => setup.get(setting) == name)
    report(api, plan, run, if crashes { "failed" } else { "passed" })
  }
}

fn counts(api: web.Client, plan: Str) -> Counts {
  api.get_json<Coverage>("/plans/{plan}/coverage").pairs
}

fn play_a_launch_week(api: web.Client) {
  plan = create_plan(api, [40, 12, 4, 4, 3], [two_options("phone", 0, "graphics", 3)])
  bug = two_options("phone", 3, "network", 1)
  play(api, plan, bug, 520)  // No plan for 40 phones and 12 languages takes fewer than 480.
  if counts(api, plan)
      != (Counts { total: 1_092, covered: 1_090, pending: 0, untried: 1, forbidden: 1 }) {
    panic("the plan wasn't finished")
  }

  if api.get_json<Suspects>("/plans/{plan}/suspects").suspects != [Suspect { combination: bug }] {
    panic("the bug wasn't found")
  }
}

// Forbids options that are both odd or both even, across three settings. Only option 0 escapes, so
// most searches meet many dead ends. Returns the plan's id.
fn play_the_largest_plan(api: web.Client) -> Text {
  var forbidden = List<Map<Text, Text>>()
  for (a, a_count, b, b_count) in [
    ("phone", 256, "language", 64),
    ("phone", 256, "account", 16),
    ("language", 64, "account", 16),
  ] {
    for i in 0..a_count {
      for j in 0..b_count {
        if i % 2 == j % 2 and i + j > 0 { forbidden.push(two_options(a, i, b, j)) }
      }
    }
  }

  plan = create_plan(api, [256, 64, 16, 16, 16], forbidden)
  play(api, plan, two_options("graphics", 0, "network", 0), 200)
  plan
}

// In the largest plan, language 1 is forbidden with account 1, and allowed with account 0.
fn name_options(api: web.Client, plan: Str) {
  for (account, status) in [(1, 204), (0, 201)] {
    claimed =
      api.post("/plans/{plan}/claims?language={option(1)}&account={option(account)}", :empty)
    if claimed.status != status { panic("a claim that named options got the wrong reply") }
  }
}

// Reports a run of the largest plan with the longest note, and with all five options named.
fn play_another_setup(api: web.Client, plan: Str) {
  claimed = api.post("/plans/{plan}/claims", :empty).parse_json<Run>()
  var played = Map<Text, Text>()
  for i, number in [255, 0, 15, 15, 0] { played[setting_names[i]] = option(number) }

  body = json.object()
    .put("result", "passed")
    .put("note", "é".repeat(2_000))
    .put("played", played)
    .finish()
  reported = api.request("/plans/{plan}/runs/{claimed.run}/result", web.Request {
    method: "PUT",
    body: :json(body),
  })

  Run { setup, handed_out, .. } = reported.parse_json<Run>()
  if setup != played or handed_out != claimed.setup { panic("the played setup wasn't kept") }
}

// A page of large builds ends before its limit.
fn all_builds(api: web.Client, plan: Str) -> List<Build> {
  var builds = List<Build>(), cursor = ""
  loop {
    page = api.get_json<Builds>("/plans/{plan}/builds?limit=1000&from={cursor}")
    builds.extend(page.builds)
    cursor = page.next else return builds
  }
}

// Announces as many builds as a plan may have, each with as many fixes as a build may have.
fn ship_the_most_builds(api: web.Client) {
  plan = create_plan(api, [32, 32, 16, 16, 1], [])

  // Any two of these setups differ in at least two options, so none is another's follow-up.
  for at in 0..1_000 {
    (phone, language) = (at % 32, at / 32)
    sum = (phone + language) % 32
    (a, b, c, d) = (option(phone), option(language), option(sum % 16), option(sum / 16))
    claimed =
      api.post("/plans/{plan}/claims?phone={a}&language={b}&graphics={c}&network={d}", :empty)
    report(api, plan, claimed.parse_json<Run>().run, "failed")
  }

  fixes = List.filled_by(1_000, at => at + 1)
  builds = List.filled_by(1_000, at => Build { name: option(at), fixes, start_over: true })
  for build in builds {
    _ = api.post("/plans/{plan}/builds", :json(json.encode(build)))
  }

  if all_builds(api, plan) != builds { panic("the builds weren't listed as they were sent") }

  for failure in fixes {
    retest = api.post("/plans/{plan}/claims", :empty).parse_json<Run>()
    if retest.retests != failure { panic("a failure didn't get its retest") }
    report(api, plan, retest.run, "passed")
  }

  if not api.get_json<Suspects>("/plans/{plan}/suspects").suspects.is_empty() {
    panic("a passing retest didn't close its failure")
  }
}

// On a plan with the most options, a run fails and so do all five of its follow-ups.
fn fix_one_setup_at_a_time(api: web.Client) {
  plan = create_plan(api, [256, 64, 16, 16, 16], [])
  play(api, plan, Map(), 6)
  _ = api.post("/plans/{plan}/builds", :json(`{"name": "1.1", "fixes": [1]}`))
  for failure in 1..=6 {
    retest = api.post("/plans/{plan}/claims", :empty).parse_json<Run>()
    if retest.retests != failure { panic("a setup that failed didn't get its retest") }
    report(api, plan, retest.run, "passed")
  }

  if not api.get_json<Suspects>("/plans/{plan}/suspects").suspects.is_empty() {
    panic("a setup is still suspected after its retest passed")
  }
}

fn main() {
  var server = built_server.start()
  api = built_server.sign_in("/join", "a long password")
  play_a_launch_week(api)
  ship_the_most_builds(api)
  fix_one_setup_at_a_time(api)
  plan = play_the_largest_plan(api)
  name_options(api, plan)
  play_another_setup(api, plan)
  before = counts(api, plan)
  if before.total != 32_512 or before.covered == 0 { panic("the largest plan made no progress") }

  _ = exec.stop(server, :kill, 0s)
  server = built_server.start()
  if counts(api, plan) != before { panic("results were lost") }

  // On Windows, :term is a kill.
  stopped = exec.stop(server, :term, 10s)
  if stopped is not :exited(0) and Process.system() is not :windows {
    panic("the server didn't stop cleanly")
  }
}
