// What the scenes share: the server, the people who call it, and the requests that they send.
import json
import server/scenarios { Reply, TestClient, anonymous, as_user }
import ./main
import ./sample_plans { SamplePlan }

// Runs the real server on a simulated network, disk and clock.
pub fn with_server(scene: fn()) { scenarios.run(main.main, scene) }

pub fn sign_up(name: Str) -> TestClient {
  as_user(name).with_login(anonymous().post("/join", "name={name}&password={name}+password", :form))
}

pub fn log_in(name: Str) -> TestClient {
  as_user(name)
    .with_login(anonymous().post("/login", "name={name}&password={name}+password", :form))
}

// A plan, and the client of its lead.
pub data Studio { lead: TestClient, path: Text }

pub fn open_studio(lead_name: Str, plan: SamplePlan) -> Studio {
  lead = sign_up(lead_name)
  Studio { lead, path: "/plans/{lead.post("/plans", plan.body()).text_at("id")}" }
}

pub fn Studio.revise(self, plan: SamplePlan) -> Reply { @lead.put(@path, plan.body()) }

// Returns the body that a tester sends to join.
pub fn Studio.new_code(self) -> Text { @lead.post("{@path}/code", "").body }

// Signs a tester up and has them join. Returns their client and their id.
pub fn Studio.hire(self, name: Str) -> (TestClient, Text) {
  tester = sign_up(name)
  (tester, tester.post("{@path}/testers", @new_code()).text_at("id"))
}

pub fn Studio.remove(self, tester_id: Str) -> Reply { @lead.delete("{@path}/testers/{tester_id}") }

pub fn Studio.register(self, tester: TestClient, phones: [Text]) -> Reply {
  tester.put("{@path}/phones", json.object().put("phones", phones).finish())
}

pub fn Studio.tester(self, name: Str, phones: [Text]) -> TestClient {
  (tester, _) = @hire(name)
  expect @register(tester, phones).status() == 200
  tester
}

pub fn Studio.claim_run(self, tester: TestClient) -> Reply { tester.post("{@path}/claims", "") }

pub fn Studio.claim_with(self, tester: TestClient, query: Str) -> Reply {
  tester.post("{@path}/claims?{query}", "")
}

pub fn Studio.announce(self, build: Str) -> Reply { @lead.post("{@path}/builds", build) }

pub fn Studio.list_fixes(self, name: Str, fixes: [Int]) -> Reply {
  @announce(json.object().put("name", name).put("fixes", fixes).finish())
}

// Returns how many pairs are covered, pending, untried and forbidden.
pub fn Studio.counts(self) -> List<Int> {
  report = @lead.get("{@path}/coverage")
  counts = ["covered", "pending", "untried", "forbidden"].map(name => report.int_at("pairs.{name}"))
  expect counts.sum() == report.int_at("pairs.total")
  counts
}

// Returns the status of each run, in order.
pub fn Studio.statuses(self) -> List<Text> {
  listed = @lead.get("{@path}/runs")
  List.filled_by(listed.int_at("runs.size"), i => listed.text_at("runs.{i}.status"))
}

// Returns each failure in the suspects, by its number, with its `retest` if it has one.
pub fn Studio.suspected(self) -> List<Text> {
  report = json.parse(@lead.get("{@path}/suspects").body)
  var found = List<Text>()
  for suspect in report.at("suspects").items() {
    for failure in suspect.at("failures").items() {
      found.push("{failure.at("run").int()} {failure.at("retest").opt_text() else "unlisted"}")
    }
  }

  found.sorted()
}

pub fn Studio.report(self, tester: TestClient, number: Int, outcome: Str) -> Reply {
  tester.put("{@path}/runs/{number}/result", json.object().put("result", outcome).finish())
}

// `played` is JSON.
pub fn Studio.report_played(
  self,
  tester: TestClient,
  number: Int,
  outcome: Str,
  played: Str,
) -> Reply {
  tester.put("{@path}/runs/{number}/result", "\{\"result\": \"{outcome}\", \"played\": {played}}")
}

pub fn Studio.withdraw(self, member: TestClient, number: Int) -> Reply {
  member.post("{@path}/runs/{number}/withdraw", "")
}

pub fn Studio.resolve(self, number: Int) -> Reply {
  @lead.post("{@path}/runs/{number}/resolve", "")
}

// Claims a run and reports it. Returns the reply to the claim.
pub fn Studio.play(self, tester: TestClient, query: Str, outcome: Str) -> Reply {
  claimed = @claim_with(tester, query)
  expect @report(tester, claimed.int_at("run"), outcome).status() == 200
  claimed
}

// Claims runs and reports that they passed, until there are no more for this tester.
pub fn Studio.pass_all(self, tester: TestClient) {
  loop {
    claimed = @claim_run(tester)
    if claimed.status() == 204 { return }
    expect @report(tester, claimed.int_at("run"), "passed").status() == 200
  }
}
