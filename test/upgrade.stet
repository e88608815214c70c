// Starts the built server on data that earlier releases saved. It's a script because a scene can't
// check a real password's hash.
import error
import exec
import io
import json { Json }
import web
import ./built_server

// From the last release without builds. Lea's run 1 passed on en, and her run 2 failed on de.
const before_builds: [(Str, [u8])] = embed "before_builds/"

// From the last release in which a follow-up was never a failure. In both of Lea's plans, run 1 and
// its follow-up failed, and build 1.1 listed run 1. In the plan "Closed", its retest has passed.
const failed_follow_ups: [(Str, [u8])] = embed "failed_follow_ups/"

const en = `{"phone":"Pixel","language":"en","graphics":"low","network":"wifi","account":"guest"}`
const de = `{"phone":"Pixel","language":"de","graphics":"low","network":"wifi","account":"guest"}`

data Plan is Json { id: Text, name: Text }
data Plans is Json { plans: List<Plan> }
data Retest is Json { run: Int, build: Text, retests: Int, setup: json.RawJson }
data Run is Json { run: Int, follows: json.RawJson?, retests: Int? }

fn check_reply(api: web.Client, path: Url, expected: Str) {
  if api.get_json<json.RawJson>(path).text() != expected { panic("a reply has changed") }
}

// These are the replies that the old release gave.
fn check_old_reports(api: web.Client, plan: Str) {
  check_reply(
    api,
    "/plans/{plan}/runs",
    [
      `{"runs":[{"run":1,"setup":`,
      en,
      `,"status":"passed","tester":"lea",`,
      `"claimed_at":"2027-01-07T04:33:35.142Z","ended_at":"2027-01-07T04:33:35.144Z"},`,
      `{"run":2,"setup":`,
      de,
      `,"status":"failed","resolved":false,"tester":"lea",`,
      `"claimed_at":"2027-01-07T04:33:35.145Z","ended_at":"2027-01-07T04:33:35.146Z"}],"next":null}`,
    ].join(""),
  )

  check_reply(
    api,
    "/plans/{plan}/coverage",
    [
      `{"pairs":{"total":14,"covered":10,"pending":0,"untried":4,"forbidden":0},`,
      `"implied_forbidden":0,"phones_without_tester":[]}`,
    ].join(""),
  )

  check_reply(
    api,
    "/plans/{plan}/suspects",
    [
      `{"suspects":[{"combination":`,
      de,
      `,"failures":[{"run":2,"setup":`,
      de,
      `,"follow_ups":{"phone":"impossible","language":"waiting","graphics":"impossible",`,
      `"network":"impossible","account":"impossible"}}]}]}`,
    ].join(""),
  )
}

fn check_before_builds(api: web.Client) {
  plan = api.get_json<Plans>("/plans").plans[0].id
  check_old_reports(api, plan)
  check_reply(api, "/plans/{plan}/builds", `{"builds":[],"next":null}`)

  _ = api.post("/plans/{plan}/builds", :json(`{"name": "1.1", "fixes": [2]}`))
  Retest { run, build, retests, setup } =
    api.post("/plans/{plan}/claims", :empty).parse_json<Retest>()
  if run != 3 or build != "1.1" or retests != 2 or setup.text() != de {
    panic("the old failure didn't get its retest")
  }
}

fn plan_named(api: web.Client, name: Str) -> Text {
  plans = api.get_json<Plans>("/plans").plans
  copy (plans.first_where(plan => plan.name == name) else panic("a plan was lost")).id
}

fn claim_run(api: web.Client, plan: Str) -> Run {
  api.post("/plans/{plan}/claims", :empty).parse_json<Run>()
}

fn check_failed_follow_ups(api: web.Client) {
  closed = plan_named(api, "Closed")
  check_reply(api, "/plans/{closed}/suspects", `{"suspects":[]}`)
  fresh = claim_run(api, closed)
  if fresh.run != 4 or fresh.follows is not none or fresh.retests is not none {
    panic("a closed failure's follow-up came back")
  }

  open = plan_named(api, "Open")
  if claim_run(api, open).retests != 1 { panic("the old failure didn't get its retest") }
  _ = api.request("/plans/{open}/runs/3/result", web.Request {
    method: "PUT",
    body: :json(`{"result": "passed"}`),
  })

  if claim_run(api, open).retests != 2 { panic("an open failure's follow-up was forgotten") }
}

// Starts the server on just this data, and logs in as Lea.
fn with_saved(journal: [(Str, [u8])], check: fn(web.Client) fails error.Error) {
  io.make_folders("data")
  for name in io.list_names("data") { io.remove("data/{name}") }
  for (name, bytes) in journal { io.save("data/{name.replace("journal", "state")}", bytes) }

  server = built_server.start()
  check(built_server.sign_in("/login", "lea password"))
  _ = exec.stop(server, :term, 10s)
}

fn main() {
  with_saved(before_builds, check_before_builds)
  with_saved(failed_follow_ups, check_failed_follow_ups)
}
