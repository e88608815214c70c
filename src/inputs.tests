// A write to a plan refuses a query or a body that it has no use for.
import json
import server/scenarios { Call }
import ./clients { open_studio, sign_up, Studio, with_server }
import ./sample_plans { SamplePlan, two_of_each }
import ./setups { Setting }

with scenarios

const on_5g = `{"network": "5g"}`
const passed = `{"result": "passed"}`
const next_build = `{"name": "2.0"}`

test "a claim's options are refused in its body, even if the tester holds a run" {
  with_server(() => {
    studio = open_studio("lea", two_of_each)
    (tom, path) = (studio.tester("tom", ["Pixel", "Galaxy"]), "{studio.path}/claims")
    refused = tom.post(path, on_5g)
    expect refused.status() == 400 and refused.text_at("message").contains("takes no body")
    expect tom.get("{studio.path}/runs").int_at("runs.size") == 0
    expect tom.post("{path}?phone=Pixel&language=en&network=wifi", "\{}").int_at("run") == 1
    expect tom.post(path, on_5g).status() == 400
  })
}

test "a played option is refused in a report's query" {
  with_server(() => {
    studio = open_studio("lea", two_of_each)
    tom = studio.tester("tom", ["Pixel", "Galaxy"])
    _ = studio.claim_with(tom, "network=wifi")
    refused = tom.put("{studio.path}/runs/1/result?network=5g", passed)
    expect refused.status() == 400 and refused.text_at("field") == "network"
    expect tom.get("{studio.path}/runs?status=pending").int_at("runs.0.run") == 1
  })
}

test "starting over is refused in a build's query, even if there's no body" {
  with_server(() => {
    studio = open_studio("lea", two_of_each)
    refused = studio.lead.post("{studio.path}/builds?start_over=true", each(next_build, "", "\{}"))
    expect refused.status() == 400 and refused.text_at("field") == "start_over"
    expect studio.lead.get("{studio.path}/builds").int_at("builds.size") == 0
  })
}

test "misplaced options don't show an outsider whether a plan exists" {
  with_server(() => {
    (studio, eve) = (open_studio("lea", two_of_each), sign_up("eve"))
    _ = studio.claim_run(studio.tester("tom", ["Pixel"]))
    for (method, rest, body) in [
      ("POST", "claims", on_5g),
      ("PUT", "runs/1/result?network=5g", passed),
      ("POST", "builds?start_over=true", next_build),
    ] {
      real = eve.call(method, "{studio.path}/{rest}", body)
      missing = eve.call(method, "/plans/missing/{rest}", body)
      expect real.status() == missing.status() and real.body == missing.body
    }
  })
}

// Returns a request for each route that writes to a plan. They all work, if they're sent in order.
fn working_writes(studio: Studio) -> Map<Text, Call> {
  (lea, una, (tom, tom_id)) = (studio.lead, sign_up("una"), studio.hire("tom"))
  _ = studio.register(tom, ["Pixel", "Galaxy"])
  for phone in ["Pixel", "Galaxy"] { _ = studio.claim_with(tom, "phone={phone}") }

  var writes = Map<Text, Call>()
  for (client, method, pattern, number, body) in [
    (lea, "POST", "/plans", 0, two_of_each.body()),
    (lea, "PUT", "/plans/:plan", 0, SamplePlan { ..two_of_each, name: "Revised" }.body()),
    (una, "POST", "/plans/:plan/testers", 0, studio.new_code()),
    (lea, "POST", "/plans/:plan/code", 0, ""),
    (lea, "PUT", "/plans/:plan/phones", 0, `{"phones": ["Pixel"]}`),
    (tom, "PUT", "/plans/:plan/runs/:number/result", 1, `{"result": "failed"}`),
    (tom, "POST", "/plans/:plan/runs/:number/withdraw", 2, ""),
    (tom, "POST", "/plans/:plan/claims", 0, ""),
    (lea, "POST", "/plans/:plan/builds", 0, next_build),
    (lea, "POST", "/plans/:plan/runs/:number/resolve", 1, ""),
    (lea, "DELETE", "/plans/:plan/testers/:member", 0, ""),
  ] {
    path = pattern
      .replace("/plans/:plan", studio.path)
      .replace(":number", "{number}")
      .replace(":member", tom_id)
    writes["{method} {pattern}"] = client.new_request(method, path, body)
  }

  // So a new route fails these tests until it's listed above.
  for (method, pattern) in scenarios.served_routes() {
    if method != "GET" and pattern.starts_with("/plans") { expect writes.has("{method} {pattern}") }
  }

  writes
}

fn all_that_shows(studio: Studio) -> List<Text> {
  [studio.lead.get("/plans").body]
    + ["", "/testers", "/builds", "/runs"].map(rest => studio.lead.get("{studio.path}{rest}").body)
}

// Sends every write with something added, which has to get 400 and change nothing, and then as it
// should be. `spoil` returns the request to send and the field at fault, or none to skip the route.
fn expect_refusals(spoil: fn(Str, Call) -> (Call, Text?)?) {
  with_server(() => {
    studio = open_studio("lea", two_of_each)
    (writes, eve) = (working_writes(studio), sign_up("eve"))
    before = all_that_shows(studio)
    for route, write in writes {
      (spoiled, field) = spoil(route, write) else continue
      refused = spoiled.send()
      expect refused.status() == 400 and not refused.text_at("message").is_empty()
      if field is some(name) { expect refused.text_at("field") == name }

      real = eve.call(spoiled.method, spoiled.path, spoiled.body)
      missing =
        eve.call(spoiled.method, spoiled.path.replace(studio.path, "/plans/missing"), spoiled.body)
      expect real.status() == missing.status() and real.body == missing.body
    }

    expect all_that_shows(studio) == before
    for _, write in writes { expect write.send().status() < 300 }
  })
}

type Word = Text where 1 <= it.size <= 100

fn expect_query_refused(name: Str, ending: Str) {
  expect_refusals((route, write) => {
    if route.ends_with("/claims") and Setting.from_name(name) is not none { return none }
    (Call { ..write, path: "{write.path}?{name.percent_encode()}{ending}" }, copy name)
  })
}

test "no write to a plan ignores a query" (name: Word, value: Word?) {
  set_time_limit(5m)
  expect_query_refused(name, if value is some(text) { "={text.percent_encode()}" } else { "" })
}

test "nor one whose name means something elsewhere" {
  expect_query_refused(each("network", "name", "result", "plan", "limit"), each("=5g", "=", ""))
}

test "no write to a plan ignores a field of its body" (name: Word, value: Word) {
  set_time_limit(5m)
  field = "{json.quote("extra {name}")}: {json.quote(value)}"
  expect_refusals((_, write) => {
    body = if write.body.strip_prefix("\{") is some(rest) {
      "\{{field}, {rest}"
    } else {
      "\{{field}}"
    }

    (Call { ..write, body }, none)
  })
}

test "a write that takes no body refuses any but an empty object" {
  body = each("network=5g", "null", "[]", `""`, "0", " ", "\{", "\{} \{}", `{"network": null}`)
  expect_refusals((_, write) => if write.body.is_empty() {
    (Call { ..write, body }, none)
  } else {
    none
  })
}

test "an empty query and an empty object say nothing, so they're accepted" {
  with_server(() => {
    (query, empty) = each(("?", "\{}"), ("?&", " \{ }\n"))
    for _, write in working_writes(open_studio("lea", two_of_each)) {
      body = if write.body.is_empty() { empty } else { write.body }
      expect Call { ..write, path: "{write.path}{query}", body }.send().status() < 300
    }
  })
}
