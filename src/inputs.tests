// A write to a plan refuses a query or a body that it has no use for.
import server/scenarios
import ./clients { open_studio, sign_up, two_of_each }
import ./main

with scenarios

fn with_server(scene: fn()) { scenarios.run(main.main, scene) }

const on_5g = `{"network": "5g"}`
const passed = `{"result": "passed"}`
const next_build = `{"name": "2.0"}`

test "a claim's options are refused in its body, even if the tester holds a run" {
  with_server(() => {
    studio = open_studio("lea", two_of_each)
    (tom, path) = (studio.tester("tom", ["Pixel", "Galaxy"]), "{studio.path}/claims")
    expect tom.post(path, on_5g).status() == 400
    expect tom.get("{studio.path}/runs").int_at("runs.size") == 0
    expect tom.post("{path}?phone=Pixel&language=en&network=wifi", "\{}").int_at("run") == 1
    expect tom.post(path, on_5g).status() == 400
  })
}

test "a played option is refused in a report's query" {
  with_server(() => {
    studio = open_studio("lea", two_of_each)
    tom = studio.tester("tom", ["Pixel", "Galaxy"])
    _ = studio.claim_with(tom, "network=wifi")
    refused = tom.put("{studio.path}/runs/1/result?network=5g", passed)
    expect refused.status() == 400 and refused.text_at("field") == "network"
    expect tom.get("{studio.path}/runs?status=pending").int_at("runs.0.run") == 1
  })
}

test "starting over is refused in a build's query, even if there's no body" {
  with_server(() => {
    studio = open_studio("lea", two_of_each)
    refused = studio.lead.post("{studio.path}/builds?start_over=true", each(next_build, "", "\{}"))
    expect refused.status() == 400 and refused.text_at("field") == "start_over"
    expect studio.lead.get("{studio.path}/builds").int_at("builds.size") == 0
  })
}

test "misplaced options don't show an outsider whether a plan exists" {
  with_server(() => {
    (studio, eve) = (open_studio("lea", two_of_each), sign_up("eve"))
    _ = studio.claim_run(studio.tester("tom", ["Pixel"]))
    for (method, rest, body) in [
      ("POST", "claims", on_5g),
      ("PUT", "runs/1/result?network=5g", passed),
      ("POST", "builds?start_over=true", next_build),
    ] {
      real = eve.call(method, "{studio.path}/{rest}", body)
      missing = eve.call(method, "/plans/missing/{rest}", body)
      expect real.status() == missing.status() and real.body == missing.body
    }
  })
}
