// Each test plays a scene in two worlds that differ in one secret, and compares every reply that
// the outsiders get.
import json
import server/scenarios { anonymous, TestClient }
import server/two_worlds
import ./clients { open_studio, sign_up, with_server }
import ./sample_plans { launch, SamplePlan }

with scenarios

// Sends the requests whose arguments two_worlds can't make up, and guesses at the code.
fn try_the_doors(outsider: TestClient, path: Str) {
  _ = outsider.put(path, launch.body())
  _ = outsider.post("{path}/runs/1/resolve", "")
  _ = outsider.post("{path}/builds", `{"name": "1.1"}`)
  for query in ["network=wifi", "network=6g", "phone=Nokia", "network=wifi&network=wifi"] {
    _ = outsider.post("{path}/claims?{query}", "")
  }

  for code in ["", "00000000000000000000000000000000"] {
    _ = outsider.post("{path}/testers", json.object().put("code", code).finish())
  }
}

test "a rival can't tell that a plan exists, even by making one of their own" {
  set_time_limit(5m)
  two_worlds.run(with_server, worlds => {
    (lea, rival) = (sign_up("lea"), open_studio("eve", launch))
    created = worlds.secretly(
      owner: lea,
      outsiders: [rival.lead, anonymous()],
      () => lea.post("/plans", launch.body()),
    )
    try_the_doors(rival.lead, "/plans/{created.text_at("id")}")
    _ = rival.lead.post("/plans", launch.body())
  })
}

test "a tester who has moved to a rival's plan can't tell how the first is going" {
  set_time_limit(5m)
  two_worlds.run(with_server, worlds => {
    (studio, rival) = (open_studio("lea", launch), open_studio("eve", launch))
    tom = studio.tester("tom", ["Galaxy"])
    (una, una_id) = studio.hire("una")
    _ = studio.remove(una_id)
    _ = una.post("{rival.path}/testers", rival.new_code())
    _ = rival.register(una, ["Galaxy"])

    _ = worlds.secretly(owner: tom, outsiders: [una, rival.lead], () => {
      for outcome in ["failed", "failed", "passed"] {
        _ = studio.report(tom, studio.claim_run(tom).int_at("run"), outcome)
      }

      _ = studio.announce(`{"name": "1.1", "start_over": true}`)
      _ = studio.revise(SamplePlan { ..launch, phones: launch.phones + ["Nokia"] })
      _ = studio.register(tom, ["Galaxy", "Nokia"])
      studio.claim_run(tom)
    })

    for outsider in [una, rival.lead] { try_the_doors(outsider, studio.path) }
    _ = rival.announce(`{"name": "1.1"}`)
    for outcome in ["failed", "passed"] {
      _ = rival.report(una, rival.claim_run(una).int_at("run"), outcome)
    }

    worlds.also_get([
      "{rival.path}/builds?limit=1",
      "{rival.path}/runs?limit=1",
      "{rival.path}/runs?status=failed",
      "{rival.path}/pairs?status=covered",
    ])
  })
}

// two_worlds would try joining with the real code, which is meant to work. The scene tries wrong
// ones.
test "neither a tester nor a rival can tell whether a plan has a join code" {
  set_time_limit(5m)
  two_worlds.run(
    with_server,
    worlds => {
      (studio, rival) = (open_studio("lea", launch), open_studio("eve", launch))
      ((tom, _), (una, una_id)) = (studio.hire("tom"), studio.hire("una"))
      _ = una.delete("{studio.path}/testers/{una_id}")
      code = worlds.secretly(
        owner: studio.lead,
        outsiders: [tom, una, rival.lead],
        () => studio.lead.post("{studio.path}/code", ""),
      )

      // The lead gets 409 only if it works.
      _ = studio.lead.post("{studio.path}/testers", code.body)
      for outsider in [tom, una, rival.lead] { try_the_doors(outsider, studio.path) }
    },
    except: ["POST /plans/:plan/testers"],
  )
}
