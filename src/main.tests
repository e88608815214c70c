// Tests of the whole server, which find each route by themselves.
import server/access_test { Customer }
import server/request_search
import server/scenarios
import ./clients { open_studio, with_server }
import ./sample_plans { japanese_guest, launch, pixel_on_high, SamplePlan }

with scenarios

// Both tests copy this set-up's requests.
fn set_up_customer(name: Str) -> Customer {
  plan = SamplePlan {
    ..launch,
    name: "{name} launch",
    phones: ["Pixel", "Galaxy", "{name} phone", "iPhone"],
    forbidden: [`{"phone": "iPhone", "network": "3g"}`, pixel_on_high, japanese_guest],
  }

  studio = open_studio(name, plan)
  _ = studio.revise(plan)
  (spare, spare_id) = studio.hire("{name}_spare")
  (tester, _) = studio.hire("{name}_tester")
  _ = studio.register(tester, ["Pixel", "Galaxy"])
  for phone in ["Pixel", "Galaxy"] { _ = studio.claim_with(tester, "phone={phone}") }
  _ = tester.put(
    "{studio.path}/runs/1/result",
    "\{\"result\": \"failed\", \"note\": \"{name} crash\"}",
  )
  played = `{"phone":"Galaxy","language":"de","graphics":"low","network":"wifi","account":"paid"}`
  expect studio.report_played(tester, 2, "failed", played).contains("handed_out")
  _ = studio.claim_run(tester)
  _ = studio.list_fixes("{name} build", [1, 2])
  _ = studio.register(studio.lead, ["Pixel"])
  _ = studio.claim_run(studio.lead)
  Customer {
    people: [studio.lead, tester, spare],
    leavers: [(spare, studio.lead.new_request("DELETE", "{studio.path}/testers/{spare_id}", ""))],
  }
}

test "each route keeps studios apart" {
  set_time_limit(5m)

  // A join code is meant to work for whoever was given it.
  access_test.run(with_server, set_up_customer, [
    :shared_input("POST /plans/:plan/testers", "code"),
  ])
}

test "no sequence of requests breaks a rule" (seed: request_search.Seed) {
  request_search.run(with_server, seed, set_up_customer)
}
