// These tests run the real server on a simulated network, disk and clock.
import server/access_test { Customer }
import server/request_search
import server/scenarios { anonymous }
import ./clients { launch, log_in, sign_up }

fn with_server(scenario: fn()) { scenarios.run(main, scenario) }

test "a member creates a plan, and a stranger can't" with scenarios {
  with_server(() => {
    created = sign_up("lea").post("/plans", launch)
    expect created.status() == 201 and created.text_at("options.phone.2") == "iPhone"
    expect anonymous().post("/plans", launch).status() == 401
  })
}

test "a plan with bad options is refused, and the reply names the field" with scenarios {
  with_server(() => {
    lea = sign_up("lea")
    too_many = List.filled_by(17, i => "\"level {i}\"").join(",")
    for levels in ["", `"low", "LOW"`, `" "`, too_many] {
      refused = lea.post("/plans", launch.replace(`["low", "high"]`, "[{levels}]"))
      expect refused.status() == 400 and refused.text_at("field").starts_with("options.graphics")
    }
  })
}

// The next two tests find each route by themselves, and copy this set-up's requests.
fn set_up_customer(name: Str) -> Customer {
  (lead, spare) = (sign_up(name), log_in(name))
  _ = lead.post("/plans", launch.replace("Launch", "{name} launch"))
  Customer { people: [lead], leavers: [(spare, spare.new_request("POST", "/logout", ""))] }
}

test "each route keeps studios apart" with scenarios {
  set_time_limit(5m)
  access_test.run(with_server, set_up_customer)
}

test "no sequence of requests breaks a rule" (seed: request_search.Seed) with scenarios {
  request_search.run(with_server, seed, set_up_customer)
}
