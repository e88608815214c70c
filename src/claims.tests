import tasks
import server/scenarios
import ./clients { open_studio, sign_up, with_server }
import ./sample_plans { launch, pixel_on_high, SamplePlan, tiny, two_languages }

with scenarios

test "a claim gives a setup on the tester's phone, and its pairs are pending" {
  with_server(() => {
    studio = open_studio("lea", launch)
    tom = studio.tester("tom", ["Pixel"])
    claimed = studio.claim_run(tom)
    expect claimed.status() == 201 and claimed.int_at("run") == 1
    expect claimed.text_at("setup.phone") == "Pixel" and claimed.text_at("setup.graphics") == "low"
    expect studio.counts() == [0, 10, 45, 2]
    expect tom.get("{studio.path}/coverage").json_at("phones_without_tester")
      == `["Galaxy","iPhone"]`
  })
}

test "a tester holds one run on each phone, and gets it back by claiming again" {
  with_server(() => {
    studio = open_studio("lea", launch)
    tom = studio.tester("tom", ["Pixel", "Galaxy"])
    first = studio.claim_with(tom, "phone=Galaxy")
    again = studio.claim_run(tom)
    expect first.text_at("setup.phone") == "Galaxy"
      and again.status() == 200
      and again.body == first.body
    expect studio.claim_with(tom, "phone=Pixel").int_at("run") == 2
  })
}

test "a tester can't claim on a phone that they haven't registered" {
  with_server(() => {
    studio = open_studio("lea", launch)
    tom = studio.tester("tom", ["Pixel"])
    expect studio.claim_run(studio.lead).text_at("error") == "no_phone"
    expect studio.claim_with(tom, "phone=Galaxy").text_at("error") == "no_phone"
    expect studio.claim_with(tom, "phone=Nokia").status() == 400
    expect studio.claim_with(tom, "phone=").status() == 400
  })
}

test "claims at the same time get different setups, and one each" {
  with_server(() => {
    studio = open_studio("lea", launch)
    testers = [studio.tester("tom", ["Galaxy"]), studio.tester("una", ["Galaxy"])]
    setups = simulate(
      only: [],
      () => tasks.map_index(4, i => studio.claim_run(testers[i % 2]).json_at("setup")),
    )
    expect setups[0] == setups[2] and setups[1] == setups[3]
    expect studio.counts() == [0, 20, 35, 2]
  })
}

test "after a failure, follow-ups go to the testers who have the phones for them" {
  with_server(() => {
    studio = open_studio("lea", launch)
    (tom, una) = (studio.tester("tom", ["Galaxy"]), studio.tester("una", ["iPhone"]))
    failed = studio.claim_run(tom).json_at("setup")
    _ = studio.report(tom, 1, "failed")

    on_another_phone = studio.claim_run(una)
    expect on_another_phone.json_at("follows") == `{"failure":1,"setting":"phone"}`
    expect on_another_phone.json_at("setup") == failed.replace("Galaxy", "iPhone")
    expect studio.claim_run(tom).json_at("setup") == failed.replace(`"en"`, `"de"`)
  })
}

// Returns a claim's status, and its run's number, language and network.
fn summary(reply: scenarios.Reply) -> Text {
  setup = "{reply.text_at("setup.language")} on {reply.text_at("setup.network")}"
  "{reply.status()}: run {reply.int_at("run")}, {setup}"
}

test "a tester gets past a setup that they can't run, by withdrawing it and naming an option" {
  with_server(() => {
    studio = open_studio("lea", SamplePlan { ..tiny, networks: ["5g", "wifi"] })
    tom = studio.tester("tom", ["Pixel"])
    expect summary(studio.claim_with(tom, "network=5g")) == "201: run 1, en on 5g"
    expect summary(studio.claim_with(tom, "network=wifi")) == "200: run 1, en on 5g"

    _ = studio.withdraw(tom, 1)
    expect summary(studio.claim_with(tom, "network=wifi")) == "201: run 2, en on wifi"
    _ = studio.report(tom, 2, "passed")
    expect studio.claim_with(tom, "network=wifi").status() == 204
    expect studio.counts() == [10, 0, 4, 0]
    expect summary(studio.claim_run(tom)) == "201: run 3, en on 5g"
  })
}

test "a follow-up that fits the named options goes first, and one that can't keeps waiting" {
  with_server(() => {
    studio = open_studio("lea", SamplePlan { ..two_languages, networks: ["5g", "wifi"] })
    tom = studio.tester("tom", ["Pixel"])
    expect summary(studio.claim_with(tom, "language=en&network=5g")) == "201: run 1, en on 5g"
    _ = studio.report(tom, 1, "failed")

    follow_up = studio.claim_with(tom, "network=wifi")
    expect summary(follow_up) == "201: run 2, en on wifi"
    expect follow_up.json_at("follows") == `{"failure":1,"setting":"network"}`
    _ = studio.report(tom, 2, "passed")

    fresh = studio.claim_with(tom, "network=wifi")
    expect summary(fresh) == "201: run 3, de on wifi" and not fresh.contains("follows")
    _ = studio.report(tom, 3, "passed")
    expect studio.claim_with(tom, "network=wifi").status() == 204

    suspects = tom.get("{studio.path}/suspects")
    expect suspects.text_at("suspects.0.failures.0.follow_ups.language") == "waiting"
    waiting = studio.claim_run(tom)
    expect summary(waiting) == "201: run 4, de on 5g"
    expect waiting.json_at("follows") == `{"failure":1,"setting":"language"}`
  })
}

test "a follow-up takes the named option, even if another would tell more" {
  with_server(() => {
    studio = open_studio("lea", SamplePlan { ..tiny, languages: ["en", "de", "ja"] })
    tom = studio.tester("tom", ["Pixel"])
    expect summary(studio.claim_with(tom, "language=de")) == "201: run 1, de on wifi"
    _ = studio.report(tom, 1, "passed")
    expect summary(studio.claim_with(tom, "language=en")) == "201: run 2, en on wifi"
    _ = studio.report(tom, 2, "failed")
    expect studio.claim_with(tom, "language=en").status() == 204

    follow_up = studio.claim_with(tom, "language=ja")
    expect summary(follow_up) == "201: run 3, ja on wifi"
    expect follow_up.json_at("follows") == `{"failure":2,"setting":"language"}`
  })
}

test "a claim can name all five options, escaped as in any query" {
  with_server(() => {
    studio = open_studio("lea", SamplePlan { ..launch, networks: ["wifi", "3g & 4g+"] })
    tom = studio.tester("tom", ["Pixel", "Galaxy"])
    query = "account=paid&network=3g+%26%204g%2B&graphics=high&l%61nguage=ja&phone=Galaxy&"
    expect studio.claim_with(tom, query).json_at("setup")
      == `{"phone":"Galaxy","language":"ja","graphics":"high","network":"3g & 4g+","account":"paid"}`
  })
}

test "naming options that are forbidden together gives no run" {
  with_server(() => {
    plan = SamplePlan { ..tiny, graphics: ["low", "high"], forbidden: [pixel_on_high] }
    studio = open_studio("lea", plan)
    tom = studio.tester("tom", ["Pixel"])
    for query in ["graphics=high", "phone=Pixel&graphics=high"] {
      expect studio.claim_with(tom, query).status() == 204
    }

    expect summary(studio.claim_with(tom, "phone=Pixel&graphics=low")) == "201: run 1, en on wifi"
  })
}

// Each case is a query, and the field that its refusal names. The lead has no phone.
fn expect_refusals(cases: [(Text, Text)]) {
  studio = open_studio("lea", launch)
  (idle, busy) = (studio.tester("tom", ["Pixel"]), studio.tester("una", ["Pixel"]))
  _ = studio.claim_run(busy)
  for (query, field) in cases {
    for caller in [studio.lead, idle, busy] {
      refused = studio.claim_with(caller, query)
      expect refused.status() == 400 and refused.text_at("field") == field
    }
  }

  expect studio.statuses() == ["pending"]
}

test "a blank, unknown or repeated option is refused, even if the tester holds a run" {
  (setting, option) = each(
    ("phone", "Pixel"),
    ("language", "en"),
    ("graphics", "low"),
    ("network", "wifi"),
    ("account", "guest"),
  )
  endings = ["=6g", "=", "", "={option.upper_ascii()}", "={option}&{setting}={option}"]
  with_server(() => expect_refusals(endings.map(ending => ("{setting}{ending}", copy setting))))
}

test "any other name in a claim's query is refused, even if the tester holds a run" {
  with_server(() => expect_refusals([
    ("netwrk=wifi", "netwrk"),
    ("netwrk=", "netwrk"),
    ("netwrk", "netwrk"),
    ("Network=wifi", "Network"),
    ("network%5B%5D=wifi", "network[]"),
    ("phone=Pixel&limit=1&network=wifi", "limit"),
  ]))
}

test "an outsider can't find out a plan's options by naming them" {
  with_server(() => {
    (studio, eve) = (open_studio("lea", tiny), sign_up("eve"))
    no_plan = eve.post("/plans/missing/claims", "")
    for query in ["network=wifi", "network=6g", "network=", "netwrk=wifi"] {
      refused = studio.claim_with(eve, query)
      expect refused.status() == 404 and refused.body == no_plan.body
    }
  })
}

test "claims at the same time that name the last untried option get one run between them" {
  with_server(() => {
    studio = open_studio("lea", SamplePlan { ..tiny, networks: ["5g", "wifi"] })
    testers = [studio.tester("tom", ["Pixel"]), studio.tester("una", ["Pixel"])]
    replies = simulate(
      only: [],
      () => tasks.map_index(2, i => studio.claim_with(testers[i], "network=wifi").status()),
    )
    expect replies.sorted() == [201, 204] and studio.counts() == [0, 10, 4, 0]
  })
}
