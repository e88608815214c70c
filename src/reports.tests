import server/scenarios { TestClient }
import ./clients { open_studio, Studio, with_server }
import ./sample_plans { launch, SamplePlan, two_of_each }

with scenarios

// Claims and reports one run of a game that crashes on a Galaxy in English.
fn play_one(studio: Studio, tester: TestClient) {
  run = studio.claim_run(tester)
  crashes = run.text_at("setup.phone") == "Galaxy" and run.text_at("setup.language") == "en"
  _ = studio.report(tester, run.int_at("run"), if crashes { "failed" } else { "passed" })
}

test "follow-ups narrow a failure down to the pair that causes it" {
  with_server(() => {
    studio = open_studio("lea", SamplePlan { ..launch, networks: ["wifi"] })
    (tom, una) = (studio.tester("tom", ["Galaxy"]), studio.tester("una", ["iPhone"]))
    expect tom.get("{studio.path}/suspects").body == `{"suspects":[]}`

    for _ in 0..4 { play_one(studio, tom) }
    expect tom.get("{studio.path}/suspects").json_at("suspects.0.failures.0.follow_ups")
      == `{"phone":"waiting","language":"passed","graphics":"failed","network":"impossible","account":"failed"}`

    play_one(studio, una)
    report = tom.get("{studio.path}/suspects")
    expect report.int_at("suspects.size") == 1
      and report.text_at("suspects.0.failures.0.follow_ups.phone") == "passed"
    expect report.json_at("suspects.0.combination")
      == `{"phone":"Galaxy","language":"en","network":"wifi"}`
  })
}

test "a suspected pair is held back until the lead resolves its failure" {
  with_server(() => {
    studio = open_studio("lea", launch)
    tom = studio.tester("tom", ["Galaxy", "Pixel", "iPhone"])
    while studio.claim_run(tom).status() == 201 { play_one(studio, tom) }
    expect studio.counts() == [54, 0, 1, 2]

    failure = tom.get("{studio.path}/suspects").int_at("suspects.0.failures.0.run")
    expect tom.post("{studio.path}/runs/{failure}/resolve", "").status() == 403
    expect studio.resolve(failure).json_at("resolved") == "true"
    expect tom.get("{studio.path}/suspects").int_at("suspects.size") == 0
      and studio.counts() == [54, 0, 1, 2]

    _ = studio.report(tom, studio.claim_run(tom).int_at("run"), "passed")
    expect studio.counts() == [55, 0, 0, 2] and studio.claim_run(tom).status() == 204
  })
}

test "resolving a failure ends its follow-ups, and nothing else can be resolved" {
  with_server(() => {
    studio = open_studio("lea", launch)
    tom = studio.tester("tom", ["Galaxy"])
    for outcome in ["failed", "failed", "passed"] {
      _ = studio.report(tom, studio.claim_run(tom).int_at("run"), outcome)
    }

    expect studio.claim_run(tom).int_at("follows.failure") == 1
    for number in 2..=4 { expect studio.resolve(number).status() == 409 }

    for _ in 0..2 { expect studio.resolve(1).status() == 200 }

    expect tom.get("{studio.path}/runs/4").text_at("status") == "withdrawn"
    expect not studio.claim_run(tom).contains("follows")
  })
}

test "runs are listed in pages, and by status" {
  with_server(() => {
    studio = open_studio("lea", launch)
    tom = studio.tester("tom", ["Galaxy"])
    for outcome in ["passed", "failed", "passed"] {
      _ = studio.report(tom, studio.claim_run(tom).int_at("run"), outcome)
    }

    first = tom.get("{studio.path}/runs?status=passed&limit=1")
    rest = tom.get("{studio.path}/runs?status=passed&from={first.text_at("next")}")
    expect first.int_at("runs.0.run") == 1 and first.int_at("runs.size") == 1
    expect rest.int_at("runs.0.run") == 3 and rest.json_at("next") == "null"
  })
}

test "pairs are listed in pages, and by status" {
  with_server(() => {
    studio = open_studio("lea", launch)
    expect studio.lead.get("{studio.path}/pairs").int_at("pairs.size") == 57

    forbidden = "{studio.path}/pairs?status=forbidden&limit=1"
    first = studio.lead.get(forbidden)
    expect first.json_at("pairs")
      == `[{"pair":{"phone":"Pixel","graphics":"high"},"status":"forbidden"}]`
    rest = studio.lead.get("{forbidden}&from={first.text_at("next")}")
    expect rest.text_at("pairs.0.pair.language") == "ja" and rest.json_at("next") == "null"
  })
}

test "a page has 1 to 1,000 items" {
  with_server(() => {
    studio = open_studio("lea", two_of_each)
    for list in ["runs", "builds", "pairs"] {
      for limit in [0, 1_001] {
        refused = studio.lead.get("{studio.path}/{list}?limit={limit}")
        expect refused.status() == 400 and refused.text_at("field") == "limit"
      }
    }
  })
}

test "a page of pairs may start at the last one or past it, but not before the first" {
  with_server(() => {
    studio = open_studio("lea", two_of_each)
    expect studio.lead.get("{studio.path}/pairs?from=24&limit=1").body
      == `{"pairs":[{"pair":{"network":"5g","account":"guest"},"status":"untried"}],"next":null}`

    past_the_end = studio.lead.get("{studio.path}/pairs?from=25")
    expect past_the_end.status() == 200 and past_the_end.json_at("pairs") == "[]"
    refused = studio.lead.get("{studio.path}/pairs?from=-1")
    expect refused.status() == 400 and refused.text_at("field") == "from"
  })
}
