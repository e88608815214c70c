import server/scenarios { TestClient }
import ./clients { Studio, launch, open_studio }
import ./main

with scenarios

fn with_server(scene: fn()) { scenarios.run(main.main, scene) }

// Claims and reports one run of a game that crashes on a Galaxy in English.
fn play_one(studio: Studio, tester: TestClient) {
  run = studio.claim_run(tester)
  crashes = run.text_at("setup.phone") == "Galaxy" and run.text_at("setup.language") == "en"
  _ = studio.report(tester, run.int_at("run"), if crashes { "failed" } else { "passed" })
}

test "follow-ups narrow a failure down to the pair that causes it" {
  with_server(() => {
    studio = open_studio("lea", launch.replace(`"wifi", "3g"`, `"wifi"`))
    (tom, una) = (studio.tester("tom", ["Galaxy"]), studio.tester("una", ["iPhone"]))
    expect tom.get("{studio.path}/suspects").body == `{"suspects":[]}`

    for _ in 0..4 { play_one(studio, tom) }
    expect tom.get("{studio.path}/suspects").json_at("suspects.0.failures.0.follow_ups")
      == `{"phone":"waiting","language":"passed","graphics":"failed","network":"impossible","account":"failed"}`

    play_one(studio, una)
    report = tom.get("{studio.path}/suspects")
    expect report.int_at("suspects.size") == 1
      and report.text_at("suspects.0.failures.0.follow_ups.phone") == "passed"
    expect report.json_at("suspects.0.combination")
      == `{"phone":"Galaxy","language":"en","network":"wifi"}`
  })
}
