// What becomes of a failure's failed follow-ups when it's closed.
import server/scenarios { kill, start, TestClient }
import ./clients { open_studio, Studio, two_of_each }
import ./main

with scenarios

const on_galaxy =
  `{"phone":"Galaxy","language":"de","graphics":"low","network":"wifi","account":"guest"}`

// Run 1 has failed on the Pixel, and so has run 2, its follow-up on the Galaxy.
fn with_failed_follow_up(scene: fn(Studio, TestClient)) {
  scenarios.run(main.main, () => {
    studio = open_studio("lea", two_of_each)
    tom = studio.tester("tom", ["Pixel", "Galaxy"])
    _ = studio.play(tom, "phone=Pixel&language=de&network=wifi", "failed")
    expect studio.play(tom, "phone=Galaxy", "failed").json_at("follows")
      == `{"failure":1,"setting":"phone"}`
    scene(studio, tom)
  })
}

// Lists the failure in a new build, and passes its retest. Returns the retest's number.
fn fix(studio: Studio, tester: TestClient, build: Str, failure: Int) -> Int {
  expect studio.list_fixes(build, [failure]).status() == 201
  retest = studio.play(tester, "", "passed")
  expect retest.int_at("retests") == failure
  retest.int_at("run")
}

fn expect_fixed(studio: Studio, failure: Int, build: Str) {
  run = studio.lead.get("{studio.path}/runs/{failure}")
  expect run.json_at("resolved") == "true" and run.text_at("fixed_in") == build
}

test "a failed follow-up is suspected until its own setup passes a retest" {
  with_failed_follow_up((studio, tom) => {
    expect fix(studio, tom, "1.1", 1) == 3
    if each(false, true) {
      kill()
      start([])
    }

    expect_fixed(studio, 1, "1.1")
    expect studio.suspected() == ["2 waiting"]
    expect tom.get("{studio.path}/suspects").json_at("suspects.0.combination") == on_galaxy
    expect tom.get("{studio.path}/runs/2").json_at("resolved") == "false"

    retest = studio.play(tom, "", "passed")
    expect retest.int_at("run") == 4 and retest.int_at("retests") == 2
    expect retest.json_at("setup") == on_galaxy and studio.suspected().is_empty()
    expect_fixed(studio, 2, "1.1")
    expect tom.get("{studio.path}/runs/2").int_at("follows.failure") == 1
    expect tom.get("{studio.path}/builds").json_at("builds.0.fixes") == "[1]"
  })
}
