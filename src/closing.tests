// What becomes of a failure's evidence when it's closed.
import tasks
import server/scenarios { kill, start, TestClient }
import ./clients { open_studio, Studio, with_server }
import ./sample_plans { SamplePlan, two_of_each }

with scenarios

const on_galaxy =
  `{"phone":"Galaxy","language":"de","graphics":"low","network":"wifi","account":"guest"}`

// Run 1 has failed on the Pixel, and so has run 2, its follow-up on the Galaxy.
fn with_failed_follow_up(scene: fn(Studio, TestClient)) {
  with_server(() => {
    studio = open_studio("lea", two_of_each)
    tom = studio.tester("tom", ["Pixel", "Galaxy"])
    _ = studio.play(tom, "phone=Pixel&language=de&network=wifi", "failed")
    expect studio.play(tom, "phone=Galaxy", "failed").json_at("follows")
      == `{"failure":1,"setting":"phone"}`
    scene(studio, tom)
  })
}

// Lists the failure in a new build, and passes its retest. Returns the retest's number.
fn fix(studio: Studio, tester: TestClient, build: Str, failure: Int) -> Int {
  expect studio.list_fixes(build, [failure]).status() == 201
  retest = studio.play(tester, "", "passed")
  expect retest.int_at("retests") == failure
  retest.int_at("run")
}

fn expect_fixed(studio: Studio, failure: Int, build: Str) {
  run = studio.lead.get("{studio.path}/runs/{failure}")
  expect run.json_at("resolved") == "true" and run.text_at("fixed_in") == build
}

test "a failed follow-up is suspected until its own setup passes a retest" {
  with_failed_follow_up((studio, tom) => {
    expect fix(studio, tom, "1.1", 1) == 3
    if each(false, true) {
      kill()
      start([])
    }

    expect_fixed(studio, 1, "1.1")
    expect studio.suspected() == ["2 waiting"]
    expect tom.get("{studio.path}/suspects").json_at("suspects.0.combination") == on_galaxy
    expect tom.get("{studio.path}/runs/2").json_at("resolved") == "false"

    retest = studio.play(tom, "", "passed")
    expect retest.int_at("run") == 4 and retest.int_at("retests") == 2
    expect retest.json_at("setup") == on_galaxy and studio.suspected().is_empty()
    expect_fixed(studio, 2, "1.1")
    expect tom.get("{studio.path}/runs/2").int_at("follows.failure") == 1
    expect tom.get("{studio.path}/builds").json_at("builds.0.fixes") == "[1]"
  })
}

test "once it's promoted, it gets follow-ups if its retest fails, and can be listed again" {
  with_failed_follow_up((studio, tom) => {
    _ = fix(studio, tom, "1.1", 1)
    expect studio.play(tom, "", "failed").int_at("retests") == 2
    expect studio.suspected() == ["2 failed"]

    follow_up = studio.play(tom, "phone=Pixel", "passed")
    expect follow_up.int_at("run") == 5
      and follow_up.json_at("follows") == `{"failure":2,"setting":"phone"}`
      and follow_up.json_at("setup") == on_galaxy.replace("Galaxy", "Pixel")

    expect fix(studio, tom, "1.2", 2) == 6 and studio.suspected().is_empty()
    expect_fixed(studio, 2, "1.2")
  })
}

test "it gets follow-ups if its retest is impossible, and one that fails outlasts it in turn" {
  with_failed_follow_up((studio, tom) => {
    german_galaxy = `{"phone":"Galaxy","language":"de"}`
    _ = studio.revise(SamplePlan { ..two_of_each, forbidden: [german_galaxy] })
    _ = fix(studio, tom, "1.1", 1)
    expect studio.suspected() == ["2 impossible"]
    expect studio.play(tom, "language=en", "failed").json_at("follows")
      == `{"failure":2,"setting":"language"}`

    _ = studio.revise(SamplePlan { ..two_of_each, forbidden: [] })
    expect studio.play(tom, "", "passed").int_at("retests") == 2
    expect studio.suspected() == ["4 waiting"]
  })
}

test "each follow-up that failed is promoted, and the lead can resolve it by itself" {
  with_failed_follow_up((studio, tom) => {
    failed = studio.play(tom, "phone=Pixel&language=en", "failed")
    expect failed.text_at("follows.setting") == "language"
    expect studio.play(tom, "network=5g", "passed").text_at("follows.setting") == "network"
    expect fix(studio, tom, "1.1", 1) == 5
    suspects = tom.get("{studio.path}/suspects")
    expect suspects.int_at("suspects.size") == 2
      and suspects.json_at("suspects.0.combination") == on_galaxy
      and suspects.json_at("suspects.1.combination") == failed.json_at("setup")

    expect studio.claim_with(tom, "phone=Pixel").int_at("retests") == 3
    expect studio.claim_with(tom, "phone=Galaxy").int_at("retests") == 2
    expect studio.resolve(2).status() == 200
    expect tom.get("{studio.path}/runs/7").text_at("status") == "withdrawn"
    expect studio.suspected() == ["3 pending"]

    // Its own failure is already closed, so this changes nothing.
    expect studio.resolve(1).status() == 200 and studio.suspected() == ["3 pending"]
  })
}

test "it's promoted even if the plan starts over before its failure's retest passes" {
  with_failed_follow_up((studio, tom) => {
    _ = studio.list_fixes("1.1", [1])
    first = studio.claim_run(tom)
    expect first.int_at("run") == 3 and first.int_at("retests") == 1
    _ = studio.announce(`{"name": "2.0", "start_over": true}`)
    expect studio.report(tom, 3, "passed").status() == 200
    expect studio.counts() == [0, 0, 25, 0] and studio.suspected() == ["2 waiting"]

    second = studio.play(tom, "", "passed")
    expect second.int_at("run") == 4 and second.int_at("retests") == 2
    expect second.text_at("build") == "2.0"
    expect_fixed(studio, 1, "1.1")
    expect_fixed(studio, 2, "2.0")
    expect studio.suspected().is_empty() and studio.counts() == [10, 0, 15, 0]
  })
}

test "one that was played differently is retested as it was played, and its report can be repeated" {
  with_server(() => {
    studio = open_studio("lea", two_of_each)
    tom = studio.tester("tom", ["Pixel", "Galaxy"])
    expect studio.revise(SamplePlan { ..two_of_each, languages: ["en", "de", "ja"] }).status()
      == 200
    _ = studio.play(tom, "phone=Pixel&language=de&network=wifi", "failed")
    follow_up = studio.claim_with(tom, "language=en")
    expect follow_up.int_at("run") == 2 and follow_up.int_at("follows.failure") == 1
    in_japanese = `{"language": "ja"}`
    expect studio.report_played(tom, 2, "failed", in_japanese).status() == 200
    expect fix(studio, tom, "1.1", 1) == 3

    repeated = studio.report_played(tom, 2, "failed", in_japanese)
    expect repeated.status() == 200 and repeated.json_at("resolved") == "false"
    expect studio.report(tom, 2, "failed").status() == 409
    retest = studio.claim_run(tom)
    expect retest.int_at("run") == 4 and retest.int_at("retests") == 2
    expect retest.text_at("setup.language") == "ja"
  })
}

test "when the lead resolves a failure, its follow-ups go with it" {
  with_failed_follow_up((studio, tom) => {
    expect studio.resolve(2).status() == 409 and studio.list_fixes("1.1", [2]).status() == 400
    if each(false, true) { expect studio.list_fixes("1.1", [1]).status() == 201 }
    expect studio.resolve(1).status() == 200 and studio.suspected().is_empty()

    fresh = studio.claim_run(tom)
    expect fresh.status() == 201 and not fresh.contains("follows") and not fresh.contains("retests")
    expect studio.resolve(2).status() == 409
  })
}

test "when a follow-up's failure races with the retest's pass, it's either suspected or refused" {
  with_failed_follow_up((studio, tom) => {
    una = studio.tester("una", ["Pixel"])
    expect studio.claim_run(una).int_at("follows.failure") == 1
    _ = studio.list_fixes("1.1", [1])
    expect studio.claim_run(tom).int_at("retests") == 1
    replies = simulate(
      only: [],
      () => tasks.all(
        () => studio.report(una, 3, "failed").status(),
        () => studio.report(tom, 4, "passed").status(),
      ),
    )
    expect (replies == (200, 200) and studio.suspected() == ["2 waiting", "3 waiting"])
      or (replies == (409, 200) and studio.suspected() == ["2 waiting"])
  })
}
