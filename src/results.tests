import tasks
import server/scenarios { kill, start, TestClient }
import ./clients { open_studio, sign_up, Studio, with_server }
import ./sample_plans { SamplePlan, two_languages_and_networks, two_of_each }

with scenarios

const on_wifi = `{"network": "wifi"}`
const in_german = `{"language": "de"}`

fn pixel(language: Str, network: Str) -> Text {
  json.object()
    .put("phone", "Pixel")
    .put("language", language)
    .put("graphics", "low")
    .put("network", network)
    .put("account", "guest")
    .finish()
}

// Tom has the Pixel, and holds run 1, which has en and 5g.
fn with_run(plan: SamplePlan, scene: fn(Studio, TestClient)) {
  with_server(() => {
    studio = open_studio("lea", plan)
    tom = studio.tester("tom", ["Pixel"])
    expect studio.claim_with(tom, "language=en&network=5g").json_at("setup") == pixel("en", "5g")
    scene(studio, tom)
  })
}

fn shown(studio: Studio, path: Str) -> scenarios.Reply { studio.lead.get("{studio.path}/{path}") }

test "a pass covers what was played, and frees the pairs that were handed out" {
  with_run(two_languages_and_networks, (studio, tom) => {
    reported = studio.report_played(tom, 1, "passed", on_wifi)
    expect reported.status() == 200 and reported.json_at("setup") == pixel("en", "wifi")
    expect reported.json_at("handed_out") == pixel("en", "5g")
    if each(false, true) {
      kill()
      start([])
    }

    expect shown(studio, "runs/1").body == reported.body
    expect shown(studio, "runs").json_at("runs.0") == reported.body
    expect studio.counts() == [10, 0, 9, 0]
    expect not shown(studio, "pairs?status=covered").body.contains("5g")
    expect studio.claim_with(tom, "language=en&network=5g").int_at("run") == 2
    expect studio.counts() == [10, 4, 5, 0]
  })
}

test "a failure is narrowed down and retested as it was played" {
  with_run(two_languages_and_networks, (studio, tom) => {
    expect studio.report_played(tom, 1, "failed", in_german).status() == 200
    expect shown(studio, "suspects").json_at("suspects.0.combination") == pixel("de", "5g")

    follow_up = studio.play(tom, "network=5g", "passed")
    expect follow_up.int_at("run") == 2 and follow_up.json_at("setup") == pixel("en", "5g")
    expect follow_up.json_at("follows") == `{"failure":1,"setting":"language"}`

    _ = studio.list_fixes("1.1", [1])
    retest = studio.play(tom, "", "passed")
    expect retest.int_at("run") == 3 and retest.int_at("retests") == 1
    expect retest.json_at("setup") == pixel("de", "5g") and studio.suspected().is_empty()
    expect shown(studio, "runs/1").json_at("handed_out") == pixel("en", "5g")
  })
}

test "the same played setup can be reported again, and no other" {
  with_run(two_languages_and_networks, (studio, tom) => {
    first = studio.report_played(tom, 1, "passed", on_wifi)
    for played in [on_wifi, `{"language": "en", "network": "wifi"}`] {
      again = studio.report_played(tom, 1, "passed", played)
      expect again.status() == 200 and again.body == first.body
    }

    for refused in [
      studio.report(tom, 1, "passed"),
      studio.report_played(tom, 1, "passed", "\{}"),
      studio.report_played(tom, 1, "passed", `{"language": "de", "network": "wifi"}`),
      studio.report_played(tom, 1, "failed", on_wifi),
    ] {
      expect refused.status() == 409 and refused.text_at("error") == "run_ended"
    }

    expect studio.report_played(tom, 1, "passed", `{"network": "6g"}`).status() == 400
    expect shown(studio, "runs/1").json_at("setup") == pixel("en", "wifi")
  })
}

test "a run that was played as handed out shows no other setup, and a repeat of old work is fine" {
  with_run(two_languages_and_networks, (studio, tom) => {
    first = studio.report_played(tom, 1, "passed", `{"network": "5g"}`)
    expect first.status() == 200 and not first.contains("handed_out")
    for played in ["\{}", "null"] {
      expect studio.report_played(tom, 1, "passed", played).body == first.body
    }

    expect studio.report(tom, 1, "passed").body == first.body
    expect studio.claim_with(tom, "language=de&network=5g").int_at("run") == 2
    expect studio.report_played(tom, 2, "passed", `{"language": "en"}`).status() == 200
    expect studio.counts() == [10, 0, 9, 0]
  })
}

test "a refused report names what's wrong, and leaves the run pending" {
  with_run(two_languages_and_networks, (studio, tom) => {
    claimed = shown(studio, "runs/1")
    for (played, field) in [
      (`{"network": "6g"}`, "played.network"),
      (`{"network": ""}`, "played.network"),
      (`{"network": null}`, "played.network"),
      (`{"language": "de", "network": "WIFI"}`, "played.network"),
      (`{"network": "wifi", "network": "5g"}`, "played.network"),
      (`{"colour": "red"}`, "played.colour"),
      (`"wifi"`, "played"),
    ] {
      refused = studio.report_played(tom, 1, "passed", played)
      expect refused.status() == 400 and refused.text_at("field") == field
    }

    expect studio.report_played(studio.lead, 1, "passed", on_wifi).status() == 403
    expect shown(studio, "runs/1").body == claimed.body and studio.counts() == [0, 10, 9, 0]

    expect studio.withdraw(tom, 1).status() == 200
    expect studio.report_played(tom, 1, "passed", on_wifi).status() == 409
    withdrawn = shown(studio, "runs/1")
    expect withdrawn.json_at("setup") == pixel("en", "5g") and not withdrawn.contains("handed_out")
  })
}

test "a note that's too long is refused, and leaves the run pending" {
  with_run(two_of_each, (studio, tom) => {
    report = json.object().put("result", "failed").put("note", "x".repeat(2_001)).finish()
    refused = tom.put("{studio.path}/runs/1/result", report)
    expect refused.status() == 400 and refused.text_at("field") == "note"
    expect shown(studio, "runs/1").text_at("status") == "pending"
  })
}

test "a run can be played on a phone where its tester holds another" {
  with_server(() => {
    studio = open_studio("lea", two_of_each)
    tom = studio.tester("tom", ["Pixel", "Galaxy"])
    _ = studio.claim_with(tom, "phone=Pixel&language=en&network=wifi")
    _ = studio.claim_with(tom, "phone=Galaxy&language=de&network=5g")
    expect studio.report_played(tom, 1, "passed", `{"phone": "Galaxy"}`).status() == 200
    expect shown(studio, "runs/2").text_at("status") == "pending"
    expect studio.counts() == [10, 7, 8, 0]
    for status in ["covered", "pending"] {
      expect not shown(studio, "pairs?status={status}").body.contains("Pixel")
    }
  })
}

test "a played phone has to be registered, but only for the first report" {
  with_run(two_of_each, (studio, tom) => {
    on_galaxy = `{"phone": "Galaxy"}`
    refused = studio.report_played(tom, 1, each("passed", "failed"), on_galaxy)
    expect refused.status() == 409 and refused.text_at("error") == "no_phone"
    expect studio.counts() == [0, 10, 15, 0]

    _ = studio.register(tom, ["Pixel", "Galaxy"])
    first = studio.report_played(tom, 1, "passed", on_galaxy)
    _ = studio.register(tom, [])
    expect first.status() == 200
      and studio.report_played(tom, 1, "passed", on_galaxy).body == first.body
  })
}

test "a played setup can't have a forbidden pair, unless it's forbidden after the first report" {
  no_english_wifi = SamplePlan {
    ..two_languages_and_networks,
    forbidden: [`{"language": "en", "network": "wifi"}`],
  }

  with_run(no_english_wifi, (studio, tom) => {
    outcome = each("passed", "failed")
    refused = studio.report_played(tom, 1, outcome, on_wifi)
    expect refused.status() == 409 and refused.text_at("error") == "forbidden_pair"
    expect studio.counts() == [0, 10, 8, 1]

    _ = studio.revise(SamplePlan { ..two_languages_and_networks, forbidden: [] })
    first = studio.report_played(tom, 1, outcome, on_wifi)
    expect studio.revise(no_english_wifi).status() == 200
    expect first.status() == 200
      and studio.report_played(tom, 1, outcome, on_wifi).body == first.body
  })
}

test "a run that's played differently stays on the build that it was claimed on" {
  with_run(two_languages_and_networks, (studio, tom) => {
    _ = studio.announce(`{"name": "rc1", "start_over": true}`)
    reported = studio.report_played(tom, 1, "passed", on_wifi)
    expect reported.status() == 200 and not reported.contains(`"build"`)
    expect studio.counts() == [0, 0, 19, 0]
  })
}

test "an outsider can't find out a plan's options by reporting them" {
  with_run(two_languages_and_networks, (studio, _) => {
    eve = sign_up("eve")
    for played in [on_wifi, `{"network": "6g"}`] {
      expect studio.report_played(eve, 1, "passed", played).status() == 404
    }
  })
}

test "of two played setups that are reported at once, one is kept" {
  with_run(two_languages_and_networks, (studio, tom) => {
    replies = simulate(
      only: [],
      () => tasks.all(
        () => studio.report_played(tom, 1, "passed", on_wifi).status(),
        () => studio.report_played(tom, 1, "passed", in_german).status(),
      ),
    )
    setup = shown(studio, "runs/1").json_at("setup")
    expect (replies == (200, 409) and setup == pixel("en", "wifi"))
      or (replies == (409, 200) and setup == pixel("de", "5g"))
  })
}

// Run 1 has failed on en and 5g, and Tom holds run 2, its follow-up in de.
fn with_follow_up(scene: fn(Studio, TestClient)) {
  three_languages = SamplePlan { ..two_languages_and_networks, languages: ["en", "de", "ja"] }
  with_run(three_languages, (studio, tom) => {
    _ = studio.report(tom, 1, "failed")
    expect studio.claim_with(tom, "language=de").text_at("follows.setting") == "language"
    scene(studio, tom)
  })
}

test "a follow-up that's played with a third option for its setting is still a follow-up" {
  with_follow_up((studio, tom) => {
    outcome = each("passed", "failed")
    reported = studio.report_played(tom, 2, outcome, `{"language": "ja"}`)
    expect reported.json_at("follows") == `{"failure":1,"setting":"language"}`
    expect reported.json_at("setup") == pixel("ja", "5g") and studio.suspected() == ["1 unlisted"]
    expect shown(studio, "suspects").text_at("suspects.0.failures.0.follow_ups.language") == outcome
  })
}

test "a follow-up that's played any other way is a fresh run, and the follow-up waits again" {
  with_follow_up((studio, tom) => {
    played = each(on_wifi, `{"language": "en"}`, `{"language": "en", "network": "wifi"}`)
    (outcome, covered, suspected) = each(("passed", 10, 1), ("failed", 0, 2))
    reported = studio.report_played(tom, 2, outcome, played)
    expect reported.status() == 200 and not reported.contains("follows")
    expect studio.report_played(tom, 2, outcome, played).body == reported.body
    expect studio.counts()[0] == covered and studio.suspected().size == suspected
    expect shown(studio, "suspects").json_at("suspects.0.combination") == pixel("en", "5g")
    expect studio.claim_with(tom, "language=de").json_at("follows")
      == `{"failure":1,"setting":"language"}`
  })
}

test "a retest that's played differently says nothing of its failure, which waits for another" {
  with_run(two_languages_and_networks, (studio, tom) => {
    _ = studio.report(tom, 1, "failed")
    _ = studio.list_fixes("1.1", [1])
    expect studio.claim_run(tom).int_at("retests") == 1
    (outcome, covered, suspected) =
      each(("passed", 10, "1 waiting"), ("failed", 0, "1 waiting, 2 unlisted"))
    reported = studio.report_played(tom, 2, outcome, on_wifi)
    expect reported.text_at("build") == "1.1" and not reported.contains("retests")
    expect studio.counts()[0] == covered and studio.suspected().join(", ") == suspected

    expect studio.claim_run(tom).int_at("retests") == 1
    expect studio.report_played(tom, 3, "passed", `{"network": "5g"}`).int_at("retests") == 1
    expect shown(studio, "runs/1").text_at("fixed_in") == "1.1"
  })
}
