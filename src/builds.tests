import tasks
import server/scenarios { kill, start }
import ./clients { open_studio, sign_up, with_server }
import ./sample_plans { SamplePlan, two_languages, two_languages_and_networks }

with scenarios

test "only the lead announces a build, and anyone in the plan can list them" {
  with_server(() => {
    studio = open_studio("lea", two_languages)
    (tom, eve, path) = (studio.tester("tom", ["Pixel"]), sign_up("eve"), "{studio.path}/builds")
    expect tom.post(path, `{"name": "1.1"}`).status() == 403
    expect eve.post(path, `{"name": "1.1"}`).status() == 404 and eve.get(path).status() == 404
    expect tom.get(path).body == `{"builds":[],"next":null}`

    announced = studio.announce(`{"name": "1.1"}`)
    expect announced.status() == 201
      and announced.body == `{"name":"1.1","fixes":[],"start_over":false}`
    expect tom.get(path).json_at("builds") == "[{announced.body}]"
  })
}

test "a build's name has 1 to 80 characters, and isn't exactly that of an earlier one" {
  with_server(() => {
    (studio, rival) = (open_studio("lea", two_languages), open_studio("eve", two_languages))
    for name in ["", " ", "é".repeat(81)] {
      refused = studio.announce(json.object().put("name", name).finish())
      expect refused.status() == 400 and refused.text_at("field") == "name"
    }

    for name in ["rc1", "RC1", "rc1 ", "rc", "é".repeat(80)] {
      body = json.object().put("name", name).finish()
      expect studio.announce(body).status() == 201 and rival.announce(body).status() == 201
      expect studio.announce(body).status() == 409
    }

    expect studio.lead.get("{studio.path}/builds").int_at("builds.size") == 5
  })
}

test "builds are listed in pages, the oldest first" {
  with_server(() => {
    studio = open_studio("lea", two_languages)
    for name in ["c", "a", "b"] {
      _ = studio.announce(json.object().put("name", name).finish())
    }

    first = studio.lead.get("{studio.path}/builds?limit=2")
    rest = studio.lead.get("{studio.path}/builds?from={first.text_at("next")}")
    expect first.text_at("builds.0.name") == "c" and first.text_at("builds.1.name") == "a"
    expect rest.text_at("builds.0.name") == "b" and rest.json_at("next") == "null"
  })
}

test "of two builds that are announced at once with one name, one is refused" {
  with_server(() => {
    studio = open_studio("lea", two_languages)
    statuses =
      simulate(only: [], () => tasks.map_index(2, _ => studio.announce(`{"name": "1.1"}`).status()))
    expect statuses.sorted() == [201, 409]
  })
}

test "a run keeps the build that was newest when it was claimed" {
  with_server(() => {
    studio = open_studio("lea", two_languages)
    tom = studio.tester("tom", ["Pixel"])
    expect not studio.claim_run(tom).contains(`"build"`)
    _ = studio.announce(`{"name": "1.1"}`)
    reported = studio.report(tom, 1, "passed")
    expect reported.status() == 200 and not reported.contains(`"build"`)

    expect studio.claim_run(tom).text_at("build") == "1.1"
    _ = studio.announce(`{"name": "1.2"}`)
    kill()
    start([])
    expect studio.claim_run(tom).text_at("build") == "1.1"
    expect studio.report(tom, 2, "passed").text_at("build") == "1.1"
    expect tom.get("{studio.path}/runs").text_at("runs.1.build") == "1.1"
  })
}

test "after starting over, only the runs claimed since then count" {
  with_server(() => {
    studio = open_studio("lea", two_languages)
    (tom, path) = (studio.tester("tom", ["Pixel"]), "{studio.path}/coverage")
    _ = studio.play(tom, "language=en", "passed")
    _ = studio.claim_with(tom, "language=de")
    expect studio.counts() == [10, 4, 0, 0] and not tom.get(path).contains("since")

    _ = studio.announce(`{"name": "rc1", "start_over": true}`)
    expect studio.counts() == [0, 0, 14, 0] and tom.get(path).text_at("since") == "rc1"
    expect studio.report(tom, 2, "passed").status() == 200 and studio.counts() == [0, 0, 14, 0]
    kill()
    start([])
    expect studio.counts() == [0, 0, 14, 0]
    expect tom.get("{studio.path}/pairs?status=untried").int_at("pairs.size") == 14

    again = studio.play(tom, "language=en", "passed")
    expect again.int_at("run") == 3 and again.text_at("build") == "rc1"
    expect studio.counts() == [10, 0, 4, 0]
    _ = studio.announce(`{"name": "rc2"}`)
    expect studio.counts() == [10, 0, 4, 0] and tom.get(path).text_at("since") == "rc1"

    _ = studio.announce(`{"name": "rc3", "start_over": true}`)
    expect studio.counts() == [0, 0, 14, 0] and tom.get(path).text_at("since") == "rc3"
  })
}

test "starting over keeps a failure, even one that's reported late" {
  with_server(() => {
    studio = open_studio("lea", two_languages)
    (tom, is_late) = (studio.tester("tom", ["Pixel"]), each(false, true))
    _ = studio.claim_with(tom, "language=de")
    if not is_late { _ = studio.report(tom, 1, "failed") }
    _ = studio.announce(`{"name": "rc1", "start_over": true}`)
    if is_late { _ = studio.report(tom, 1, "failed") }

    expect tom.get("{studio.path}/suspects").int_at("suspects.0.failures.0.run") == 1
    expect studio.play(tom, "", "passed").int_at("follows.failure") == 1
    expect studio.claim_run(tom).status() == 204 and studio.counts() == [10, 0, 4, 0]
  })
}

test "a regression is narrowed down, though what is left of it passed on an earlier build" {
  with_server(() => {
    studio = open_studio("lea", two_languages_and_networks)
    tom = studio.tester("tom", ["Pixel"])
    _ = studio.play(tom, "language=de&network=wifi", "passed")
    _ = studio.announce(`{"name": "1.1"}`)
    _ = studio.play(tom, "language=de&network=5g", "failed")
    expect studio.play(tom, "network=wifi", "failed").text_at("follows.setting") == "network"
    expect studio.play(tom, "", "passed").text_at("follows.setting") == "language"
    expect tom.get("{studio.path}/suspects").json_at("suspects.0.combination")
      == `{"phone":"Pixel","language":"de","graphics":"low","account":"guest"}`
  })
}

test "a build can only list open failures, once each, and a refusal changes nothing" {
  with_server(() => {
    studio = open_studio("lea", two_languages)
    tom = studio.tester("tom", ["Pixel"])
    for _ in 0..2 { _ = studio.play(tom, "", "failed") }
    for fixes in [[1, 2], [1, 1], [1, 99], [1, 0], [1, -1]] {
      refused = studio.list_fixes("1.1", fixes)
      expect refused.status() == 400 and refused.text_at("field") == "fixes[1]"
    }

    too_many = studio.list_fixes("1.1", List.filled_by(1_001, i => i + 1))
    expect too_many.status() == 400 and too_many.text_at("field") == "fixes"
    expect tom.get("{studio.path}/builds").int_at("builds.size") == 0
    expect not tom.get("{studio.path}/suspects").contains("retest")

    expect studio.list_fixes("1.1", [1]).status() == 201
    expect studio.list_fixes("1.1", [1]).status() == 409
    expect tom.get("{studio.path}/builds").json_at("builds")
      == `[{"name":"1.1","fixes":[1],"start_over":false}]`

    _ = studio.resolve(1)
    expect studio.list_fixes("1.2", [1]).status() == 400
  })
}

test "a retest goes first, is impossible while it's forbidden, and ends when it's resolved" {
  with_server(() => {
    plan = SamplePlan { ..two_languages, phones: ["Pixel", "Galaxy"] }
    studio = open_studio("lea", plan)
    tom = studio.tester("tom", ["Pixel", "Galaxy"])
    _ = studio.claim_with(tom, "phone=Pixel&language=en")
    setup = studio.claim_with(tom, "phone=Galaxy&language=de").json_at("setup")
    for number in 1..=2 { _ = studio.report(tom, number, "failed") }
    _ = studio.list_fixes("1.1", [2])

    retest = studio.claim_run(tom)
    expect retest.int_at("run") == 3 and retest.int_at("retests") == 2
    expect retest.json_at("setup") == setup and not retest.contains("follows")
    expect studio.suspected() == ["1 unlisted", "2 pending"]

    _ = studio.revise(SamplePlan { ..plan, forbidden: [`{"phone":"Galaxy","language":"de"}`] })
    expect tom.get("{studio.path}/runs/3").text_at("status") == "withdrawn"
    expect studio.suspected() == ["1 unlisted", "2 impossible"]
    _ = studio.revise(SamplePlan { ..plan, forbidden: [] })
    expect studio.suspected() == ["1 unlisted", "2 waiting"]

    expect studio.claim_run(tom).int_at("retests") == 2
    resolved = studio.resolve(2)
    expect resolved.json_at("resolved") == "true" and not resolved.contains("fixed_in")
    expect tom.get("{studio.path}/runs/4").text_at("status") == "withdrawn"
  })
}

test "of two testers who claim at once, one gets the retest" {
  with_server(() => {
    studio = open_studio("lea", two_languages)
    testers = [studio.tester("tom", ["Pixel"]), studio.tester("una", ["Pixel"])]
    _ = studio.play(testers[0], "", "failed")
    _ = studio.list_fixes("1.1", [1])
    replies = simulate(only: [], () => tasks.map_index(2, i => studio.claim_run(testers[i])))
    expect replies.count(reply => reply.contains("retests")) == 1
    expect studio.counts() == [0, 14, 0, 0]
  })
}

test "a passing retest closes its failure" {
  with_server(() => {
    studio = open_studio("lea", two_languages)
    tom = studio.tester("tom", ["Pixel"])
    expect not studio.play(tom, "language=de", "failed").contains(`"build"`)
    _ = studio.list_fixes("1.1", [1])
    expect studio.suspected() == ["1 waiting"]

    fresh = studio.play(tom, "language=en", "passed")
    expect fresh.text_at("build") == "1.1" and not fresh.contains("follows")
    retest = studio.play(tom, "", "passed")
    expect retest.int_at("run") == 3 and retest.int_at("retests") == 1
    expect retest.text_at("setup.language") == "de"
    expect studio.suspected().is_empty() and studio.counts() == [14, 0, 0, 0]

    fixed = tom.get("{studio.path}/runs/1")
    expect fixed.text_at("status") == "failed" and fixed.json_at("resolved") == "true"
    expect fixed.text_at("fixed_in") == "1.1" and studio.claim_run(tom).status() == 204

    expect studio.report(tom, 3, "passed").status() == 200
    expect studio.resolve(1).body == fixed.body
    expect studio.list_fixes("1.2", [1]).status() == 400
  })
}

test "a failed retest leaves its failure open, and a later build can list it again" {
  with_server(() => {
    studio = open_studio("lea", two_languages)
    tom = studio.tester("tom", ["Pixel"])
    _ = studio.play(tom, "language=de", "failed")
    _ = studio.list_fixes("1.1", [1])
    expect studio.play(tom, "", "failed").int_at("retests") == 1
    expect studio.suspected() == ["1 failed"]
      and not tom.get("{studio.path}/runs/2").contains("resolved")
    expect studio.resolve(2).status() == 409
    expect studio.list_fixes("1.2", [2]).status() == 400

    expect studio.claim_run(tom).text_at("follows.setting") == "language"
    _ = studio.list_fixes("1.2", [1])
    expect tom.get("{studio.path}/runs/3").text_at("status") == "pending"
    expect studio.report(tom, 3, "passed").text_at("build") == "1.1"

    overtaken = studio.claim_run(tom)
    expect overtaken.int_at("retests") == 1 and overtaken.text_at("build") == "1.2"
    _ = studio.list_fixes("1.3", [1])
    expect tom.get("{studio.path}/runs/4").text_at("status") == "withdrawn"
    expect studio.report(tom, 4, "passed").status() == 409

    last = studio.play(tom, "", "passed")
    expect last.int_at("run") == 5
      and last.int_at("retests") == 1
      and last.text_at("build") == "1.3"
    expect tom.get("{studio.path}/runs/1").text_at("fixed_in") == "1.3"
  })
}

test "a retest is on the newest build, and its pass withdraws another tester's follow-up" {
  with_server(() => {
    studio = open_studio("lea", two_languages)
    (tom, una) = (studio.tester("tom", ["Pixel"]), studio.tester("una", ["Pixel"]))
    _ = studio.play(tom, "", "failed")
    expect studio.claim_run(una).int_at("follows.failure") == 1
    _ = studio.list_fixes("1.1", [1])
    _ = studio.announce(`{"name": "1.2"}`)
    expect studio.claim_run(tom).int_at("retests") == 1
    _ = studio.announce(`{"name": "rc1", "start_over": true}`)

    expect studio.report(tom, 3, "passed").status() == 200
    expect tom.get("{studio.path}/runs/1").text_at("fixed_in") == "1.2"
    expect tom.get("{studio.path}/runs/2").text_at("status") == "withdrawn"
    expect studio.counts() == [0, 0, 14, 0]
  })
}

test "when a retest's pass races with a new listing, exactly one of them happens" {
  with_server(() => {
    studio = open_studio("lea", two_languages)
    tom = studio.tester("tom", ["Pixel"])
    _ = studio.play(tom, "", "failed")
    _ = studio.list_fixes("1.1", [1])
    _ = studio.claim_run(tom)
    replies = simulate(
      only: [],
      () => tasks.all(
        () => studio.report(tom, 2, "passed").status(),
        () => studio.list_fixes("1.2", [1]).status(),
      ),
    )
    expect (replies == (200, 400) and studio.suspected().is_empty())
      or (replies == (409, 201) and studio.suspected() == ["1 waiting"])
  })
}
