import tasks
import server/scenarios { kill, start }
import ./clients { open_studio, sign_up, two_languages }
import ./main

with scenarios

fn with_server(scene: fn()) { scenarios.run(main.main, scene) }

test "only the lead announces a build, and anyone in the plan can list them" {
  with_server(() => {
    studio = open_studio("lea", two_languages)
    (tom, eve, path) = (studio.tester("tom", ["Pixel"]), sign_up("eve"), "{studio.path}/builds")
    expect tom.post(path, `{"name": "1.1"}`).status() == 403
    expect eve.post(path, `{"name": "1.1"}`).status() == 404 and eve.get(path).status() == 404
    expect tom.get(path).body == `{"builds":[],"next":null}`

    announced = studio.announce(`{"name": "1.1"}`)
    expect announced.status() == 201 and announced.body == `{"name":"1.1","start_over":false}`
    expect tom.get(path).json_at("builds") == "[{announced.body}]"
  })
}

test "a build's name has 1 to 80 characters, and isn't exactly that of an earlier one" {
  with_server(() => {
    (studio, rival) = (open_studio("lea", two_languages), open_studio("eve", two_languages))
    for name in ["", " ", "é".repeat(81)] {
      refused = studio.announce(json.object().put("name", name).finish())
      expect refused.status() == 400 and refused.text_at("field") == "name"
    }

    for name in ["rc1", "RC1", "rc1 ", "rc", "é".repeat(80)] {
      body = json.object().put("name", name).finish()
      expect studio.announce(body).status() == 201 and rival.announce(body).status() == 201
      expect studio.announce(body).status() == 409
    }

    expect studio.lead.get("{studio.path}/builds").int_at("builds.size") == 5
  })
}

test "builds are listed in pages, the oldest first" {
  with_server(() => {
    studio = open_studio("lea", two_languages)
    for name in ["c", "a", "b"] {
      _ = studio.announce(json.object().put("name", name).finish())
    }

    first = studio.lead.get("{studio.path}/builds?limit=2")
    rest = studio.lead.get("{studio.path}/builds?from={first.text_at("next")}")
    expect first.text_at("builds.0.name") == "c" and first.text_at("builds.1.name") == "a"
    expect rest.text_at("builds.0.name") == "b" and rest.json_at("next") == "null"
  })
}

test "of two builds that are announced at once with one name, one is refused" {
  with_server(() => {
    studio = open_studio("lea", two_languages)
    statuses =
      simulate(only: [], () => tasks.map_index(2, _ => studio.announce(`{"name": "1.1"}`).status()))
    expect statuses.sorted() == [201, 409]
  })
}

test "a run keeps the build that was newest when it was claimed" {
  with_server(() => {
    studio = open_studio("lea", two_languages)
    tom = studio.tester("tom", ["Pixel"])
    expect not studio.claim_run(tom).contains(`"build"`)
    _ = studio.announce(`{"name": "1.1"}`)
    reported = studio.report(tom, 1, "passed")
    expect reported.status() == 200 and not reported.contains(`"build"`)

    expect studio.claim_run(tom).text_at("build") == "1.1"
    _ = studio.announce(`{"name": "1.2"}`)
    kill()
    start([])
    expect studio.claim_run(tom).text_at("build") == "1.1"
    expect studio.report(tom, 2, "passed").text_at("build") == "1.1"
    expect tom.get("{studio.path}/runs").text_at("runs.1.build") == "1.1"
  })
}

test "after starting over, only the runs claimed since then count" {
  with_server(() => {
    studio = open_studio("lea", two_languages)
    (tom, path) = (studio.tester("tom", ["Pixel"]), "{studio.path}/coverage")
    _ = studio.play(tom, "language=en", "passed")
    _ = studio.claim_with(tom, "language=de")
    expect studio.counts() == [10, 4, 0, 0] and not tom.get(path).contains("since")

    _ = studio.announce(`{"name": "rc1", "start_over": true}`)
    expect studio.counts() == [0, 0, 14, 0] and tom.get(path).text_at("since") == "rc1"
    expect studio.report(tom, 2, "passed").status() == 200 and studio.counts() == [0, 0, 14, 0]
    kill()
    start([])
    expect studio.counts() == [0, 0, 14, 0]
    expect tom.get("{studio.path}/pairs?status=untried").int_at("pairs.size") == 14

    again = studio.play(tom, "language=en", "passed")
    expect again.int_at("run") == 3 and again.text_at("build") == "rc1"
    expect studio.counts() == [10, 0, 4, 0]
    _ = studio.announce(`{"name": "rc2"}`)
    expect studio.counts() == [10, 0, 4, 0] and tom.get(path).text_at("since") == "rc1"

    _ = studio.announce(`{"name": "rc3", "start_over": true}`)
    expect studio.counts() == [0, 0, 14, 0] and tom.get(path).text_at("since") == "rc3"
  })
}

test "starting over keeps a failure, even one that's reported late" {
  with_server(() => {
    studio = open_studio("lea", two_languages)
    (tom, is_late) = (studio.tester("tom", ["Pixel"]), each(false, true))
    _ = studio.claim_with(tom, "language=de")
    if not is_late { _ = studio.report(tom, 1, "failed") }
    _ = studio.announce(`{"name": "rc1", "start_over": true}`)
    if is_late { _ = studio.report(tom, 1, "failed") }

    expect tom.get("{studio.path}/suspects").int_at("suspects.0.failures.0.run") == 1
    expect studio.play(tom, "", "passed").int_at("follows.failure") == 1
    expect studio.claim_run(tom).status() == 204 and studio.counts() == [10, 0, 4, 0]
  })
}

test "a regression is narrowed down, though what is left of it passed on an earlier build" {
  with_server(() => {
    studio = open_studio("lea", two_languages.replace(`"wifi"`, `"wifi", "5g"`))
    tom = studio.tester("tom", ["Pixel"])
    _ = studio.play(tom, "language=de&network=wifi", "passed")
    _ = studio.announce(`{"name": "1.1"}`)
    _ = studio.play(tom, "language=de&network=5g", "failed")
    expect studio.play(tom, "network=wifi", "failed").text_at("follows.setting") == "network"
    expect studio.play(tom, "", "passed").text_at("follows.setting") == "language"
    expect tom.get("{studio.path}/suspects").json_at("suspects.0.combination")
      == `{"phone":"Pixel","language":"de","graphics":"low","account":"guest"}`
  })
}
