import tasks
import server/scenarios
import ./clients { launch, open_studio }
import ./main

with scenarios

fn with_server(scene: fn()) { scenarios.run(main.main, scene) }

test "a claim gives a setup on the tester's phone, and its pairs are pending" {
  with_server(() => {
    studio = open_studio("lea", launch)
    tom = studio.tester("tom", ["Pixel"])
    claimed = studio.claim_run(tom)
    expect claimed.status() == 201 and claimed.int_at("run") == 1
    expect claimed.text_at("setup.phone") == "Pixel" and claimed.text_at("setup.graphics") == "low"
    expect studio.counts() == [0, 10, 45, 2]
    expect tom.get("{studio.path}/coverage").json_at("phones_without_tester")
      == `["Galaxy","iPhone"]`
  })
}

test "a tester holds one run on each phone, and gets it back by claiming again" {
  with_server(() => {
    studio = open_studio("lea", launch)
    tom = studio.tester("tom", ["Pixel", "Galaxy"])
    first = tom.post("{studio.path}/claims?phone=Galaxy", "")
    again = studio.claim_run(tom)
    expect first.text_at("setup.phone") == "Galaxy"
      and again.status() == 200
      and again.body == first.body
    expect tom.post("{studio.path}/claims?phone=Pixel", "").int_at("run") == 2
  })
}

test "a tester can't claim on a phone that they haven't registered" {
  with_server(() => {
    studio = open_studio("lea", launch)
    tom = studio.tester("tom", ["Pixel"])
    expect studio.claim_run(studio.lead).text_at("error") == "no_phone"
    expect tom.post("{studio.path}/claims?phone=Galaxy", "").text_at("error") == "no_phone"
    expect tom.post("{studio.path}/claims?phone=Nokia", "").status() == 400
    expect tom.post("{studio.path}/claims?phone=", "").status() == 400
  })
}

test "claims at the same time get different setups, and one each" {
  with_server(() => {
    studio = open_studio("lea", launch)
    testers = [studio.tester("tom", ["Galaxy"]), studio.tester("una", ["Galaxy"])]
    setups = simulate(
      only: [],
      () => tasks.map_index(4, i => studio.claim_run(testers[i % 2]).json_at("setup")),
    )
    expect setups[0] == setups[2] and setups[1] == setups[3]
    expect studio.counts() == [0, 20, 35, 2]
  })
}
