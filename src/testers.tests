import server/scenarios
import ./clients { open_studio, sign_up, with_server }
import ./sample_plans { launch, two_of_each }

with scenarios

test "a tester sees a plan from when they join until they're removed" {
  with_server(() => {
    studio = open_studio("lea", launch)
    (tom, tom_id) = studio.hire("tom")
    expect tom.get(studio.path).text_at("name") == "Launch"
    expect tom.get("/plans").text_at("plans.0.name") == "Launch"
    expect tom.get("{studio.path}/testers").int_at("testers.size") == 2

    expect studio.remove(tom_id).status() == 204
    expect tom.get(studio.path).status() == 404 and tom.get("/plans").int_at("plans.size") == 0
  })
}

test "a join code works until it's replaced or someone is removed" {
  with_server(() => {
    studio = open_studio("lea", launch)
    (tom, door) = (sign_up("tom"), "{studio.path}/testers")
    expect tom.post(door, `{"code":""}`).status() == 404

    (replaced, code) = (studio.new_code(), studio.new_code())
    expect tom.post(door, replaced).status() == 404
    tom_id = tom.post(door, code).text_at("id")
    expect tom.post(door, code).status() == 409

    _ = studio.remove(tom_id)
    expect tom.post(door, code).status() == 404
  })
}

test "a tester may leave but can't invite or remove others, and the lead stays" {
  with_server(() => {
    studio = open_studio("lea", launch)
    ((tom, tom_id), (_, una_id)) = (studio.hire("tom"), studio.hire("una"))
    lead_id = tom.get(studio.path).text_at("lead")
    expect tom.post("{studio.path}/code", "").status() == 403
    expect tom.delete("{studio.path}/testers/{una_id}").status() == 403
    expect studio.remove(lead_id).status() == 409
    expect tom.delete("{studio.path}/testers/{tom_id}").status() == 204
  })
}

test "a tester registers phones that the plan lists" {
  with_server(() => {
    studio = open_studio("lea", launch)
    (tom, _) = studio.hire("tom")
    expect studio.register(tom, ["iPhone", "Pixel", "iPhone"]).json_at("phones")
      == `["Pixel","iPhone"]`
    expect studio.register(tom, ["Galaxy", "Nokia"]).text_at("field") == "phones[1]"
    expect studio.lead.get("{studio.path}/testers").json_at("testers.1.phones")
      == `["Pixel","iPhone"]`
  })
}

test "a run is withdrawn when its phone or its tester goes" {
  with_server(() => {
    studio = open_studio("lea", launch)
    (tom, tom_id) = studio.hire("tom")
    _ = studio.register(tom, ["Pixel", "Galaxy"])
    for phone in ["Pixel", "Galaxy"] { _ = studio.claim_with(tom, "phone={phone}") }
    _ = studio.claim_run(studio.tester("una", ["Pixel"]))

    _ = studio.register(tom, ["Galaxy"])
    expect studio.statuses() == ["withdrawn", "pending", "pending"]
    _ = studio.remove(tom_id)
    expect studio.statuses() == ["withdrawn", "withdrawn", "pending"]
  })
}

test "a tester who is removed keeps their results, and has no phones if they join again" {
  with_server(() => {
    studio = open_studio("lea", two_of_each)
    (tom, tom_id) = studio.hire("tom")
    _ = studio.register(tom, ["Pixel", "Galaxy"])
    expect studio.play(tom, "phone=Pixel&language=en&network=wifi", "passed").int_at("run") == 1
    on_galaxy = "phone=Galaxy&language=de&network=5g"
    expect studio.claim_with(tom, on_galaxy).int_at("run") == 2
    for _ in 0..2 { expect studio.withdraw(tom, 2).status() == 200 }
    expect studio.claim_with(tom, on_galaxy).int_at("run") == 3

    expect studio.remove(tom_id).status() == 204
    expect studio.remove(tom_id).status() == 404
    expect studio.lead.get("{studio.path}/runs/1").text_at("tester") == "tom"
    expect studio.lead.get("{studio.path}/runs/3").text_at("status") == "withdrawn"
    expect studio.counts() == [10, 0, 15, 0]
    expect studio.lead.get("{studio.path}/coverage").json_at("phones_without_tester")
      == `["Pixel","Galaxy"]`

    expect tom.post("{studio.path}/testers", studio.new_code()).json_at("phones") == "[]"
    claimed = studio.claim_run(tom)
    expect claimed.status() == 409 and claimed.text_at("error") == "no_phone"
    expect studio.report(tom, 1, "passed").status() == 200
    late = studio.report(tom, 3, "passed")
    expect late.status() == 409 and late.text_at("error") == "run_ended"
  })
}
