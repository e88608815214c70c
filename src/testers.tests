import server/scenarios
import ./clients { open_studio, sign_up, with_server }
import ./sample_plans { launch }

with scenarios

test "a tester sees a plan from when they join until they're removed" {
  with_server(() => {
    studio = open_studio("lea", launch)
    (tom, tom_id) = studio.hire("tom")
    expect tom.get(studio.path).text_at("name") == "Launch"
    expect tom.get("/plans").text_at("plans.0.name") == "Launch"
    expect tom.get("{studio.path}/testers").int_at("testers.size") == 2

    expect studio.remove(tom_id).status() == 204
    expect tom.get(studio.path).status() == 404 and tom.get("/plans").int_at("plans.size") == 0
  })
}

test "a join code works until it's replaced or someone is removed" {
  with_server(() => {
    studio = open_studio("lea", launch)
    (tom, door) = (sign_up("tom"), "{studio.path}/testers")
    expect tom.post(door, `{"code":""}`).status() == 404

    (replaced, code) = (studio.new_code(), studio.new_code())
    expect tom.post(door, replaced).status() == 404
    tom_id = tom.post(door, code).text_at("id")
    expect tom.post(door, code).status() == 409

    _ = studio.remove(tom_id)
    expect tom.post(door, code).status() == 404
  })
}

test "a tester may leave but can't invite or remove others, and the lead stays" {
  with_server(() => {
    studio = open_studio("lea", launch)
    ((tom, tom_id), (_, una_id)) = (studio.hire("tom"), studio.hire("una"))
    lead_id = tom.get(studio.path).text_at("lead")
    expect tom.post("{studio.path}/code", "").status() == 403
    expect tom.delete("{studio.path}/testers/{una_id}").status() == 403
    expect studio.remove(lead_id).status() == 409
    expect tom.delete("{studio.path}/testers/{tom_id}").status() == 204
  })
}

test "a tester registers phones that the plan lists" {
  with_server(() => {
    studio = open_studio("lea", launch)
    (tom, _) = studio.hire("tom")
    expect studio.register(tom, ["iPhone", "Pixel", "iPhone"]).json_at("phones")
      == `["Pixel","iPhone"]`
    expect studio.register(tom, ["Galaxy", "Nokia"]).text_at("field") == "phones[1]"
    expect studio.lead.get("{studio.path}/testers").json_at("testers.1.phones")
      == `["Pixel","iPhone"]`
  })
}
