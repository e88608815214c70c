import tasks
import server/scenarios { anonymous, kill, start }
import ./clients { open_studio, sign_up, with_server }
import ./sample_plans { japanese_guest, launch, pixel_on_high, SamplePlan, tiny, two_of_each }

with scenarios

test "a member creates a plan, and a stranger can't" {
  with_server(() => {
    created = sign_up("lea").post("/plans", launch.body())
    expect created.status() == 201 and created.text_at("options.phone.2") == "iPhone"
    expect created.json_at("forbidden.0") == `{"phone":"Pixel","graphics":"high"}`
    expect anonymous().post("/plans", launch.body()).status() == 401
  })
}

test "a member's plans are listed 50 at a time, the oldest first" {
  with_server(() => {
    una = sign_up("una")
    ids = List.filled_by(51, _ => una.post("/plans", two_of_each.body()).text_at("id"))
    first = una.get("/plans")
    expect first.int_at("plans.size") == 50
    for at in 0..50 { expect first.text_at("plans.{at}.id") == ids[at] }

    rest = una.get("/plans?from={first.text_at("next")}")
    expect rest.int_at("plans.size") == 1 and rest.text_at("plans.0.id") == ids[50]
    expect rest.json_at("next") == "null"
  })
}

test "a plan with bad options is refused, and the reply names the field" {
  with_server(() => {
    lea = sign_up("lea")
    bad_levels: List<List<Text>> = [[], ["low", "LOW"], [" "], List.filled_by(17, i => "level {i}")]
    for graphics in bad_levels {
      refused = lea.post("/plans", SamplePlan { ..launch, graphics }.body())
      expect refused.status() == 400 and refused.text_at("field").starts_with("options.graphics")
    }
  })
}

test "an option can't be listed again with other spacing" {
  with_server(() => {
    plan = SamplePlan { ..launch, phones: ["Pixel", "Galaxy", "iPhone 15"] }
    studio = open_studio("lea", plan)
    for again in ["iPhone  15", "iPhone15", "iPhone\u{a0}15", "iPhone\t15"] {
      twice = SamplePlan { ..plan, phones: plan.phones + [again] }
      for refused in [studio.lead.post("/plans", twice.body()), studio.revise(twice)] {
        expect refused.status() == 400 and refused.text_at("field") == "options.phone"
      }
    }
  })
}

test "a forbidden pair has to name listed options of two settings" {
  with_server(() => {
    lea = sign_up("lea")
    for pair in [
      `{}`,
      `{"phone": "Pixel"}`,
      `{"phone": "Nokia", "graphics": "high"}`,
      `{"phone": "Pixel", "graphics": "high", "network": "3g"}`,
    ] {
      refused =
        lea.post("/plans", SamplePlan { ..launch, forbidden: [pair, japanese_guest] }.body())
      expect refused.status() == 400 and refused.text_at("field").starts_with("forbidden[0]")
    }
  })
}

test "a forbidden pair may have null for another setting, but not an unknown name" {
  with_server(() => {
    lea = sign_up("lea")
    with_null = `{"phone": "Pixel", "network": "5g", "language": null}`
    created = lea.post("/plans", SamplePlan { ..two_of_each, forbidden: [with_null] }.body())
    expect created.status() == 201
    expect created.json_at("forbidden") == `[{"phone":"Pixel","network":"5g"}]`

    with_colour = `{"phone": "Pixel", "colour": "red"}`
    refused = lea.post("/plans", SamplePlan { ..two_of_each, forbidden: [with_colour] }.body())
    expect refused.status() == 400 and refused.text_at("field") == "forbidden[0].colour"
  })
}

// The Pixel can only run low graphics, so this rules it out on 3g too.
const no_low_on_3g = SamplePlan {
  ..launch,
  forbidden: [`{"graphics": "low", "network": "3g"}`, pixel_on_high, japanese_guest],
}

test "a plan shows the pairs that its forbidden ones rule out, and has to allow some setup" {
  with_server(() => {
    lea = sign_up("lea")
    expect lea.post("/plans", no_low_on_3g.body()).json_at("implied")
      == `[{"phone":"Pixel","network":"3g"}]`

    only_pixel_on_3g = SamplePlan { ..no_low_on_3g, phones: ["Pixel"], networks: ["3g"] }
    expect lea.post("/plans", only_pixel_on_3g.body()).text_at("field") == "forbidden"
  })
}

test "the lead can add options to a plan, and what was covered stays covered" {
  with_server(() => {
    studio = open_studio("lea", launch)
    tom = studio.tester("tom", ["Galaxy"])
    _ = studio.report(tom, studio.claim_run(tom).int_at("run"), "passed")

    with_nokia = SamplePlan { ..launch, phones: launch.phones + ["Nokia"] }
    expect tom.put(studio.path, with_nokia.body()).status() == 403
    expect studio.revise(with_nokia).status() == 200
    expect studio.counts() == [10, 0, 45 + 9, 2]

    for changed in [launch, SamplePlan { ..with_nokia, languages: ["de", "en", "ja"] }] {
      expect studio.revise(changed).text_at("error") == "options_changed"
    }
  })
}

test "forbidding a pair withdraws the pending runs that contain it" {
  with_server(() => {
    studio = open_studio("lea", launch)
    (tom, una) = (studio.tester("tom", ["Galaxy"]), studio.tester("una", ["iPhone"]))
    language = studio.claim_run(tom).text_at("setup.language")
    _ = studio.claim_run(una)

    pair = json.object().put("phone", "Galaxy").put("language", language).finish()
    _ = studio.revise(SamplePlan { ..launch, forbidden: [pair, pixel_on_high, japanese_guest] })
    expect studio.report(tom, 1, "passed").status() == 409 and studio.counts() == [0, 10, 44, 3]
    expect studio.claim_run(tom).text_at("setup.language") != language
  })
}

test "lifting a forbidden pair frees it, and the pairs that it implied" {
  with_server(() => {
    studio = open_studio("lea", no_low_on_3g)
    tom = studio.tester("tom", ["Pixel", "Galaxy", "iPhone"])
    studio.pass_all(tom)
    expect studio.counts() == [53, 0, 0, 4]

    expect studio.revise(launch).json_at("implied") == "[]"
    expect tom.get("{studio.path}/pairs?status=untried").json_at("pairs")
      == `[{"pair":{"phone":"Pixel","network":"3g"},"status":"untried"},`
        + `{"pair":{"graphics":"low","network":"3g"},"status":"untried"}]`
    studio.pass_all(tom)
    expect studio.counts() == [55, 0, 0, 2]

    // A pair that has passed is written off if it's ruled out later.
    _ = studio.revise(no_low_on_3g)
    expect studio.counts() == [53, 0, 0, 4]
  })
}

test "a revision keeps the forbidden pairs, unless it sends a list" {
  with_server(() => {
    two_levels = SamplePlan { ..tiny, graphics: ["low", "high"] }
    studio = open_studio("lea", SamplePlan { ..two_levels, forbidden: [pixel_on_high] })
    tom = studio.tester("tom", ["Pixel"])
    expect tom.get(studio.path).int_at("implied.size") == 3

    with_galaxy = SamplePlan { ..two_levels, phones: ["Pixel", "Galaxy"] }
    revised = studio.revise(with_galaxy)
    expect revised.status() == 200 and revised.json_at("forbidden") == "[{pixel_on_high}]"
    expect revised.json_at("implied") == "[]" and studio.counts() == [0, 0, 18, 1]
    expect studio.claim_run(tom).text_at("setup.graphics") == "low"
    _ = studio.report(tom, 1, "passed")
    expect studio.claim_run(tom).status() == 204
    kill()
    start([])
    expect studio.claim_run(tom).status() == 204

    with_null = with_galaxy.name_and_options().raw("forbidden", "null").finish()
    refused = studio.lead.put(studio.path, with_null)
    expect refused.status() == 400 and refused.text_at("field") == "forbidden"
    expect tom.get(studio.path).body == revised.body

    lifted = studio.revise(SamplePlan { ..with_galaxy, forbidden: [] })
    expect lifted.status() == 200 and lifted.json_at("forbidden") == "[]"
    expect studio.counts() == [10, 0, 9, 0]
    expect studio.claim_run(tom).text_at("setup.graphics") == "high"
  })
}

test "a revision without a list can't drop or move an option of a forbidden pair" {
  with_server(() => {
    plan = SamplePlan { ..tiny, graphics: ["high", "low"], forbidden: [pixel_on_high] }
    studio = open_studio("lea", plan)
    changed_levels: List<List<Text>> = [["low"], ["high"], ["low", "high"]]
    for graphics in changed_levels {
      refused = studio.revise(SamplePlan { ..tiny, graphics })
      expect refused.status() == 409 and refused.text_at("error") == "options_changed"
    }
  })
}

test "repeating a revision's key gives its first reply, even after a later revision" {
  with_server(() => {
    studio = open_studio("lea", tiny)
    with_key = studio.lead.with_header("idempotency-key", "the-first-revision")
    first = with_key.put(studio.path, tiny.body())
    expect studio.revise(launch).status() == 200
    expect first.status() == 200 and with_key.put(studio.path, tiny.body()).body == first.body
  })
}

test "when two revisions race, the one without a list doesn't undo the other's" {
  with_server(() => {
    both = SamplePlan { ..tiny, phones: ["Pixel", "Galaxy"], graphics: ["low", "high"] }
    (lifted, forbidding) =
      (SamplePlan { ..both, forbidden: [] }, SamplePlan { ..both, forbidden: [pixel_on_high] })
    (earlier, later, expected) =
      each((lifted, forbidding, "[{pixel_on_high}]"), (forbidding, lifted, "[]"))
    studio = open_studio("lea", earlier)
    statuses = simulate(
      only: [],
      () => tasks.all(
        () => studio.revise(later).status(),
        () => studio.lead.with_header("idempotency-key", "without-a-list")
          .put(studio.path, both.body())
          .status(),
      ),
    )
    expect statuses == (200, 200)
    expect studio.lead.get(studio.path).json_at("forbidden") == expected
  })
}
