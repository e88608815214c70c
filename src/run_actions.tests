import tasks
import server/scenarios
import ./clients { open_studio, with_server }
import ./sample_plans { launch }

with scenarios

test "a pass covers the run's pairs, and a failure leaves them untried" {
  with_server(() => {
    studio = open_studio("lea", launch)
    tom = studio.tester("tom", ["Pixel"])
    (outcome, counts) = each(("passed", [10, 0, 45, 2]), ("failed", [0, 0, 55, 2]))
    _ = studio.claim_run(tom)
    expect studio.report(tom, 1, outcome).text_at("status") == outcome
    expect studio.counts() == counts
  })
}

test "only its tester reports a run, and the result is final" {
  with_server(() => {
    studio = open_studio("lea", launch)
    tom = studio.tester("tom", ["Pixel"])
    _ = studio.claim_run(tom)
    expect studio.report(studio.lead, 1, "passed").status() == 403
    expect studio.report(tom, 2, "passed").status() == 404
    expect studio.report(tom, 1, "pending").status() == 400

    crash = `{"result": "failed", "note": "Crashes in the shop"}`
    for _ in 0..2 {
      expect tom.put("{studio.path}/runs/1/result", crash).status() == 200
    }

    expect studio.report(tom, 1, each("passed", "failed")).text_at("error") == "run_ended"
    expect studio.lead.get("{studio.path}/runs/1").text_at("note") == "Crashes in the shop"
  })
}

test "whatever fails, a result that was acknowledged is kept, and a retry makes no second run" {
  with_server(() => {
    studio = open_studio("lea", launch)
    (tom, una) = (studio.tester("tom", ["Galaxy"]), studio.tester("una", ["Galaxy"]))
    _ = studio.claim_run(tom)
    (reported, _) =
      simulate(() => tasks.all(() => studio.report(tom, 1, "passed"), () => studio.claim_run(una)))
    if reported.end is :status(200) { expect studio.counts()[0] == 10 }

    expect studio.report(tom, 1, "passed").status() == 200
      and studio.claim_run(una).int_at("run") == 2
    expect studio.counts() == [10, 10, 35, 2]
  })
}

test "its tester or the lead can withdraw a pending run, which frees its pairs" {
  with_server(() => {
    studio = open_studio("lea", launch)
    (tom, una) = (studio.tester("tom", ["Pixel"]), studio.tester("una", ["Pixel"]))
    setup = studio.claim_run(tom).json_at("setup")
    expect studio.withdraw(una, 1).status() == 403
    expect studio.withdraw(each(tom, studio.lead), 1).text_at("status") == "withdrawn"
    expect studio.report(tom, 1, "passed").status() == 409 and studio.counts() == [0, 0, 55, 2]

    expect studio.claim_run(una).json_at("setup") == setup
    _ = studio.report(una, 2, "failed")
    expect studio.withdraw(studio.lead, 2).status() == 409
  })
}

test "when a pass and a withdrawal race, exactly one of them happens" {
  with_server(() => {
    studio = open_studio("lea", launch)
    tom = studio.tester("tom", ["Pixel"])
    _ = studio.claim_run(tom)
    replies = simulate(
      only: [],
      () => tasks.all(
        () => studio.report(tom, 1, "passed").status(),
        () => studio.withdraw(studio.lead, 1).status(),
      ),
    )
    expect (replies == (200, 409) and studio.counts()[0] == 10)
      or (replies == (409, 200) and studio.counts()[0] == 0)
  })
}
