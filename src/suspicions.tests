import ./runs { FollowUp, Status }
import ./samples { setup }

// A failure of option 0 in every setting, and how its follow-ups went, in the settings' order.
fn investigation(statuses: [Status]) -> List<Run> {
  failed = setup([0; 5])
  var history: List<Run> = [Run { setup: failed, status: :failed }]
  for i, status in statuses {
    setting = Setting.all[i]
    history.push(Run {
      setup: failed.with_value(setting, 1),
      status,
      follows: FollowUp { failure: 1, setting },
    })
  }

  history
}

fn suspected_settings(history: [Run]) -> List<Setting> {
  [only] = open_suspicions(samples.space([2; 5], []), history) else panic("there's one failure")
  Setting.all.filter(setting => only.combination.get(setting) is not none)
}

test "the options whose change made it pass are left under suspicion" {
  expect suspected_settings(investigation([:passed, :failed, :passed, :failed, :failed]))
    == [:phone, :graphics]
  expect suspected_settings(investigation([:passed, :failed, :failed, :failed, :failed]))
    == [:phone]
}

test "an option stays under suspicion until its follow-up has failed" {
  expect suspected_settings(investigation([])).size == 5
  expect suspected_settings(investigation([:pending, :failed, :withdrawn]))
    == [:phone, :graphics, :network, :account]
}

test "the whole setup is suspected if every follow-up goes the same way" {
  expect suspected_settings(investigation([each(Status.passed, :failed); 5])).size == 5
}

test "the whole setup is suspected if what is left has passed elsewhere" {
  history = investigation([:passed, :failed, :passed, :failed, :failed])
  expect suspected_settings(history + [Run { setup: setup([0, 1, 0, 1, 1]), status: :passed }]).size
    == 5
  expect suspected_settings(history + [Run { setup: setup([0, 1, 1, 1, 1]), status: :passed }]).size
    == 2
}

test "a pass only widens a suspicion if it's on the failure's build or a later one" {
  history =
    investigation([:passed, :failed, :passed, :failed, :failed]).map(run => Run { ..run, build: 2 })
  pass = Run { setup: setup([0, 1, 0, 1, 1]), status: :passed }
  (build, count) = each((0, 2), (1, 2), (2, 5), (3, 5))
  expect suspected_settings(history + [Run { ..pass, build }]).size == count
  expect suspected_settings(history + [pass, Run { ..pass, build }, pass]).size == count
}
