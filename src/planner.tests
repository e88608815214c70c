// Whole campaigns, against a game that has bugs.
import ./coverage
import ./runs { FollowUp }
import ./samples { Bug, Sample }
import ./setups { Setting }

// The testers take turns until none of them is given a run.
fn play(space: Space, testers: [List<u8>], bugs: [Bug]) -> List<Run> {
  var history = List<Run>()
  loop {
    earlier = history.size
    for phones in testers {
      run = next_run(space, history, since: 0, Scope { phones }) else continue
      crashes = bugs.any(bug => bug.is_in(run.setup))
      history.push(Run { ..run, status: if crashes { :failed } else { :passed } })
    }

    if history.size == earlier { return history }
  }
}

fn differences(a: Setup, b: Setup) -> Int {
  Setting.all.count(setting => a.get(setting) != b.get(setting))
}

test "whatever the bugs, a campaign ends and never repeats a fresh setup" (
  sample: Sample,
  bugs: [Bug],
) {
  space = sample.space()
  history = play(space, [[0], [1, 2]], bugs)
  allowed = samples.allowed_setups(space)
  for at, run in history {
    expect allowed.has(run.setup)
    match run.follows {
      some(link) => expect differences(history[link.failure - 1].setup, run.setup) == 1
      none => expect history[..at].all(earlier => earlier.setup != run.setup)
    }
  }
}

test "one bug holds back only the pairs that can't be tested without it" (
  sample: Sample,
  bug: Bug,
) {
  space = sample.space()
  history = play(space, [[0], [1, 2]], [bug])
  sound = samples.allowed_setups(space).filter(mix => not bug.is_in(mix))
  for entry in coverage.standings(space, history) {
    expect (entry.standing == :covered) == sound.any(mix => samples.has_pair(mix, entry.pair))
  }
}

test "a broken phone and a broken pair are both found, and the rest is covered" {
  space = samples.space([6, 4, 3, 3, 2], [])
  bugs = [Bug { options: [2, none, none, none, none] }, Bug { options: [none, 2, none, 1, none] }]
  history = play(space, [[0, 1], [2, 3], [4, 5]], bugs)
  found = suspicions.open_suspicions(space, history).map(suspicion => suspicion.combination)
  expect Set.of(found) == Set.of(bugs.map(bug => bug.combination()))
  expect coverage.count(space, history).untried == 12 + 1
}

test "when everything fails, a failed follow-up isn't handed out again as a fresh run" {
  history = play(samples.space([2, 2, 2, 2, 2], []), [[0], [1]], [Bug { options: [none; 5] }])
  for at, run in history {
    expect run.follows is not none or history[..at].all(earlier => earlier.setup != run.setup)
  }
}

test "a setting with one option isn't blamed for a failure that no follow-up explains" {
  space = samples.space([2, 2, 2, 1, 1], [])
  bugs = [
    Bug { options: [0, none, none, none, none] },
    Bug { options: [none, 0, none, none, none] },
  ]
  expect play(space, [[0, 1]], bugs).any(run => run.status == :passed)
}

test "follow-ups go before fresh setups, for the oldest failure that the tester can help with" {
  space = samples.space([2, 2, 2, 2, 2], [])
  history =
    [samples.setup([0; 5]), samples.setup([1; 5])].map(setup => Run { setup, status: :failed })
  expect next_run(space, history, since: 0, Scope { phones: [0, 1] })?.follows?.failure == 1

  // With only the second phone, all that can be done for the first failure is to change its phone.
  first =
    next_run(space, history, since: 0, Scope { phones: [1] }) else panic("there's a follow-up")
  expect first.follows == FollowUp { failure: 1, setting: :phone }
  expect next_run(space, history + [first], since: 0, Scope { phones: [1] })?.follows?.failure == 2
}

test "a retest goes first, and holds up its failure's follow-ups until it fails" {
  (space, scope) = (samples.space([2; 5], []), Scope { phones: [0, 1] })
  history = [
    Run { setup: samples.setup([0; 5]), status: :failed, listed_in: 1 },
    Run { setup: samples.setup([1; 5]), status: :failed },
  ]
  retest = Run { setup: samples.setup([0; 5]), retests: 1 }
  expect next_run(space, history, since: 0, scope) == retest
  expect next_run(space, history, since: 0, Scope { phones: [1] })?.follows?.failure == 2

  pending = Run { ..retest, build: 1 }
  expect next_run(space, history + [pending], since: 0, scope)?.follows?.failure == 2
  failed = Run { ..pending, status: :failed }
  expect next_run(space, history + [failed], since: 0, scope)?.follows?.failure == 1
  expect failures.open_failures(history + [failed]).size == 2
}

test "follow-ups go on while a retest is impossible" {
  space = samples.space([2; 5], [samples.pair(:phone, 0, :network, 0)])
  history = [Run { setup: samples.setup([0; 5]), status: :failed, listed_in: 1 }]
  expect next_run(space, history, since: 0, Scope { phones: [0] })?.follows
    == FollowUp { failure: 1, setting: :network }
}
