import ./runs { Status }
import ./samples { pair, setup }

fn one_failure() -> List<Run> { [Run { setup: setup([0, 0, 0, 0, 0]), status: :failed }] }

// Hands out follow-ups until there are no more, and gives each this status.
fn all_follow_ups(
  space: Space,
  take history: List<Run>,
  phones: [u8],
  status: Status,
) -> List<Setup> {
  earlier = history.size
  while next_follow_up(space, history, Scope { phones }) is some(run) {
    history.push(Run { ..run, status })
  }

  history[earlier..].map(run => run.setup)
}

test "a failure gets one follow-up for each setting, even if they fail too" {
  space = samples.space([2, 2, 2, 2, 2], [])
  expect all_follow_ups(space, one_failure(), [0, 1], each(:pending, :passed, :failed)) == [
    setup([1, 0, 0, 0, 0]),
    setup([0, 1, 0, 0, 0]),
    setup([0, 0, 1, 0, 0]),
    setup([0, 0, 0, 1, 0]),
    setup([0, 0, 0, 0, 1]),
  ]
}

test "a follow-up needs the tester's phone, and another option that is allowed" {
  space =
    samples.space([3, 3, 2, 1, 2], [pair(:phone, 0, :language, 1), pair(:graphics, 1, :account, 0)])
  expect all_follow_ups(space, one_failure(), [0], :pending)
    == [setup([0, 2, 0, 0, 0]), setup([0, 0, 0, 0, 1])]
  expect all_follow_ups(space, one_failure(), [2], :pending) == [setup([2, 0, 0, 0, 0])]
}

test "a follow-up that was withdrawn is handed out again" {
  space = samples.space([2, 1, 1, 1, 1], [])
  first =
    next_follow_up(space, one_failure(), Scope { phones: [1] }) else panic("there's a follow-up")
  expect next_follow_up(space, one_failure() + [Run { ..first, status: :withdrawn }], Scope {
    phones: [1],
  }) == first
}

test "a follow-up changes to an option that has passed, and not to one that has failed" {
  space = samples.space([4, 2, 1, 1, 1], [])
  failed = Run { setup: setup([1, 1, 0, 0, 0]), status: :failed }
  passed = Run { setup: setup([3, 1, 0, 0, 0]), status: :passed }
  expect next_follow_up(space, one_failure() + [failed], Scope { phones: [1, 2, 3] })?.setup.phone
    == 2
  expect next_follow_up(space, one_failure() + [failed, passed], Scope {
    phones: [1, 2, 3],
  })?.setup.phone == 3
}

test "a named option rules out the follow-ups that can't have it" {
  space = samples.space([1, 2, 1, 3, 1], [])
  (network, expected) =
    each((0, setup([0, 1, 0, 0, 0])), (1, setup([0, 0, 0, 1, 0])), (2, setup([0, 0, 0, 2, 0])))
  scope = Scope { phones: [0], named: setups.no_options.with_value(:network, u8(network)) }
  expect next_follow_up(space, one_failure(), scope)?.setup == expected
}
