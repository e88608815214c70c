import ./runs { FollowUp }
import ./samples { setup }

fn failed(options: [u8; 5]) -> Run { Run { setup: setup(options), status: :failed } }

test "failures that narrow down to the same combination are listed together, and first" {
  history = [
    failed([1, 1, 1, 1, 1]),
    failed([0, 0, 0, 0, 0]),
    failed([0, 0, 0, 0, 1]),
    Run { ..failed([0, 0, 0, 0, 1]), follows: FollowUp { failure: 2, setting: :account } },
    Run { ..failed([0, 0, 0, 0, 0]), follows: FollowUp { failure: 3, setting: :account } },
    Run { ..failed([1, 0, 1, 0, 1]), is_closed: true },
  ]

  [shared, alone] = ranked(samples.space([2; 5], []), history) else panic("there are two")
  expect shared.combination == setups.whole(setup([0; 5])).with_value(:account, none)
  expect shared.failures.map(failure => failure.number) == [2, 3]
  expect alone.failures.map(failure => failure.number) == [1]
}
