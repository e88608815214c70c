import ./samples { pair, setup }
import ./setups

fn small_space() -> Space { samples.space([2; 5], []) }

fn listed(options: [u8; 5], build: Int) -> Run {
  Run { setup: setup(options), status: :failed, listed_in: build }
}

fn retest(status: Status, build: Int) -> Run {
  Run { setup: setup([0; 5]), status, retests: 1, build }
}

test "only a retest that was claimed since the latest listing counts" {
  (status, expected) =
    each((Status.pending, RetestProgress.pending), (:failed, :failed), (:withdrawn, :waiting))
  for build in 1..=3 {
    expect progress(small_space(), [listed([0; 5], 2), retest(status, build)])
      == Map.of_pairs([(1, if build == 1 { RetestProgress.waiting } else { expected })])
  }
}

test "a failure that is closed, or was never listed, has no retest" {
  failed = listed([0; 5], 1)
  history = [Run { ..failed, is_closed: true }, Run { ..failed, listed_in: none }]
  expect progress(small_space(), history).is_empty()
  expect next_retest(small_space(), history, Scope { phones: [0, 1] }) is none
}

test "a forbidden pair makes a waiting retest impossible, and leaves a failed one as it is" {
  space = samples.space([2; 5], [pair(:phone, 0, :network, 0)])
  expect progress(space, [listed([0; 5], 1)]).get(1) == :impossible
  expect next_retest(space, [listed([0; 5], 1)], Scope { phones: [0, 1] }) is none
  expect progress(space, [listed([0; 5], 1), retest(:failed, 1)]).get(1) == :failed
}

test "a retest is for the oldest failure that fits the claim, whichever was listed first" {
  history = [listed([0, 0, 0, 0, 0], 3), listed([1, 0, 0, 0, 0], 2), listed([1, 1, 0, 0, 0], 1)]
  named = setups.no_options.with_value(:language, 1)
  expect next_retest(small_space(), history, Scope { phones: [0, 1] })?.retests == 1
  expect next_retest(small_space(), history, Scope { phones: [1] })?.retests == 2
  expect next_retest(small_space(), history, Scope { phones: [0, 1], named })
    == Run { setup: setup([1, 1, 0, 0, 0]), retests: 3 }
  expect next_retest(small_space(), history, Scope { phones: [0], named }) is none
}
