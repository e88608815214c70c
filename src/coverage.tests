import ./samples { pair, setup }

// It has 40 pairs.
fn small_space() -> Space {
  samples.space([2, 2, 2, 2, 2], [pair(:phone, 1, :account, 1)])
}

fn counts(covered: Int, pending: Int, untried: Int) -> Counts {
  Counts { total: 40, covered, pending, untried, forbidden: 1 }
}

test "only a pass covers a run's ten pairs" {
  status = each(Status.all)
  expect count(small_space(), [Run { setup: setup([0, 0, 0, 0, 0]), status }]) == match status {
    :passed => counts(10, 0, 29)
    :pending => counts(0, 10, 29)
    :failed | :withdrawn => counts(0, 0, 39)
  }
}

test "a pair that has passed stays covered, whatever other runs it's in" {
  history = [
    Run { setup: setup([0, 0, 0, 0, 1]), status: :pending },
    Run { setup: setup([0, 0, 0, 0, 0]), status: :passed },
    Run { setup: setup([0, 0, 0, 0, 0]), status: :failed },
  ]
  expect count(small_space(), history) == counts(10, 4, 25)
}

test "a forbidden pair isn't covered, even by a run from before it was forbidden" {
  expect count(small_space(), [Run { setup: setup([1, 0, 0, 0, 1]), status: :passed }])
    == counts(9, 0, 30)
}

test "an implied pair counts as forbidden" {
  space = Space { ..small_space(), implied: Set.of([pair(:phone, 0, :language, 0)]) }
  expect count(space, []) == Counts { total: 40, covered: 0, pending: 0, untried: 38, forbidden: 2 }
}

expect count(samples.space([1, 1, 1, 1, 1], []), []).total == 10
expect count(samples.space([256, 64, 16, 16, 16], []), []).total == 32_512
