import ./samples { Sample, setup }

// Passes every setup until there are no more.
fn run_to_the_end(space: Space, scope: Scope) -> List<Run> {
  var history = List<Run>()
  while fresh_setup(space, history, scope, []) is some(next) {
    history.push(Run { setup: next, status: :passed })
  }

  history
}

test "passing each setup covers every pair that the phones and the named options can reach" (
  sample: Sample,
  owns: [Bool; 3],
  picks: samples.Picks,
) {
  space = sample.space()
  phones = [u8(0), 1, 2].filter(phone => owns[phone])
  for named in [samples.no_picks, picks] {
    usable = samples.allowed_setups(space).filter(mix => phones.has(mix.phone) and named.is_in(mix))
    history = run_to_the_end(space, Scope { phones, named: named.combination() })
    expect history.all(run => usable.has(run.setup))
    for pair in space.pairs() {
      expect history.any(run => samples.has_pair(run.setup, pair))
        == usable.any(mix => samples.has_pair(mix, pair))
    }
  }
}

test "a second tester isn't given the pairs that are pending" {
  space = samples.space([2, 2, 2, 2, 2], [])
  expect fresh_setup(space, [Run { setup: setup([0, 0, 0, 0, 0]) }], Scope { phones: [0, 1] }, [])
    == setup([1, 1, 1, 1, 1])
}

// Each phone has to meet each language, so no plan can take fewer runs than their product. That's
// 96 of 3,456 mixes for the first of these, and 25 of 3,125 for the second.
test "it takes at most half again as many runs as the best possible" {
  studio = samples.space([12, 8, 4, 3, 3], [])
  expect run_to_the_end(studio, Scope { phones: studio.all_phones() }).size <= 96

  even = samples.space([5, 5, 5, 5, 5], [])
  expect run_to_the_end(even, Scope { phones: even.all_phones() }).size <= 36
}
