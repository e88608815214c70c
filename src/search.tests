import ./samples { Sample, pair, setup }

test "it finds a setup exactly when trying every mix does" (
  sample: Sample,
  owns: [Bool; 3],
  bugs: [samples.Bug],
) {
  space = sample.space()
  phones = [u8(0), 1, 2].filter(phone => owns[phone])
  usable = samples.allowed_setups(space)
    .filter(mix => phones.has(mix.phone) and not bugs.any(bug => bug.is_in(mix)))
  avoided = Set.of(bugs.map(bug => bug.combination()))
  for wanted in space.pairs() {
    answers = usable.filter(mix => samples.has_pair(mix, wanted))
    match find(space, Scope { phones }, wanted, avoided, (_, choice) => Int(choice.option)) {
      some(found) => expect answers.has(found)
      none => expect answers.is_empty()
    }
  }
}

test "it takes the options that are worth most, and backs out of a dead end" {
  // Graphics 1 looks best, but it needs network 0 and account 0, which don't go together.
  space = samples.space(
    [1, 1, 2, 2, 2],
    [
      pair(:graphics, 1, :network, 1),
      pair(:graphics, 1, :account, 1),
      pair(:network, 0, :account, 0),
    ],
  )
  expect find(
    space,
    Scope { phones: [0] },
    pair(:phone, 0, :language, 0),
    Set(),
    (_, choice) => Int(choice.option),
  ) == setup([0, 0, 0, 1, 1])
}

test "a pair is implied exactly when it isn't forbidden and no mix has it" (sample: Sample) {
  space = sample.space()
  allowed = samples.allowed_setups(space)
  impossible = space.pairs().filter(wanted => not allowed.any(mix => samples.has_pair(mix, wanted)))
  expect implied_pairs(space) == Set.of(impossible).difference(space.forbidden)
}

test "names that are a dead end leave no options to search from" {
  space = samples.space(
    [2, 2, 3, 2, 2],
    [
      pair(:graphics, 1, :network, 1),
      pair(:graphics, 2, :account, 0),
      pair(:network, 1, :account, 1),
    ],
  )
  avoided = Set.of([setups.no_options.with_value(:language, 1)])
  (named, count) = each(
    (pair(:graphics, 1, :network, 1), 0),  // They're forbidden together.
    (pair(:graphics, 2, :network, 1), 0),  // They leave no account.
    (pair(:language, 1, :network, 0), 0),  // The language is held back.
    (pair(:graphics, 0, :network, 1), 6),  // Only the phone is still open.
  )
  expect options_left(space, Scope { phones: [0, 1], named: named.as_combination() }, avoided).size
    == count
}
