import ./samples { pair }

test "a setup is allowed unless it has a forbidden pair or an unlisted option" {
  space = samples.space([2, 2, 2, 2, 2], [pair(:network, 1, :phone, 0)])
  setup = Setup { phone: each(0, 1, 2), language: 0, graphics: 1, network: each(0, 1), account: 0 }
  expect space.allows(setup) == (setup.phone == 1 or (setup.phone == 0 and setup.network == 0))
}

expect Set.of(samples.space([3, 3, 2, 2, 2], []).pairs()).size == 57
