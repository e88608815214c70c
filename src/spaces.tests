test "a setup is allowed unless it has a forbidden pair or an unlisted option" {
  phone_0_on_network_1 =
    setups.pair_of(Choice { setting: :network, option: 1 }, Choice { setting: :phone, option: 0 })
  space = Space {
    names: setups.per_setting<List<Name>>(_ => ["a", "b"]),
    forbidden: Set.of([phone_0_on_network_1]),
  }

  setup = Setup { phone: each(0, 1, 2), language: 0, graphics: 1, network: each(0, 1), account: 0 }
  expect space.allows(setup) == (setup.phone == 1 or (setup.phone == 0 and setup.network == 0))
}
