// Small spaces and setups for the tests of the core.
import ./setups { Choice, Pair, Setting, Setup }
import ./spaces { Name, Space }

// Both take the settings in their order: phone, language, graphics, network and account.
pub fn setup(options: [u8; 5]) -> Setup { setups.per_setting(setting => options[Int(setting)]) }

pub fn space(sizes: [Int; 5], forbidden: [Pair]) -> Space {
  names = setups.per_setting(
    setting => List.filled_by(sizes[Int(setting)], i => Name("{setting.name} {i}"))
  )
  Space { names, forbidden: Set.of(forbidden) }
}

pub fn pair(a: Setting, a_option: u8, b: Setting, b_option: u8) -> Pair {
  setups.pair_of(Choice { setting: a, option: a_option }, Choice { setting: b, option: b_option })
}
