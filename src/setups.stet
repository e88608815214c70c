// The words that the other modules share: settings, pairs of options, and setups.
import json { Json }

// The limits are far above what a studio needs, and bound the work of a search.
pub table Setting | max_options: Size {
  phone           | 256
  language        | 64
  graphics        | 16
  network         | 16
  account         | 16
}

pub data PerSetting<T> { phone: T, language: T, graphics: T, network: T, account: T }
pub PerSetting<T: Json> is Json

pub fn per_setting<T, E>(value_for: fn(Setting) -> T fails E) -> PerSetting<T> fails E {
  PerSetting {
    phone: value_for(:phone),
    language: value_for(:language),
    graphics: value_for(:graphics),
    network: value_for(:network),
    account: value_for(:account),
  }
}

pub fn PerSetting.get(self, setting: Setting) -> read T {
  match setting {
    :phone => @phone
    :language => @language
    :graphics => @graphics
    :network => @network
    :account => @account
  }
}

pub fn PerSetting.with_value<T: Copy>(self, setting: Setting, value: T) -> PerSetting<T> {
  per_setting(each_setting => if each_setting == setting { value } else { @get(each_setting) })
}

// One option of one setting. An option is known by its position in the plan's list.
pub data Choice { setting: Setting, option: u8 }

// Options of two different settings. They're in the settings' order, so a pair has only one form.
pub data Pair { first: Choice, second: Choice } where Int(first.setting) < Int(second.setting)

pub fn pair_of(a: Choice, b: Choice) -> Pair {
  require a.setting != b.setting

  if Int(a.setting) < Int(b.setting) {
    Pair { first: a, second: b }
  } else {
    Pair { first: b, second: a }
  }
}

// An option for every setting, which is what a tester runs.
pub type Setup = PerSetting<u8>

// Options for some of the settings.
pub type Combination = PerSetting<u8?>

pub const no_options: Combination = per_setting(_ => none)

pub fn whole(setup: Setup) -> Combination { per_setting(setting => some(setup.get(setting))) }

pub spec fn matches(setup: Setup, combination: Combination) -> Bool {
  every setting: Setting {
    if combination.get(setting) is some(option) { setup.get(setting) == option }
  }
}

pub spec fn differs_only_in(setting: Setting, a: Setup, b: Setup) -> Bool {
  every other: Setting { (a.get(other) != b.get(other)) == (other == setting) }
}

pub fn changes_only(setting: Setting, a: Setup, b: Setup) -> Bool {
  claim result == differs_only_in(setting, a, b)

  a != b and a.with_value(setting, b.get(setting)) == b
}

pub fn choice_in(setup: Setup, setting: Setting) -> Choice {
  Choice { setting, option: setup.get(setting) }
}

pub spec fn contains(setup: Setup, pair: Pair) -> Bool {
  setup.get(pair.first.setting) == pair.first.option
    and setup.get(pair.second.setting) == pair.second.option
}

pub const setting_pairs: [(Setting, Setting); 10] = [
  (:phone, :language),
  (:phone, :graphics),
  (:phone, :network),
  (:phone, :account),
  (:language, :graphics),
  (:language, :network),
  (:language, :account),
  (:graphics, :network),
  (:graphics, :account),
  (:network, :account),
]

pub fn pairs_in(setup: Setup) -> [Pair; 10] {
  claim every pair: Pair { result.has(pair) == contains(setup, pair) }

  PerSetting { phone, language, graphics, network, account } =
    per_setting(setting => choice_in(setup, setting))
  [
    pair_of(phone, language),
    pair_of(phone, graphics),
    pair_of(phone, network),
    pair_of(phone, account),
    pair_of(language, graphics),
    pair_of(language, network),
    pair_of(language, account),
    pair_of(graphics, network),
    pair_of(graphics, account),
    pair_of(network, account),
  ]
}

pub fn Choice.as_combination(self) -> Combination { no_options.with_value(@setting, @option) }

pub fn Pair.as_combination(self) -> Combination {
  @first.as_combination().with_value(@second.setting, @second.option)
}
