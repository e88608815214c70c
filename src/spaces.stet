// A plan's space of setups: the options that the lead has listed, and the pairs that are forbidden.
import ./setups { Choice, Pair, PerSetting, Setting, Setup }

pub type Name = Text
  where 1 <= it.char_count() <= 80 and not it.is_blank(),
    "must have 1 to 80 characters, and not be blank"

pub type OptionNames = PerSetting<List<Name>>

// `forbidden` is the lead's list. `implied` is the other pairs that no allowed setup contains.
pub data Space { names: OptionNames, forbidden: Set<Pair>, implied: Set<Pair> = Set() }

pub fn Space.option_count(self, setting: Setting) -> Size { @names.get(setting).size }

pub spec fn is_allowed(space: Space, setup: Setup) -> Bool {
  opaque  // Proofs about stored runs only pass this along, and are quicker if they don't look in.
  (every setting: Setting { setup.get(setting) < space.names.get(setting).size })
    and every pair: Pair {
      not (space.forbidden.has(pair) and setups.contains(setup, pair))
    }
}

pub fn Space.allows(self, setup: Setup) -> Bool {
  claim result == is_allowed(self, setup)

  Setting.all.all(setting => setup.get(setting) < @option_count(setting))
    and not setups.pairs_in(setup).any(pair => @forbidden.has(pair))
}

pub spec fn has_variation(space: Space, setup: Setup, setting: Setting) -> Bool {
  any other: Setup {
    setups.differs_only_in(setting, setup, other) and is_allowed(space, other)
  }
}

// Returns whether changing just this setting can give an allowed setup.
pub fn Space.can_vary(self, setup: Setup, setting: Setting) -> Bool {
  claim result == has_variation(self, setup, setting)

  choices = @choices(setting)
  prove every other: Setup {
    if setups.differs_only_in(setting, setup, other) and is_allowed(self, other) {
      choices.has(setups.choice_in(other, setting))
        and other == setup.with_value(setting, other.get(setting))
    }
  }

  choices.any(choice => {
    choice.option != setup.get(setting) and @allows(setup.with_value(setting, choice.option))
  })
}

pub spec fn pair_total(space: Space) -> Int {
  PerSetting { phone, language, graphics, network, account } = space.names
  phone.size * (language.size + graphics.size + network.size + account.size)
    + language.size * (graphics.size + network.size + account.size)
    + graphics.size * (network.size + account.size)
    + network.size * account.size
}

pub spec fn is_listed(space: Space, choice: Choice) -> Bool {
  choice.option < space.names.get(choice.setting).size
}

pub fn Space.choices(self, setting: Setting) -> List<Choice> {
  claim result.size == @option_count(setting)
  claim every choice: Choice {
    result.has(choice) == (choice.setting == setting and is_listed(self, choice))
  }

  var choices = List<Choice>()
  for option in 0..@option_count(setting) {
    invariant every choice: Choice {
      choices.has(choice) == (choice.setting == setting and choice.option < option)
    }

    choices.push(Choice { setting, option: u8(option) })
  }

  choices
}

pub fn Space.all_choices(self) -> List<Choice> {
  claim every choice: Choice { result.has(choice) == is_listed(self, choice) }

  @choices(:phone)
    + @choices(:language)
    + @choices(:graphics)
    + @choices(:network)
    + @choices(:account)
}

pub fn Space.all_phones(self) -> List<u8> {
  claim every phone: u8 { result.has(phone) == (phone < @names.phone.size) }

  var phones = List<u8>()
  for next in 0..@names.phone.size { phones.push(u8(next)) }

  phones
}

// Lists each pair once, including those that are forbidden.
pub fn Space.pairs(self) -> List<Pair> {
  claim result.size == pair_total(self)
  claim every pair: Pair {
    result.has(pair) == (is_listed(self, pair.first) and is_listed(self, pair.second))
  }

  var pairs = List<Pair>()
  for (a, b) in setups.setting_pairs { pairs.append(@pairs_between(a, b)) }
  pairs
}

fn Space.pairs_between(self, a: Setting, b: Setting) -> List<Pair> {
  claim result.size == @option_count(a) * @option_count(b)
  claim every pair: Pair {
    result.has(pair)
      == (pair.first.setting == a
        and pair.second.setting == b
        and is_listed(self, pair.first)
        and is_listed(self, pair.second))
  }

  var pairs = List<Pair>()
  for option in 0..@option_count(a) {
    invariant pairs.size == option * @option_count(b)
    invariant every pair: Pair {
      pairs.has(pair)
        == (pair.first.setting == a
          and pair.second.setting == b
          and pair.first.option < option
          and is_listed(self, pair.second))
    }

    first = Choice { setting: a, option: u8(option) }
    pairs.append(@choices(b).map(second => Pair { first, second }))
  }

  pairs
}

// Runs and phones refer to options by position, so a revised plan has to keep each in its place.
pub fn Space.keeps_options_of(self, earlier: Space) -> Bool {
  claim result == every setting: Setting {
    every at, name in earlier.names.get(setting) {
      at < @names.get(setting).size and @names.get(setting)[at] == name
    }
  }

  Setting.all.all(setting => {
    kept = earlier.names.get(setting)
    @names.get(setting).first_items(kept.size) == kept
  })
}
