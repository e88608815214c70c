// A plan's space of setups: the options that the lead has listed, and the pairs that are forbidden.
import ./setups { Choice, Pair, PerSetting, Setting, Setup }

pub type Name = Text
  where 1 <= it.char_count() <= 80 and not it.is_blank(),
    "must have 1 to 80 characters, and not be blank"

pub type OptionNames = PerSetting<List<Name>>

pub data Space { names: OptionNames, forbidden: Set<Pair> }

pub fn Space.option_count(self, setting: Setting) -> Size { @names.get(setting).size }

pub spec fn is_allowed(space: Space, setup: Setup) -> Bool {
  (every setting: Setting { setup.get(setting) < space.names.get(setting).size })
    and every pair: Pair {
      not (space.forbidden.has(pair) and setups.contains(setup, pair))
    }
}

pub fn Space.allows(self, setup: Setup) -> Bool {
  claim result == is_allowed(self, setup)

  Setting.all.all(setting => setup.get(setting) < @option_count(setting))
    and not setups.pairs_in(setup).any(pair => @forbidden.has(pair))
}
