// Small spaces and setups for the tests of the core.
import ./setups { Choice, Combination, Pair, Setting, Setup }
import ./spaces { Name, Space }

// Both take the settings in their order: phone, language, graphics, network and account.
pub fn setup(options: [u8; 5]) -> Setup { setups.per_setting(setting => options[Int(setting)]) }

pub fn space(sizes: [Int], forbidden: [Pair]) -> Space {
  names = setups.per_setting(
    setting => List.filled_by(sizes[Int(setting)], i => Name("{setting.name} {i}"))
  )
  Space { names, forbidden: Set.of(forbidden) }
}

pub fn pair(a: Setting, a_option: u8, b: Setting, b_option: u8) -> Pair {
  setups.pair_of(Choice { setting: a, option: a_option }, Choice { setting: b, option: b_option })
}

type Count = Int where 1 <= it <= 3
pub type Pick = u8 where it < 3
pub data Clash { a: Setting, a_option: Pick, b: Setting, b_option: Pick }

// A generated space. It's small enough to list every setup, and is often full of dead ends.
pub data Sample { sizes: [Count; 5], clashes: List<Clash> }

pub fn Sample.space(self) -> Space {
  sizes = @sizes.map(size => Int(size))
  space(sizes, pairs_of(@clashes, sizes))
}

pub fn pairs_of(clashes: [Clash], sizes: [Int]) -> List<Pair> {
  clashes.filter(clash => clash.a != clash.b).map(clash => {
    pair(
      clash.a,
      clash.a_option % u8(sizes[Int(clash.a)]),
      clash.b,
      clash.b_option % u8(sizes[Int(clash.b)]),
    )
  })
}

pub fn has_pair(candidate: Setup, wanted: Pair) -> Bool {
  [wanted.first, wanted.second].all(choice => candidate.get(choice.setting) == choice.option)
}

// Tries every mix of options, without the code under test.
pub fn allowed_setups(within: Space) -> List<Setup> {
  var mixes: List<[u8; 5]> = [[0; 5]]
  for setting in Setting.all {
    mixes = mixes.flat_map(mix => List.filled_by(within.names.get(setting).size, option => {
      var changed = mix
      changed[Int(setting)] = u8(option)
      changed
    }))
  }

  mixes.map(setup).filter(mix => not within.forbidden.any(forbidden => has_pair(mix, forbidden)))
}

// A generated combination of options.
pub data Picks { options: [Pick?; 5] }

pub const no_picks = Picks { options: [none; 5] }

// A combination that makes the game fail.
pub type Bug = Picks

pub fn Picks.combination(self) -> Combination {
  setups.per_setting(setting => some(u8(try @options[Int(setting)])))
}

pub fn Picks.is_in(self, candidate: Setup) -> Bool {
  Setting.all.all(
    setting => @options[Int(setting)] is none or @options[Int(setting)] == candidate.get(setting)
  )
}
