// Finds a setup greedily, a setting at a time. It backs up at a dead end, so it only gives up if
// there's no such setup at all.
import ./scopes { Scope }
import ./setups { Choice, Combination, Pair, Setting, Setup }
import ./spaces { Space }

// What is left to decide. The candidates are the options that still go with all that's chosen.
// `avoided` has what is left to choose of each combination that the setup could still complete.
type Draft { chosen: Combination, candidates: List<Choice>, avoided: Set<Combination> }
  claim every combination in @avoided {
    every setting: Setting {
      @chosen.get(setting) is none or combination.get(setting) is none
    }
  }

pub spec fn avoids(setup: Setup, avoided: Set<Combination>) -> Bool {
  every combination: Combination {
    not (avoided.has(combination) and setups.matches(setup, combination))
  }
}

fn left_to_avoid(avoided: Set<Combination>, choice: Choice) -> Set<Combination> {
  claim every rest in result {
    any whole in avoided { rest == whole.with_value(choice.setting, none) }
  }

  claim every setup: Setup {
    if setup.get(choice.setting) == choice.option {
      avoids(setup, result) == avoids(setup, avoided)
    }
  }

  var left = Set<Combination>()
  for combination in avoided {
    invariant every setup: Setup {
      if setup.get(choice.setting) == choice.option {
        avoids(setup, left)
          == every done in avoided { _rest.has(done) or not setups.matches(setup, done) }
      }
    }

    invariant every rest in left {
      any whole in avoided { rest == whole.with_value(choice.setting, none) }
    }

    if (combination.get(choice.setting) else choice.option) == choice.option {
      left.add(combination.with_value(choice.setting, none))
    }
  }

  left
}

spec fn Draft.is_open(self, setting: Setting) -> Bool { @chosen.get(setting) is none }

spec fn Draft.leads_to(self, space: Space, setup: Setup) -> Bool {
  avoids(setup, @avoided)
    and (every setting: Setting {
      match @chosen.get(setting) {
        some(option) => setup.get(setting) == option
        none => @candidates.has(setups.choice_in(setup, setting))
      }
    })
    and every pair: Pair {
      if setups.contains(setup, pair)
          and @is_open(pair.first.setting)
          and @is_open(pair.second.setting) {
        not space.forbidden.has(pair)
      }
    }
}

fn Draft.choose(self, space: Space, choice: Choice) -> Draft {
  claim if @is_open(choice.setting) and @candidates.has(choice) {
    every setup: Setup {
      result.leads_to(space, setup)
        == (@leads_to(space, setup) and setup.get(choice.setting) == choice.option)
    }
  }

  avoided = left_to_avoid(@avoided, choice)
  candidates = @candidates.filter(other => {
    other.setting != choice.setting
      and not space.forbidden.has(setups.pair_of(choice, other))
      and not avoided.has(other.as_combination())
  })

  Draft { chosen: @chosen.with_value(choice.setting, choice.option), candidates, avoided }
}

// The setting with the fewest candidates goes first, so that a dead end is met early.
fn Draft.next_setting(self) -> Setting? {
  claim match result {
    some(setting) => @is_open(setting)
    none => every setting: Setting { not @is_open(setting) }
  }

  Setting.all
    .filter(setting => @chosen.get(setting) is none)
    .min_by(setting => @candidates.count(choice => choice.setting == setting))
}

// allow(deep-input): each level decides one of the five settings.
fn Draft.complete(self, space: Space, worth: pure fn(Combination, Choice) -> Int) -> Setup? {
  claim terminates
  decreases Setting.all.count(setting => @chosen.get(setting) is none)
  claim match result {
    some(setup) => @leads_to(space, setup)
    none => every setup: Setup { not @leads_to(space, setup) }
  }

  if @avoided.has(setups.no_options) { return none }
  setting = @next_setting() else return setups.per_setting(
    setting => @chosen.get(setting) else panic("every setting is chosen")
  )

  var options = @candidates.filter(choice => choice.setting == setting)
  options.sort_by_int(choice => -worth(@chosen, choice))
  for tried, choice in options {
    invariant every setup: Setup {
      if @leads_to(space, setup) { not options[..tried].has(setups.choice_in(setup, setting)) }
    }

    if @choose(space, choice).complete(space, worth) is some(setup) { return setup }
  }

  none
}

spec fn is_usable(space: Space, scope: Scope, avoided: Set<Combination>, setup: Setup) -> Bool {
  spaces.is_allowed(space, setup) and scopes.fits(scope, setup) and avoids(setup, avoided)
}

pub spec fn is_answer(
  space: Space,
  scope: Scope,
  wanted: Pair,
  avoided: Set<Combination>,
  setup: Setup,
) -> Bool {
  is_usable(space, scope, avoided, setup) and setups.contains(setup, wanted)
}

// Only the wanted options suit their two settings, and only options in the scope.
fn suits(scope: Scope, wanted: Pair, choice: Choice) -> Bool {
  (choice.setting != wanted.first.setting or choice == wanted.first)
    and (choice.setting != wanted.second.setting or choice == wanted.second)
    and scope.has_choice(choice)
}

// Returns an allowed setup that contains `wanted`, fits the scope, and doesn't contain the
// whole of any avoided combination. At each step it prefers the option that is worth most beside
// those that it has already chosen.
pub fn find(
  space: Space,
  scope: Scope,
  wanted: Pair,
  avoided: Set<Combination>,
  worth: pure fn(Combination, Choice) -> Int,
) -> Setup? {
  claim match result {
    some(setup) => is_answer(space, scope, wanted, avoided, setup)
    none => every setup: Setup { not is_answer(space, scope, wanted, avoided, setup) }
  }

  candidates = space.all_choices().filter(choice => suits(scope, wanted, choice))
  prove every choice: Choice {
    candidates.has(choice) == (spaces.is_listed(space, choice) and suits(scope, wanted, choice))
  }

  draft = Draft { chosen: setups.no_options, candidates, avoided }

  // The answers are exactly what this draft leads to, so the rest follows from `complete`.
  prove every setup: Setup {
    draft.leads_to(space, setup) == is_answer(space, scope, wanted, avoided, setup)
  }

  draft.complete(space, worth)
}

// Returns the named options and the scope's others that go with them, or nothing if the names are
// already a dead end. That saves meeting the same dead end in thousands of searches.
pub fn options_left(space: Space, scope: Scope, avoided: Set<Combination>) -> Set<Choice> {
  claim every setup: Setup {
    if is_usable(space, scope, avoided, setup) {
      every setting: Setting { result.has(setups.choice_in(setup, setting)) }
    }
  }

  candidates = space.all_choices().filter(choice => scope.has_choice(choice))
  var draft = Draft { chosen: setups.no_options, candidates, avoided }
  for done, setting in Setting.all {
    invariant every other: Setting { Int(other) < done or draft.is_open(other) }
    invariant every setup: Setup {
      if is_usable(space, scope, avoided, setup) { draft.leads_to(space, setup) }
    }

    option = scope.named.get(setting) else continue
    named = Choice { setting, option }
    if not draft.candidates.has(named) { return Set() }
    draft = draft.choose(space, named)
  }

  left =
    draft.candidates + candidates.filter(choice => draft.chosen.get(choice.setting) is not none)
  prove every setup: Setup {
    if is_usable(space, scope, avoided, setup) {
      every setting: Setting { left.has(setups.choice_in(setup, setting)) }
    }
  }

  is_dead_end = draft.avoided.has(setups.no_options)
    or Setting.all.any(setting => not left.any(choice => choice.setting == setting))
  if is_dead_end { Set() } else { Set.of(left) }
}

spec fn is_impossible(space: Space, pair: Pair) -> Bool {
  every setup: Setup {
    not (spaces.is_allowed(space, setup) and setups.contains(setup, pair))
  }
}

// Whether `implied` has just the pairs that the space's forbidden ones rule out.
pub spec fn are_implied(space: Space, implied: Set<Pair>) -> Bool {
  every pair: Pair {
    implied.has(pair)
      == (spaces.is_listed(space, pair.first)
        and spaces.is_listed(space, pair.second)
        and not space.forbidden.has(pair)
        and is_impossible(space, pair))
  }
}

pub spec fn is_searched(space: Space) -> Bool { are_implied(space, space.implied) }

// Returns the pairs that the lead didn't forbid, but that no allowed setup contains.
pub fn implied_pairs(space: Space) -> Set<Pair> {
  // A pair that could be tested is never written off.
  claim every pair in result { is_impossible(space, pair) }
  claim are_implied(space, result)

  everything = Scope { phones: space.all_phones() }
  pairs = space.pairs()
  var implied = Set<Pair>(), possible = Set<Pair>()
  for done, pair in pairs {
    invariant every other: Pair {
      if possible.has(other) { not is_impossible(space, other) }
    }

    invariant every other: Pair {
      implied.has(other)
        == (pairs[..done].has(other)
          and not space.forbidden.has(other)
          and is_impossible(space, other))
    }

    if space.forbidden.has(pair) or possible.has(pair) { continue }
    match find(space, everything, pair, Set(), (_, _) => 0) {
      some(setup) => possible.extend(setups.pairs_in(setup))
      none => { implied.add(pair) }
    }
  }

  implied
}
