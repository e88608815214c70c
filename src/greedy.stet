// Builds a fresh setup that covers many untried pairs.
import ./coverage
import ./runs { Run }
import ./scopes { Scope }
import ./search
import ./setups { Choice, Combination, Pair, Setting, Setup }
import ./spaces { Space }
import ./suspicions { Suspicion }

// What a setup can gain. `demand` counts the untried pairs that each option is in.
data Gains { untried: Set<Pair>, doubtful: Set<Pair>, demand: Map<Choice, Int> }

fn gains_from(untried: [Pair], take doubtful: Set<Pair>) -> Gains {
  var demand = Map<Choice, Int>()
  for pair in untried {
    demand.increment(pair.first)
    demand.increment(pair.second)
  }

  Gains { untried: Set.of(untried), doubtful, demand }
}

fn Gains.demand_for(self, choice: Choice) -> Int { @demand.get(choice) else 0 }

// More than any option's demand, so that demand only breaks ties.
const worth_of_a_pair = 1_000

fn Gains.worth(self, chosen: Combination, choice: Choice) -> Int {
  var worth = @demand_for(choice)
  for setting in Setting.all {
    option = chosen.get(setting) else continue
    pair = setups.pair_of(choice, Choice { setting, option })
    if @doubtful.has(pair) {
      worth -= 4 * worth_of_a_pair  // A failure would cost all four pairs that this option can add.
    } else if @untried.has(pair) {
      worth += worth_of_a_pair
    }
  }

  worth
}

// The doubtful pairs go last, so that their follow-ups have time to clear or convict them.
fn Gains.urgency(self, pair: Pair) -> Int {
  if @doubtful.has(pair) { 0 } else { @demand_for(pair.first) + @demand_for(pair.second) }
}

pub spec fn is_useful(
  space: Space,
  runs: [Run],
  scope: Scope,
  avoided: Set<Combination>,
  setup: Setup,
) -> Bool {
  any pair in space.pairs() {
    coverage.true_standing(space, runs, pair) == :untried
      and search.is_answer(space, scope, pair, avoided, setup)
  }
}

// Starts from the untried pair whose options have the most left to try, and fills in the rest. It
// keeps clear of the combinations under suspicion, which would only fail again.
pub fn fresh_setup(space: Space, runs: [Run], scope: Scope, open: [Suspicion]) -> Setup? {
  // No run is wasted, and no tester is sent away while they could help.
  claim match result {
    some(setup) => is_useful(space, runs, scope, suspicions.to_avoid(open), setup)
    none => every setup: Setup {
      not is_useful(space, runs, scope, suspicions.to_avoid(open), setup)
    }
  }

  avoided = suspicions.to_avoid(open)
  usable = search.options_left(space, scope, avoided)
  var seeds = coverage.untried_pairs(space, runs)
  seeds.retain(pair => usable.has(pair.first) and usable.has(pair.second))
  gains = gains_from(seeds, suspicions.doubtful_pairs(open, runs))
  seeds.sort_by_int(pair => -gains.urgency(pair))
  for tried, seed in seeds {
    invariant every pair in seeds[..tried] {
      every setup: Setup { not search.is_answer(space, scope, pair, avoided, setup) }
    }

    found =
      search.find(space, scope, seed, avoided, (chosen, choice) => gains.worth(chosen, choice))
    if found is some(setup) { return setup }
  }

  none
}
