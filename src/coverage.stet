// Where each pair stands. Nothing here is stored, so it can't disagree with the runs.
import json { Json }
import ./runs { Run, Status }
import ./setups { Pair }
import ./spaces { Space }

pub type Standing = covered | pending | untried | forbidden

// Returns the runs that count toward coverage, if the plan last started over at build `since`.
pub fn counted(runs: [Run], since: Int) -> List<Run> {
  claim every run: Run { result.has(run) == (runs.has(run) and run.build >= since) }

  runs.filter(run => run.build >= since)
}

spec fn was_in_run(runs: [Run], status: Status, pair: Pair) -> Bool {
  any run in runs { run.status == status and setups.contains(run.setup, pair) }
}

pub spec fn true_standing(space: Space, runs: [Run], pair: Pair) -> Standing {
  if space.forbidden.has(pair) or space.implied.has(pair) { return :forbidden }
  if was_in_run(runs, :passed, pair) { return :covered }
  if was_in_run(runs, :pending, pair) { :pending } else { :untried }
}

pub fn pairs_in_runs(runs: [Run], status: Status) -> Set<Pair> {
  claim every pair: Pair { result.has(pair) == was_in_run(runs, status, pair) }

  var pairs = Set<Pair>()
  for run in runs {
    if run.status == status { pairs.extend(setups.pairs_in(run.setup)) }
  }

  pairs
}

pub data Entry { pair: Pair, standing: Standing }

// Lists every pair of the space, with its standing.
pub fn standings(space: Space, runs: [Run]) -> List<Entry> {
  claim result
    == space.pairs().map(pair => Entry { pair, standing: true_standing(space, runs, pair) })

  passed = pairs_in_runs(runs, :passed)
  pending = pairs_in_runs(runs, :pending)
  space.pairs().map(pair => {
    standing: Standing = if space.forbidden.has(pair) or space.implied.has(pair) {
      :forbidden
    } else if passed.has(pair) {
      :covered
    } else if pending.has(pair) {
      :pending
    } else {
      :untried
    }

    Entry { pair, standing }
  })
}

pub fn untried_pairs(space: Space, runs: [Run]) -> List<Pair> {
  claim result == space.pairs().filter(pair => true_standing(space, runs, pair) == :untried)

  standings(space, runs).filter(entry => entry.standing == :untried).map(entry => entry.pair)
}

pub data Counts is Json { total: Int, covered: Int, pending: Int, untried: Int, forbidden: Int }

spec fn true_count(space: Space, runs: [Run], standing: Standing) -> Int {
  space.pairs().count(pair => true_standing(space, runs, pair) == standing)
}

pub fn count(space: Space, runs: [Run]) -> Counts {
  claim result.covered + result.pending + result.untried + result.forbidden == result.total
  claim result.total == spaces.pair_total(space)
  claim result.covered == true_count(space, runs, :covered)
  claim result.pending == true_count(space, runs, :pending)
  claim result.untried == true_count(space, runs, :untried)
  claim result.forbidden == true_count(space, runs, :forbidden)

  // Whatever else has happened, a lead isn't told that something works before anything has passed.
  claim if runs.all(run => run.status != :passed) { result.covered == 0 }

  entries = standings(space, runs)
  Counts {
    total: entries.size,
    covered: entries.count(entry => entry.standing == :covered),
    pending: entries.count(entry => entry.standing == :pending),
    untried: entries.count(entry => entry.standing == :untried),
    forbidden: entries.count(entry => entry.standing == :forbidden),
  }
}

// A pass from before the plan started over never vouches for a later build.
pub proof fn earlier_passes_cover_nothing(space: Space, runs: [Run], since: Int) {
  claim every entry in standings(space, counted(runs, since)) {
    if entry.standing == :covered {
      any run in runs {
        run.status == :passed and run.build >= since and setups.contains(run.setup, entry.pair)
      }
    }
  }
}
