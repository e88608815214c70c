// A run is one setup that was handed to a tester, and what became of it. A plan's runs are numbered
// from 1, and are never removed. Everything that the service reports is worked out from them.
import ./setups { Setting, Setup }

// A run is `withdrawn` if it was given back or taken back before it had a result.
pub type Status = pending | passed | failed | withdrawn

// The number of the run that failed, and the one setting that its follow-up changes.
pub data FollowUp { failure: Int, setting: Setting }

// A run that neither follows nor retests a failure is called fresh. If one fails, it's a failure,
// which is open until it's resolved, by the lead or by a retest that passes. A passing retest hands
// its failure's listing on to each follow-up that failed, which makes that a failure too.
pub data Run {
  setup: Setup,  // Once it has a result, this is what was played.
  status: Status = :pending,
  follows: FollowUp? = none,
  is_resolved: Bool = false,
  build: Int = 0,  // The number of the newest build when it was claimed, or 0 if there was none.
  retests: Int? = none,  // The number of the failure that it repeats.
  listed_in: Int? = none,  // The number of the latest build that listed this failure as fixed.
  fixed_by: Int? = none,  // The number of the passing retest that resolved this failure.
}

pub fn Run.is_failure(self) -> Bool {
  @status == :failed and @retests is none and (@follows is none or @listed_in is not none)
}

pub fn Run.is_open_failure(self) -> Bool { @is_failure() and not @is_resolved }

// If this is a failed follow-up that isn't a failure of its own, returns its failure's number.
pub fn Run.evidence_for(self) -> Int? {
  if @status == :failed and @listed_in is none { @follows?.failure } else { none }
}

// Returns the number of the failure that this run retests or follows up.
pub fn Run.subject(self) -> Int? { @retests else @follows?.failure }
