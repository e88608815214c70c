// A run is one setup that was handed to a tester, and what became of it. A plan's runs are numbered
// from 1, and are never removed. Everything that the service reports is worked out from them.
//
// The other modules use these words as they're defined here:
// - A run is *fresh* unless it's a follow-up or a retest of a failure.
// - A *failure* is a fresh run that failed, or a promoted follow-up. Only a failure gets follow-ups
//   and retests, or one bug would breed runs without end.
// - A failure is *open* until it's *closed*. Either the lead *resolves* it, or a retest of it
//   passes, and then it's *fixed*.
// - A follow-up that failed is *evidence* for its failure, until it's promoted.
// - A retest only clears its own setup. So when a failure is fixed, its evidence is *promoted*:
//   each of those runs becomes a failure, which is listed by the same build and waits for its own
//   retest.
import server/store
import ./setups { Setting, Setup }

// A run is `withdrawn` if it was given back or taken back before it had a result.
pub type Status = pending | passed | failed | withdrawn

// The number of the run that failed, and the one setting that its follow-up changes.
pub data FollowUp { failure: Int, setting: Setting }

pub data Run {
  setup: Setup,  // Once it has a result, this is what was played.
  status: Status = :pending,
  follows: FollowUp? = none,
  is_closed: Bool = false,
  build: Int = 0,  // The number of the newest build when it was claimed, or 0 if there was none.
  retests: Int? = none,  // The number of the failure that it repeats.
  // The number of the latest build that listed this failure as fixed. A follow-up gets its
  // failure's as it's promoted, and nothing else is saved to mark that.
  listed_in: Int? = none,
  fixed_by: Int? = none,  // The number of the passing retest that closed this failure.
}

pub Run is store.Row { is_closed as "is_resolved" }  // That was its name when it was first saved.

// A build can only list a failure, so promotion is how a follow-up comes to be listed at all.
pub fn Run.is_promoted(self) -> Bool { @follows is not none and @listed_in is not none }

pub fn Run.is_failure(self) -> Bool {
  @status == :failed and @retests is none and (@follows is none or @is_promoted())
}

pub fn Run.is_open_failure(self) -> Bool { @is_failure() and not @is_closed }

// If this run is evidence for a failure, returns that failure's number.
pub fn Run.evidence_for(self) -> Int? {
  if @status == :failed and not @is_promoted() { @follows?.failure } else { none }
}

// Returns the number of the failure that this run retests or follows up.
pub fn Run.subject(self) -> Int? { @retests else @follows?.failure }
