// These tests break each rule in `State.rules` on purpose. The routes never do, so nothing else
// would notice if a rule were weakened or removed.
import ./runs { Status }
import ./samples

fn plan_led_by(lead: Str) -> Plan {
  Plan {
    name: "Launch",
    lead,
    space: samples.space([2, 2, 2, 2, 2], [samples.pair(:language, 1, :account, 1)]),
  }
}

fn State.put_plan(edit self, id: Str, lead: Str) { @plans.put(id, Private(id, plan_led_by(lead))) }

fn State.put_tester(edit self, member: Str) {
  @testers.put(("p", member), Private("p", Tester { name: member, phones: [0] }))
}

fn State.put_run(edit self, number: Int, tester: Str, run: Run) {
  record = RunRecord { run, tester, tester_name: tester, claimed_at: Moment.epoch() }
  @runs.put(("p", number), Private("p", record))
}

fn pending(options: [u8; 5]) -> Run { Run { setup: samples.setup(options) } }

// Lea leads plan "p", and Tom tests it.
fn small_plan() -> State {
  var state = State {}
  state.put_plan("p", "lea")
  for member in ["lea", "tom"] { state.put_tester(member) }
  state
}

fn open_to_join() -> State {
  var state = small_plan()
  state.set_code("p", "the code")
  state
}

// Returns whether the rules let `user_id` make this edit.
fn accepts(before: State, user_id: Str, make_edit: fn(edit State)) -> Bool {
  var after = copy before, tx = saved_state.fake_tx(user_id, Moment.epoch())
  make_edit(edit after)
  saved_state.run_rules(before, after, edit tx)
  tx.broken_rule is none
}

test "only its lead changes a plan" {
  expect accepts(small_plan(), "tom", state => state.put_plan("q", "tom"))
  expect not accepts(small_plan(), "tom", state => state.put_plan("q", "lea"))
  expect not accepts(small_plan(), "tom", state => state.put_plan("p", "tom"))
  expect not accepts(small_plan(), "tom", state => state.plans.remove("p"))
}

test "testers join by themselves, and only the lead changes another" {
  expect accepts(open_to_join(), "eve", state => state.put_tester("eve"))
  expect accepts(small_plan(), "lea", state => state.testers.remove(("p", "tom")))
  expect not accepts(open_to_join(), "lea", state => state.put_tester("eve"))
  expect not accepts(small_plan(), "tom", state => state.testers.remove(("p", "lea")))
}

test "only the lead makes a join code" {
  expect accepts(small_plan(), "lea", state => state.join_codes.put("p", [0; 32]))
  expect not accepts(small_plan(), "tom", state => state.join_codes.put("p", [0; 32]))
}

test "joining needs a join code, and leaving ends it" {
  expect not accepts(small_plan(), "eve", state => state.put_tester("eve"))
  expect accepts(open_to_join(), "tom", state => state.remove_tester("p", "tom"))
  expect not accepts(open_to_join(), "tom", state => state.testers.remove(("p", "tom")))
}

test "only someone in a plan changes its rows" {
  expect accepts(open_to_join(), "tom", state => state.join_codes.remove("p"))
  expect not accepts(open_to_join(), "eve", state => state.join_codes.remove("p"))

  // The other rules would let each of these through.
  var before = small_plan()
  before.put_run(1, "eve", pending([0; 5]))
  before.testers.remove(("p", "lea"))
  expect not accepts(before, "eve", state => state.put_run(1, "eve", Run {
    ..pending([0; 5]),
    status: :passed,
  }))

  before.runs.remove(("p", 1))
  expect not accepts(before, "lea", state => state.put_space(samples.space([3; 5], [])))
  expect not accepts(before, "lea", state => state.remove_tester("p", "tom"))
}

test "a member leads at most 100 plans" {
  expect accepts(small_plan(), "lea", state => for i in 1..100 { state.put_plan("{i}", "lea") })
  expect not accepts(small_plan(), "lea", state => for i in 1..101 { state.put_plan("{i}", "lea") })
}

test "a plan has at most 1,000 testers" {
  var before = open_to_join()
  for i in 2..999 { before.put_tester("{i}") }
  expect accepts(before, "eve", state => state.put_tester("eve"))

  before.put_tester("una")
  expect not accepts(before, "eve", state => state.put_tester("eve"))
}

test "a pending run has an allowed setup, on a phone that its tester has" {
  expect accepts(small_plan(), "tom", state => state.put_run(1, "tom", pending([0, 1, 0, 0, 0])))
  expect not accepts(small_plan(), "tom", state => state.put_run(1, "tom", pending([
    0, 1, 0, 0, 1,
  ])))
  expect not accepts(small_plan(), "tom", state => state.put_run(1, "tom", pending([
    0, 2, 0, 0, 0,
  ])))
  expect not accepts(small_plan(), "tom", state => state.put_run(1, "tom", pending([
    1, 0, 0, 0, 0,
  ])))
  expect not accepts(small_plan(), "eve", state => state.put_run(1, "eve", pending([
    0, 0, 0, 0, 0,
  ])))
}

test "a plan has at most 100,000 runs" {
  passed = Run { ..pending([0; 5]), status: :passed }
  var before = small_plan()
  before.put_run(99_999, "tom", passed)
  expect accepts(before, "tom", state => state.put_run(100_000, "tom", pending([0; 5])))

  before.put_run(100_000, "tom", passed)
  expect not accepts(before, "tom", state => state.put_run(100_001, "tom", pending([0; 5])))
}

test "a plan's runs are numbered from 1, without gaps" {
  var before = small_plan()
  expect not accepts(before, "tom", state => state.put_run(each(-1, 0, 2), "tom", pending([0; 5])))

  before.put_run(1, "lea", pending([0; 5]))
  expect accepts(before, "tom", state => state.put_run(2, "tom", pending([0; 5])))
  expect not accepts(before, "tom", state => state.put_run(3, "tom", pending([0; 5])))
}

// Whether Tom may save a follow-up that changes the language, when run 1 is `first`.
fn may_follow(first: Run, failure: Int, options: [u8; 5]) -> Bool {
  var before = small_plan()
  before.put_run(1, "lea", first)
  follow_up = Run { ..pending(options), follows: FollowUp { failure, setting: :language } }
  accepts(before, "tom", state => state.put_run(2, "tom", follow_up))
}

test "a follow-up differs in exactly one option from an open failure" {
  failed = Run { ..pending([0; 5]), status: :failed }
  expect may_follow(failed, 1, [0, 1, 0, 0, 0])
  expect not may_follow(failed, 1, each([0, 0, 0, 0, 0], [0, 0, 1, 0, 0], [0, 1, 1, 0, 0]))
  for missing in [0, 2, 3] { expect not may_follow(failed, missing, [0, 1, 0, 0, 0]) }
  for first in [
    Run { ..failed, status: :pending },
    Run { ..failed, status: :passed },
    Run { ..failed, is_closed: true },
    Run { ..failed, retests: 1 },
    Run { ..failed, follows: FollowUp { failure: 1, setting: :phone } },
  ] {
    expect not may_follow(first, 1, [0, 1, 0, 0, 0])
  }
}

test "a run ends once, and only its tester gives it a result" {
  run = pending([0; 5])
  passed = Run { ..run, status: :passed }
  expect not accepts(small_plan(), "tom", state => state.put_run(1, "tom", passed))
  expect not accepts(small_plan(), "lea", state => state.put_run(1, "tom", run))

  var before = small_plan()
  before.put_run(1, "tom", run)
  expect accepts(before, "tom", state => state.put_run(1, "tom", passed))
  expect not accepts(before, "lea", state => state.put_run(1, each("tom", "lea"), passed))
  expect not accepts(before, "tom", state => state.put_run(1, "tom", pending([0, 0, 1, 1, 1])))
  expect not accepts(before, "tom", state => state.runs.remove(("p", 1)))

  before.put_run(1, "tom", Run { ..run, status: :failed })
  expect not accepts(before, "tom", state => state.put_run(1, "tom", passed))
}

fn State.put_played(edit self, number: Int, run: Run, handed_out: Setup?) {
  record = RunRecord {
    run,
    tester: "tom",
    tester_name: "tom",
    claimed_at: Moment.epoch(),
    handed_out,
  }

  @runs.put(("p", number), Private("p", record))
}

fn passed_on(options: [u8; 5]) -> Run { Run { ..pending(options), status: :passed } }

test "a played setup is allowed, and on a phone that its tester has" {
  claimed = pending([0; 5])
  var before = small_plan()
  before.put_run(1, "tom", claimed)
  expect accepts(
    before,
    "tom",
    state => state.put_played(1, passed_on([0, 1, 1, 0, 0]), claimed.setup),
  )
  other = passed_on(each([0, 1, 0, 0, 1], [0, 2, 0, 0, 0], [1, 0, 0, 0, 0]))
  expect not accepts(before, "tom", state => state.put_played(1, other, claimed.setup))
}

test "a setup only changes with its tester's result, which keeps what was handed out" {
  (claimed, played) = (pending([0; 5]), passed_on([0, 1, 0, 0, 0]))
  expect not accepts(small_plan(), "tom", state => state.put_played(1, claimed, played.setup))

  var before = small_plan()
  before.put_run(1, "tom", claimed)
  expect accepts(before, "tom", state => state.put_played(1, played, claimed.setup))
  expect not accepts(before, "lea", state => state.put_played(1, played, claimed.setup))
  for run in [
    Run { ..played, status: :pending },
    Run { ..played, status: :withdrawn },
    Run { ..played, build: 1 },
    Run { ..played, setup: claimed.setup },
  ] {
    expect not accepts(before, "tom", state => state.put_played(1, run, claimed.setup))
  }

  for handed_out in [none, some(played.setup)] {
    expect not accepts(before, "tom", state => state.put_played(1, played, handed_out))
  }
}

// Whether Tom may end `claimed` as `played`, when run 1 has failed.
fn may_play(claimed: Run, played: Run) -> Bool {
  var before = small_plan()
  before.put_space(samples.space([3; 5], []))
  before.put_run(1, "lea", Run { ..pending([0; 5]), status: :failed, listed_in: 1 })
  before.put_run(2, "tom", claimed)
  accepts(before, "tom", state => state.put_played(2, played, claimed.setup))
}

test "a run that's played differently is a follow-up only if it still fits, and is never a retest" {
  follows = FollowUp { failure: 1, setting: :language }
  follow_up = Run { ..pending([0, 1, 0, 0, 0]), follows }
  fitting = Run { ..passed_on([0, 2, 0, 0, 0]), follows }
  expect may_play(follow_up, fitting) and not may_play(pending([0, 1, 0, 0, 0]), fitting)
  other = passed_on(each([0, 0, 0, 0, 0], [0, 0, 1, 0, 0], [0, 1, 1, 0, 0]))
  expect may_play(follow_up, other) and not may_play(follow_up, Run { ..other, follows })

  (retest, played) = (Run { ..pending([0; 5]), retests: 1 }, passed_on([0, 1, 0, 0, 0]))
  expect may_play(retest, played) and not may_play(retest, Run { ..played, retests: 1 })
}

test "a reported run keeps its setup and what was handed out" {
  (claimed, other) = (samples.setup([0; 5]), samples.setup([0, 0, 1, 0, 0]))
  failed = Run { ..pending([0, 1, 0, 0, 0]), status: :failed }
  resolved = Run { ..failed, is_closed: true }
  var before = small_plan()
  before.put_played(1, failed, claimed)
  expect accepts(before, "lea", state => state.put_played(1, resolved, claimed))
  (member, run) = each(("tom", failed), ("lea", resolved))
  for handed_out in [none, some(other)] {
    expect not accepts(before, member, state => state.put_played(1, run, handed_out))
  }

  expect not accepts(
    before,
    member,
    state => state.put_played(1, Run { ..run, setup: other }, claimed),
  )
}

test "a tester can't keep a pending run without its phone" {
  var before = small_plan()
  before.put_run(1, "tom", pending([0; 5]))
  expect not accepts(before, "lea", state => state.testers.remove(("p", "tom")))
  expect not accepts(before, "tom", state => state.testers.put(("p", "tom"), Private("p", Tester {
    name: "tom",
    phones: [1],
  })))
}

test "only the lead resolves a failure, or withdraws another's run" {
  run = pending([0; 5])
  var before = small_plan()
  before.put_run(1, "tom", run)
  withdrawn = Run { ..run, status: :withdrawn }
  expect accepts(before, "lea", state => state.put_run(1, "tom", withdrawn))
  expect not accepts(before, "eve", state => state.put_run(1, "tom", withdrawn))

  before.put_run(1, "tom", Run { ..run, status: :failed })
  resolved = Run { ..run, status: :failed, is_closed: true }
  expect accepts(before, "lea", state => state.put_run(1, "tom", resolved))
  expect not accepts(before, "tom", state => state.put_run(1, "tom", resolved))
  expect not accepts(before, "lea", state => state.put_run(1, "tom", Run {
    ..resolved,
    status: :passed,
  }))
}

fn State.put_space(edit self, take space: Space) {
  @plans.put("p", Private("p", Plan { name: "Launch", lead: "lea", space }))
}

test "a revised plan keeps its options, and still allows its pending runs" {
  var before = small_plan()
  before.put_run(1, "tom", pending([0; 5]))
  clash = samples.pair(:phone, 0, :network, 0)
  expect accepts(before, "lea", state => state.put_space(samples.space([3, 2, 2, 2, 2], [])))
  expect not accepts(before, "lea", state => state.put_space(samples.space([2, 1, 2, 2, 2], [])))
  expect not accepts(before, "lea", state => state.put_space(samples.space([2; 5], [clash])))
}

fn State.put_build(edit self, number: Int, build: Build) {
  @builds.put(("p", number), Private("p", build))
}

test "only the lead adds a build, and it never changes" {
  var before = small_plan()
  before.put_build(1, Build { name: "1.1" })
  next = Build { name: "1.2" }
  expect accepts(before, "lea", state => state.put_build(2, next))
  expect not accepts(before, "tom", state => state.put_build(2, next))
  expect not accepts(before, "lea", state => state.put_build(each(0, 1, 3), next))
  expect not accepts(before, "lea", state => state.builds.remove(("p", 1)))
}

test "a plan has at most 1,000 builds" {
  var before = small_plan()
  before.put_build(999, Build { name: "999" })
  expect accepts(before, "lea", state => state.put_build(1_000, Build { name: "1000" }))

  before.put_build(1_000, Build { name: "1000" })
  expect not accepts(before, "lea", state => state.put_build(1_001, Build { name: "1001" }))
}

test "a new run is on the newest build, and stays on it" {
  var before = small_plan()
  for number in 1..=2 { before.put_build(number, Build { name: "1.{number}" }) }
  run = Run { ..pending([0; 5]), build: 2 }
  expect accepts(before, "tom", state => state.put_run(1, "tom", run))
  for build in [0, 1, 3] {
    expect not accepts(before, "tom", state => state.put_run(1, "tom", Run { ..run, build }))
  }

  before.put_run(1, "tom", Run { ..run, build: 1 })
  expect not accepts(before, "tom", state => state.put_run(1, "tom", run))
}

// Whether Lea may add build 2 with these fixes, and change run 1 from `was` to be listed in
// `listing`.
fn may_list(was: Run, take fixes: Fixes, listing: Int?) -> Bool {
  var before = small_plan()
  before.put_run(1, "tom", was)
  before.put_build(1, Build { name: "1.1", fixes: [1] })
  accepts(before, "lea", state => {
    state.put_build(2, Build { name: "1.2", fixes })
    state.put_run(1, "tom", Run { ..was, listed_in: listing })
  })
}

test "a new build lists the open failures in its fixes, and no others" {
  failed = Run { ..pending([0; 5]), status: :failed }
  listed = Run { ..failed, listed_in: 1 }
  expect may_list(each(failed, listed), [1], 2) and may_list(listed, [], 1)
  expect not may_list(listed, [1], 1) and not may_list(failed, [1, 2], 2)
  expect not may_list(failed, [], each(1, 2)) and not may_list(listed, [], none)
  for was in [pending([0; 5]), Run { ..failed, is_closed: true }, Run { ..failed, retests: 1 }] {
    expect not may_list(was, [1], 2)
  }
}

// Whether Tom may save `retest`, when run 1 is `first`.
fn may_retest(first: Run, retest: Run) -> Bool {
  var before = small_plan()
  before.put_run(1, "lea", first)
  before.put_build(1, Build { name: "1.1", fixes: [1] })
  accepts(before, "tom", state => state.put_run(2, "tom", retest))
}

test "a retest has the setup of an open failure that was listed" {
  listed = Run { ..pending([0; 5]), status: :failed, listed_in: 1 }
  retest = Run { ..pending([0; 5]), retests: 1, build: 1 }
  expect may_retest(listed, retest)
  expect not may_retest(listed, Run { ..retest, setup: samples.setup([0, 1, 0, 0, 0]) })
  expect not may_retest(listed, Run { ..retest, retests: each(0, 2, 3) })
  expect not may_retest(Run { ..listed, listed_in: none }, retest)
  expect not may_retest(Run { ..listed, is_closed: true }, retest)
}

// Whether Tom may close run 1, which build 2 listed, as he gives `retest` this status. That also
// withdraws Lea's follow-up.
fn may_fix(retest: Run, status: Status, fixed_by: Int?) -> Bool {
  listed = Run { ..pending([0; 5]), status: :failed, listed_in: 2 }
  follow_up = Run {
    ..pending([0, 1, 0, 0, 0]),
    follows: FollowUp { failure: 1, setting: :language },
  }

  var before = small_plan()
  before.put_run(1, "lea", listed)
  before.put_run(2, "lea", follow_up)
  before.put_run(3, "tom", retest)
  expect not accepts(before, "tom", state => state.put_run(2, "lea", Run {
    ..follow_up,
    status: :withdrawn,
  }))

  accepts(before, "tom", state => {
    state.put_run(1, "lea", Run { ..listed, is_closed: true, fixed_by })
    state.put_run(2, "lea", Run { ..follow_up, status: :withdrawn })
    state.put_run(3, "tom", Run { ..retest, status })
  })
}

test "a failure is fixed by a retest that passes since its latest listing" {
  retest = Run { ..pending([0; 5]), retests: 1, build: 2 }
  for build in [2, 3] { expect may_fix(Run { ..retest, build }, :passed, 3) }
  for status in [Status.pending, :failed, :withdrawn] { expect not may_fix(retest, status, 3) }
  expect not may_fix(retest, :passed, none) and not may_fix(retest, :passed, 4)
  for other in [
    Run { ..retest, build: 1 },
    Run { ..retest, retests: none },
    Run { ..retest, setup: samples.setup([0, 1, 0, 0, 0]) },
  ] {
    expect not may_fix(other, :passed, 3)
  }
}

// Run 1 is a failure that build 2 listed, run 2 is its failed follow-up, and run 3 is its retest.
fn with_failed_follow_up() -> State {
  follows = FollowUp { failure: 1, setting: :language }
  var state = small_plan()
  state.put_run(1, "lea", Run { ..pending([0; 5]), status: :failed, listed_in: 2 })
  state.put_run(2, "lea", Run { ..pending([0, 1, 0, 0, 0]), status: :failed, follows })
  state.put_run(3, "tom", Run { ..pending([0; 5]), retests: 1, build: 2 })
  state
}

fn State.edit_run(edit self, number: Int, change: fn(edit Run)) {
  stored = @runs.get(("p", number)) else panic("the run exists")
  var record = copy (stored.read(private_rows.read_as("p")) else panic("it's the plan's"))
  change(edit record.run)
  @runs.put(("p", number), Private("p", record))
}

fn State.close_first_run(edit self, fixed_by: Int?) {
  @edit_run(3, run => run.status = if fixed_by is none { :withdrawn } else { :passed })
  @edit_run(1, run => run = Run { ..run, is_closed: true, fixed_by })
}

fn may_promote(member: Str, fixed_by: Int?, change: fn(edit Run)) -> Bool {
  accepts(with_failed_follow_up(), member, state => {
    state.close_first_run(fixed_by)
    state.edit_run(2, change)
  })
}

test "a follow-up is only promoted as its failure is fixed, and gets that failure's listing" {
  expect may_promote("tom", 3, run => run.listed_in = 2)
  for other in [1, 3] {
    expect not may_promote("tom", 3, run => run.listed_in = other)
  }

  expect not may_promote("tom", 3, run => run = Run { ..run, listed_in: 2, is_closed: true })
  expect may_promote("lea", none, _ => {})
    and not may_promote("lea", none, run => run.listed_in = 2)

  var before = with_failed_follow_up()
  if each(false, true) { before.close_first_run(3) }
  expect not accepts(before, "lea", state => state.edit_run(2, run => run.listed_in = 2))
  expect not accepts(before, "lea", state => {
    state.put_build(1, Build { name: "1.1", fixes: [2] })
    state.edit_run(2, run => run.listed_in = 1)
  })
}
