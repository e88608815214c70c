// The stored data, and the rules that every change to it follows.
part invariants, membership

import error
import json { Json }
import sha256
import server/private_rows { Private, Reader }
import server/saved_state { Tx }
import server/store
import ./failures
import ./runs { FollowUp, Run }
import ./search
import ./setups { Setup }
import ./spaces { Name, Space }

pub data Plan { name: Name, lead: Text, space: Space }

// A member's place in a plan. The lead has one too, and may test like anyone else.
pub data Tester { name: Text, phones: List<u8> = [] }

pub type Note = Text where it.char_count() <= 2_000

// The tester's name is kept here, since they may leave the plan.
pub data RunRecord {
  run: Run,
  tester: Text,
  tester_name: Text,
  claimed_at: Moment,
  ended_at: Moment? = none,
  note: Note? = none,
  handed_out: Setup? = none,  // The setup that was claimed, if another was played.
}

// The numbers of the failures that a build says it fixes.
pub type Fixes = List<Int> where it.size <= 1_000, "must have at most 1,000 run numbers"

// A build of the game, as the lead announced it.
pub data Build is Json { name: Name, fixes: Fixes = [], start_over: Bool = false }

pub data PlanIndexes { lead: store.Index<Text> }

pub PlanIndexes is store.Indexes<Text, Private<Plan>> {
  fn add_keys(edit self, _id: Text, stored: Private<Plan>) {
    @lead.add(stored.read_for_index(@lead).lead)
  }
}

pub data TesterIndexes { member: store.Index<Text> }

pub TesterIndexes is store.Indexes<(Text, Text), Private<Tester>> {
  fn add_keys(edit self, key: (Text, Text), _stored: Private<Tester>) { @member.add(key.1) }
}

// Pending runs, by plan, tester and phone. A tester holds at most one on each phone.
// `evidence` has the failed follow-ups that aren't failures themselves, by plan and failure.
pub data RunIndexes { pending: store.Index<(Text, Text, u8)>, evidence: store.Index<(Text, Int)> }

pub RunIndexes is store.Indexes<(Text, Int), Private<RunRecord>> {
  fn add_keys(edit self, key: (Text, Int), stored: Private<RunRecord>) {
    RunRecord { run, tester, .. } = stored.read_for_index(@pending)
    if run.status == :pending { @pending.add_unique((key.0, tester, run.setup.phone)) }
    if run.evidence_for() is some(failure) { @evidence.add((key.0, failure)) }
  }
}

// Builds by plan and name, and those that start over by plan.
pub data BuildIndexes { name: store.Index<(Text, Text)>, start_over: store.Index<Text> }

pub BuildIndexes is store.Indexes<(Text, Int), Private<Build>> {
  fn add_keys(edit self, key: (Text, Int), stored: Private<Build>) {
    build = stored.read_for_index(@name)
    @name.add_unique((key.0, build.name))
    if build.start_over { @start_over.add(key.0) }
  }
}

// The owner of every private row is its plan's id.
pub type State {
  pub plans: store.Table<Text, Private<Plan>, store.InMemory, PlanIndexes> = store.Table(),
  // By plan and member.
  pub readonly testers: store.Table<(Text, Text), Private<Tester>, store.InMemory, TesterIndexes> =
    store.Table(),
  // By plan and number.
  pub runs: store.Table<(Text, Int), Private<RunRecord>, store.InMemory, RunIndexes> =
    store.Table(),
  // By plan and number, which counts from 1.
  pub builds: store.Table<(Text, Int), Private<Build>, store.InMemory, BuildIndexes> =
    store.Table(),
  // The SHA-256 hash of each plan's join code, if it has one.
  join_codes: store.Table<Text, [u8; 32]> = store.Table(),
}

pub State is store.Tables

pub const database = saved_state.Database<State>.new()

// What's in a row, whoever owns it. Only claims can call this.
pub spec fn inside<T: Copy>(stored: Private<T>?) -> T? {
  row = try stored
  copy row.read(private_rows.read_as(row.owner))
}

// Returns none if the plan doesn't exist.
pub fn State.plan(self, reader: Reader) -> Plan? { (try @plans.get(reader.owner)).read(reader) }

fn State.lead(self, reader: Reader) -> Text? {
  claim result
    == if @plans.row(reader.owner)?.owner == reader.owner {
      inside(@plans.row(reader.owner))?.lead
    } else {
      none
    }

  try @plans.read(reader.owner, stored => copy stored.read(reader)?.lead)
}

pub spec fn State.is_newest_build(self, plan: Str, build: Int) -> Bool {
  (build == 0 or (build > 0 and @builds.row((plan, build)) is not none)) and every number: Int {
    if @builds.row((plan, number)) is not none { number <= build }
  }
}

// Returns the number of the plan's newest build, or 0 if it has none.
pub fn State.newest_build(self, plan: Str) -> Int {
  claim @is_newest_build(plan, result)

  @builds.all().under(plan).after((plan, 0)).reversed().limit(1).keys().first()?.1 else 0
}

pub spec fn State.starts_over_at(self, plan: Str, number: Int) -> Bool {
  inside(@builds.row((plan, number)))?.start_over == true
}

// Returns the number of the plan's latest build that starts over, or 0 if none does.
pub fn State.latest_start(self, plan: Str) -> Int {
  claim @starts_over_at(plan, result)
    or (result == 0 and every number: Int { not @starts_over_at(plan, number) })
  claim every number: Int {
    if @starts_over_at(plan, number) { number <= result }
  }

  @builds.all_with_key(it => it.start_over, plan).reversed().limit(1).keys().first()?.1 else 0
}

pub spec fn State.differs_only_in_runs(self, earlier: State) -> Bool {
  identical(self, State { ..earlier, runs: @runs })
}

pub fn State.save_run(edit self, plan: Str, number: Int, record: RunRecord) {
  @runs.put((plan, number), Private(plan, record))
}

pub spec fn is_pending(row: Private<RunRecord>?) -> Bool { inside(row)?.run.status == :pending }

// Returns the keys of a plan's pending runs.
pub fn State.pending_runs(self, plan: Str) -> List<(Text, Int)> {
  claim every key in result { key.0 == plan }
  claim every key in result { is_pending(@runs.row(key)) }
  claim every key: (Text, Int) {
    if key.0 == plan and is_pending(@runs.row(key)) { result.has(key) }
  }

  @runs.all_by(it => it.pending).under(plan).keys()
}

// Returns the numbers of a failure's failed follow-ups, unless they're failures themselves.
pub fn State.failed_follow_ups(self, plan: Str, failure: Int) -> List<Int> {
  claim every number: Int {
    result.has(number) == (inside(@runs.row((plan, number)))?.run.evidence_for() == failure)
  }

  @runs.all_with_key(it => it.evidence, (plan, failure)).keys().map(key => key.1)
}

fn State.all_pending(self, reader: Reader, is_fine: pure fn(RunRecord) -> Bool) -> Bool {
  claim result == every key: (Text, Int) {
    if key.0 == reader.owner and is_pending(@runs.row(key)) {
      @runs.row(key)?.read(reader) is some(record) and is_fine(record)
    }
  }

  @pending_runs(reader.owner).all(key => {
    stored = @runs.get(key) else return false
    stored.read(reader) is some(record) and is_fine(record)
  })
}

fn State.allows(self, reader: Reader, record: RunRecord) -> Bool {
  @plans.read(reader.owner, stored => stored.read(reader)?.space.allows(record.run.setup) == true)
    == true
}

fn State.has_phone_for(self, reader: Reader, record: RunRecord) -> Bool {
  tester = @testers.get((reader.owner, record.tester)) else return false
  tester.read(reader)?.phones.has(record.run.setup.phone) == true
}

// `earlier` is none for a new run, and `member` is who makes the change.
fn is_next_step(earlier: RunRecord?, record: RunRecord, member: Str, is_lead: Bool) -> Bool {
  is_tester = record.tester == member
  Run { setup, status, follows, is_resolved, listed_in, fixed_by, .. } = record.run
  was = earlier
    else return is_tester
      and status == :pending
      and not is_resolved
      and listed_in is none
      and fixed_by is none
      and record.handed_out is none
  if was.run.evidence_for() is not none {
    return listed_in is not none
      and record == RunRecord { ..was, run: Run { ..was.run, listed_in } }
  }

  if was.run.status != :pending {
    marked = RunRecord { ..was, run: Run { ..was.run, is_resolved, listed_in, fixed_by } }
    return was.run.is_open_failure() and record == marked and (is_lead or fixed_by is not none)
  }

  if record.tester != was.tester { return false }
  if setup != was.run.setup {
    return is_tester
      and status is :passed | :failed
      and record.handed_out == was.run.setup
      and (follows is none or follows == was.run.follows)
      and record.run == Run { ..was.run, setup, status, follows, retests: none }
  }

  record.run == Run { ..was.run, status }
    and record.handed_out == was.handed_out
    and (is_tester or status == :withdrawn)
}

fn State.run(self, reader: Reader, number: Int) -> Run? {
  stored = try @runs.get((reader.owner, number))
  stored.read(reader)?.run
}

fn State.follows_a_failure(self, reader: Reader, run: Run, link: FollowUp) -> Bool {
  failed = @run(reader, link.failure) else return false
  failed.is_open_failure() and setups.changes_only(link.setting, failed.setup, run.setup)
}

fn State.repeats_a_listed_failure(self, reader: Reader, run: Run, failure: Int) -> Bool {
  failed = @run(reader, failure) else return false
  failed.is_open_failure()
    and failed.listed_in is not none
    and failed.setup == run.setup
    and run.follows is none
}

fn shows_fix(retest: Run, failure: Int, failed: Run) -> Bool {
  retest.status == :passed
    and retest.retests == failure
    and retest.setup == failed.setup
    and failed.listed_in is some(listing)
    and retest.build >= listing
}

fn State.lists(self, reader: Reader, build: Int, failure: Int) -> Bool {
  @builds.read((reader.owner, build), stored => stored.read(reader)?.fixes.has(failure) == true)
    == true
}

// If a retest has closed this failure since `earlier`, returns the build that last listed it.
fn State.listing_just_fixed(self, earlier: State, reader: Reader, failure: Int) -> Int? {
  closed = try @run(reader, failure)
  was_open = earlier.run(reader, failure)?.is_open_failure() == true
  if was_open and closed.fixed_by is not none { closed.listed_in } else { none }
}

pub State is saved_state.Stored {
  keeps_members = true

  fn rules(before: State, after: State, edit tx: Tx) {
    // A new table won't compile until it's listed here.
    State { plans, testers, runs, builds, join_codes } = after

    only_lead = plans.all_changes(before.plans, (id, _, row) => {
      reader = private_rows.read_as(id)
      lead = after.lead(reader)
      row?.owner == id and lead == tx.user_id and (before.lead(reader) else tx.user_id) == lead
    })

    kept_only_lead = tx.keeps_rule("only its lead changes a plan", only_lead)
    proved require kept_only_lead

    in_place = plans.all_changes(before.plans, (id, was, row) => {
      reader = private_rows.read_as(id)
      earlier = was?.read(reader) else return true
      row?.read(reader) is some(plan) and plan.space.keeps_options_of(earlier.space)
    })

    kept_in_place = tx.keeps_rule("an option keeps its name and its place", in_place)
    proved require kept_in_place

    by_self_or_lead = testers.all_changes(before.testers, ((id, member), was, _) => {
      is_lead = after.lead(private_rows.read_as(id)) == tx.user_id
      member == tx.user_id or (is_lead and was is not none)
    })

    kept_by_self_or_lead = tx.keeps_rule(
      "testers join by themselves, and only the lead changes another",
      by_self_or_lead,
    )
    proved require kept_by_self_or_lead

    codes_by_lead = join_codes.all_changes(before.join_codes, (id, _, code) => {
      code is none or after.lead(private_rows.read_as(id)) == tx.user_id
    })

    kept_codes_by_lead = tx.keeps_rule("only the lead makes a join code", codes_by_lead)
    proved require kept_codes_by_lead

    from_inside = plans.all_changes(
      before.plans,
      (id, was, _) => was is none or before.testers.has((id, tx.user_id)),
    )
      and runs.all_changes(before.runs, ((id, _), _, _) => before.testers.has((id, tx.user_id)))
      and builds.all_changes(before.builds, ((id, _), _, _) => before.testers.has((id, tx.user_id)))
      and join_codes.all_changes(
        before.join_codes,
        (id, _, _) => before.testers.has((id, tx.user_id)),
      )
      and testers.all_changes(
        before.testers,
        ((id, _), was, _) => was is none or before.testers.has((id, tx.user_id)),
      )

    kept_from_inside = tx.keeps_rule("only someone in a plan changes its rows", from_inside)
    proved require kept_from_inside

    by_code = testers.all_changes(before.testers, ((id, _), was, row) => {
      if was is none { return before.join_codes.has(id) or not before.plans.has(id) }
      row is not none or not join_codes.has(id)
    })

    kept_by_code = tx.keeps_rule("joining needs a join code, and leaving ends it", by_code)
    proved require kept_by_code

    can_be_run = runs.all_changes(before.runs, ((id, _), was, row) => {
      reader = private_rows.read_as(id)
      record = row?.read(reader) else return false
      is_replaced = was?.read(reader) is some(earlier) and earlier.run.setup != record.run.setup
      (record.run.status != :pending and not is_replaced)
        or (after.allows(reader, record) and after.has_phone_for(reader, record))
    })

    kept_can_be_run = tx.keeps_rule(
      "a pending or newly played setup is allowed, and on a phone that its tester has",
      can_be_run,
    )
    proved require kept_can_be_run

    // By the rule above, a new tester or plan has no runs from before.
    still_owned = testers.all_changes(before.testers, ((id, member), was, _) => {
      reader = private_rows.read_as(id)
      was is none
        or after.all_pending(
          reader,
          record => record.tester != member or after.has_phone_for(reader, record),
        )
    })

    kept_still_owned =
      tx.keeps_rule("a pending run goes when its phone or its tester does", still_owned)
    proved require kept_still_owned

    still_allowed = plans.all_changes(before.plans, (id, was, _) => {
      reader = private_rows.read_as(id)
      was is none or after.all_pending(reader, record => after.allows(reader, record))
    })

    kept_still_allowed =
      tx.keeps_rule("a pending run goes when one of its pairs is forbidden", still_allowed)
    proved require kept_still_allowed

    in_order = runs.all_changes(before.runs, ((id, _), was, row) => {
      reader = private_rows.read_as(id)
      record = row?.read(reader) else return false
      is_next_step(was?.read(reader), record, tx.user_id, is_lead: after.lead(reader) == tx.user_id)
    })

    kept_in_order =
      tx.keeps_rule("a run ends once, and only its tester gives it a result", in_order)
    proved require kept_in_order

    taken_back = runs.all_changes(before.runs, ((id, _), _, row) => {
      reader = private_rows.read_as(id)
      record = row?.read(reader) else return false
      record.run.status != :withdrawn
        or record.tester == tx.user_id
        or after.lead(reader) == tx.user_id
        or (record.run.subject() is some(failure)
          and after.run(reader, failure)?.is_resolved == true)
    })

    kept_taken_back = tx.keeps_rule(
      "only its tester or the lead withdraws a run, unless its failure is resolved",
      taken_back,
    )
    proved require kept_taken_back

    // `in_order` keeps a run's setup and link as they were saved, unless it's played differently.
    numbered = runs.all_changes(before.runs, ((id, number), was, _) => {
      was is not none or number == 1 or (number > 1 and runs.has((id, number - 1)))
    })

    kept_numbered = tx.keeps_rule("a plan's runs are numbered from 1, without gaps", numbered)
    proved require kept_numbered

    linked = runs.all_changes(before.runs, ((id, _), was, row) => {
      reader = private_rows.read_as(id)
      run = row?.read(reader)?.run else return false
      link = run.follows else return true
      was?.read(reader)?.run.setup == run.setup or after.follows_a_failure(reader, run, link)
    })

    kept_linked =
      tx.keeps_rule("a follow-up differs in exactly one option from an open failure", linked)
    proved require kept_linked

    announced = builds.all_changes(before.builds, ((id, number), _, row) => {
      row?.owner == id
        and number == before.newest_build(id) + 1
        and after.lead(private_rows.read_as(id)) == tx.user_id
    })

    kept_announced = tx.keeps_rule("only the lead adds a build, and it never changes", announced)
    proved require kept_announced

    on_newest = runs.all_changes(before.runs, ((id, _), was, row) => {
      was is not none or row?.read(private_rows.read_as(id))?.run.build == after.newest_build(id)
    })

    kept_on_newest = tx.keeps_rule("a new run is on the newest build", on_newest)
    proved require kept_on_newest

    listed = builds.all_changes(before.builds, ((id, number), _, row) => {
      reader = private_rows.read_as(id)
      build = row?.read(reader) else return false
      build.fixes.all(failure => {
        after.run(reader, failure) is some(run)
          and run.is_open_failure()
          and run.listed_in == number
      })
    })
      and runs.all_changes(before.runs, ((id, number), was, row) => {
        reader = private_rows.read_as(id)
        listed_in = row?.read(reader)?.run.listed_in
        if listed_in == was?.read(reader)?.run.listed_in { return true }
        build = listed_in else return false
        if was?.read(reader)?.run.evidence_for() is some(failure) {
          return after.listing_just_fixed(before, reader, failure) == build
        }

        not before.builds.has((id, build)) and after.lists(reader, build, number)
      })

    kept_listed = tx.keeps_rule(
      "a new build lists just its fixes, and a failed follow-up inherits a fixed failure's listing",
      listed,
    )
    proved require kept_listed

    repeated = runs.all_changes(before.runs, ((id, _), was, row) => {
      reader = private_rows.read_as(id)
      run = row?.read(reader)?.run else return false
      failure = run.retests else return true
      was is not none or after.repeats_a_listed_failure(reader, run, failure)
    })

    kept_repeated =
      tx.keeps_rule("a retest has the setup of an open failure that was listed", repeated)
    proved require kept_repeated

    fixed = runs.all_changes(before.runs, ((id, number), was, row) => {
      reader = private_rows.read_as(id)
      run = row?.read(reader)?.run else return false
      if run.fixed_by == was?.read(reader)?.run.fixed_by { return true }
      retest = after.run(reader, run.fixed_by else return true) else return false
      run.is_resolved and shows_fix(retest, number, run)
    })

    tx.guard_rule("a failure is fixed by a retest that passes since its latest listing", fixed)
    if not tx.skips_proof {
      proved require if before.pending_retests_are_current() { fixed }
    }

    few_builds = builds.all_changes(before.builds, ((_, number), _, _) => number <= 1_000)
    tx.guard_rule(
      "a plan has at most 1,000 builds",
      few_builds,
      message: "The plan has too many builds.",
    )

    few_runs = runs.all_changes(before.runs, ((_, number), _, _) => number <= 100_000)
    tx.guard_rule(
      "a plan has at most 100,000 runs",
      few_runs,
      message: "The plan has too many runs.",
    )

    few_plans = plans.count_by(it => it.lead, tx.user_id) <= 100
    tx.guard_rule(
      "a member leads at most 100 plans",
      few_plans,
      message: "You lead too many plans.",
    )

    few_testers =
      testers.all_changes(before.testers, ((id, _), _, _) => testers.count_under(id) <= 1_000)
    tx.guard_rule(
      "a plan has at most 1,000 testers",
      few_testers,
      message: "The plan has too many testers.",
    )

    prove_invariants(before, after, tx)
  }
}
