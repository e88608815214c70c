// The stored data, and the rules that every change to it follows.
part build_rules, failure_rules, invariants, membership, plan_rules, run_rules, tester_rules

import error
import json { Json }
import sha256
import server/private_rows { Private, Reader }
import server/saved_state { Tx }
import server/store
import ./failures
import ./runs { FollowUp, Run }
import ./search
import ./setups { Setup }
import ./spaces { Name, Space }

pub data Plan { name: Name, lead: Text, space: Space }

// A member's place in a plan. The lead has one too, and may test like anyone else.
pub data Tester { name: Text, phones: List<u8> = [] }

pub type Note = Text where it.char_count() <= 2_000

// The tester's name is kept here, since they may leave the plan.
pub data RunRecord {
  run: Run,
  tester: Text,
  tester_name: Text,
  claimed_at: Moment,
  ended_at: Moment? = none,
  note: Note? = none,
  handed_out: Setup? = none,  // The setup that was claimed, if another was played.
}

// The numbers of the failures that a build says it fixes.
pub type Fixes = List<Int> where it.size <= 1_000, "must have at most 1,000 run numbers"

// A build of the game, as the lead announced it.
pub data Build is Json { name: Name, fixes: Fixes = [], start_over: Bool = false }

pub data PlanIndexes { lead: store.Index<Text> }

pub PlanIndexes is store.Indexes<Text, Private<Plan>> {
  fn add_keys(edit self, _id: Text, stored: Private<Plan>) {
    @lead.add(stored.read_for_index(@lead).lead)
  }
}

pub data TesterIndexes { member: store.Index<Text> }

pub TesterIndexes is store.Indexes<(Text, Text), Private<Tester>> {
  fn add_keys(edit self, key: (Text, Text), _stored: Private<Tester>) { @member.add(key.1) }
}

// Pending runs, by plan, tester and phone. A tester holds at most one on each phone.
// `evidence` has the runs that are evidence for a failure, by plan and failure.
pub data RunIndexes { pending: store.Index<(Text, Text, u8)>, evidence: store.Index<(Text, Int)> }

pub RunIndexes is store.Indexes<(Text, Int), Private<RunRecord>> {
  fn add_keys(edit self, key: (Text, Int), stored: Private<RunRecord>) {
    RunRecord { run, tester, .. } = stored.read_for_index(@pending)
    if run.status == :pending { @pending.add_unique((key.0, tester, run.setup.phone)) }
    if run.evidence_for() is some(failure) { @evidence.add((key.0, failure)) }
  }
}

// Builds by plan and name, and those that start over by plan.
pub data BuildIndexes { name: store.Index<(Text, Text)>, start_over: store.Index<Text> }

pub BuildIndexes is store.Indexes<(Text, Int), Private<Build>> {
  fn add_keys(edit self, key: (Text, Int), stored: Private<Build>) {
    build = stored.read_for_index(@name)
    @name.add_unique((key.0, build.name))
    if build.start_over { @start_over.add(key.0) }
  }
}

// The owner of every private row is its plan's id.
pub type State {
  pub plans: store.Table<Text, Private<Plan>, store.InMemory, PlanIndexes> = store.Table(),
  // By plan and member.
  pub readonly testers: store.Table<(Text, Text), Private<Tester>, store.InMemory, TesterIndexes> =
    store.Table(),
  // By plan and number.
  pub runs: store.Table<(Text, Int), Private<RunRecord>, store.InMemory, RunIndexes> =
    store.Table(),
  // By plan and number, which counts from 1.
  pub builds: store.Table<(Text, Int), Private<Build>, store.InMemory, BuildIndexes> =
    store.Table(),
  // The SHA-256 hash of each plan's join code, if it has one.
  join_codes: store.Table<Text, [u8; 32]> = store.Table(),
}

pub State is store.Tables

pub const database = saved_state.Database<State>.new()

// What's in a row, whoever owns it. Only claims can call this.
pub spec fn inside<T: Copy>(stored: Private<T>?) -> T? {
  row = try stored
  copy row.read(private_rows.read_as(row.owner))
}

// Returns none if the plan doesn't exist.
pub fn State.plan(self, reader: Reader) -> Plan? { (try @plans.get(reader.owner)).read(reader) }

fn State.lead(self, reader: Reader) -> Text? {
  claim result
    == if @plans.row(reader.owner)?.owner == reader.owner {
      inside(@plans.row(reader.owner))?.lead
    } else {
      none
    }

  try @plans.read(reader.owner, stored => copy stored.read(reader)?.lead)
}

pub spec fn State.is_newest_build(self, plan: Str, build: Int) -> Bool {
  (build == 0 or (build > 0 and @builds.row((plan, build)) is not none)) and every number: Int {
    if @builds.row((plan, number)) is not none { number <= build }
  }
}

// Returns the number of the plan's newest build, or 0 if it has none.
pub fn State.newest_build(self, plan: Str) -> Int {
  claim @is_newest_build(plan, result)

  @builds.all().under(plan).after((plan, 0)).reversed().limit(1).keys().first()?.1 else 0
}

pub spec fn State.starts_over_at(self, plan: Str, number: Int) -> Bool {
  inside(@builds.row((plan, number)))?.start_over == true
}

// Returns the number of the plan's latest build that starts over, or 0 if none does.
pub fn State.latest_start(self, plan: Str) -> Int {
  claim @starts_over_at(plan, result)
    or (result == 0 and every number: Int { not @starts_over_at(plan, number) })
  claim every number: Int {
    if @starts_over_at(plan, number) { number <= result }
  }

  @builds.all_with_key(it => it.start_over, plan).reversed().limit(1).keys().first()?.1 else 0
}

pub spec fn State.differs_only_in_runs(self, earlier: State) -> Bool {
  identical(self, State { ..earlier, runs: @runs })
}

pub fn State.save_run(edit self, plan: Str, number: Int, record: RunRecord) {
  @runs.put((plan, number), Private(plan, record))
}

pub spec fn is_pending(row: Private<RunRecord>?) -> Bool { inside(row)?.run.status == :pending }

// Returns the keys of a plan's pending runs.
pub fn State.pending_runs(self, plan: Str) -> List<(Text, Int)> {
  claim every key in result { key.0 == plan }
  claim every key in result { is_pending(@runs.row(key)) }
  claim every key: (Text, Int) {
    if key.0 == plan and is_pending(@runs.row(key)) { result.has(key) }
  }

  @runs.all_by(it => it.pending).under(plan).keys()
}

// Returns the numbers of the runs that are evidence for this failure.
pub fn State.evidence(self, plan: Str, failure: Int) -> List<Int> {
  claim every number: Int {
    result.has(number) == (inside(@runs.row((plan, number)))?.run.evidence_for() == failure)
  }

  @runs.all_with_key(it => it.evidence, (plan, failure)).keys().map(key => key.1)
}

fn State.all_pending(self, reader: Reader, is_fine: pure fn(RunRecord) -> Bool) -> Bool {
  claim result == every key: (Text, Int) {
    if key.0 == reader.owner and is_pending(@runs.row(key)) {
      @runs.row(key)?.read(reader) is some(record) and is_fine(record)
    }
  }

  @pending_runs(reader.owner).all(key => {
    stored = @runs.get(key) else return false
    stored.read(reader) is some(record) and is_fine(record)
  })
}

fn State.allows(self, reader: Reader, record: RunRecord) -> Bool {
  @plans.read(reader.owner, stored => stored.read(reader)?.space.allows(record.run.setup) == true)
    == true
}

fn State.has_phone_for(self, reader: Reader, record: RunRecord) -> Bool {
  tester = @testers.get((reader.owner, record.tester)) else return false
  tester.read(reader)?.phones.has(record.run.setup.phone) == true
}

fn State.run(self, reader: Reader, number: Int) -> Run? {
  stored = try @runs.get((reader.owner, number))
  stored.read(reader)?.run
}

// The rules on each subject are in a part of their own. The library has a proved rule written as
// `keeps_rule` and then `proved require`. The prover only passes such lines up to the routes
// through direct calls, so these functions can't be put in a list or called from a closure.
pub State is saved_state.Stored {
  keeps_members = true

  fn rules(before: State, after: State, edit tx: Tx) {
    // A new table won't compile until it's listed here.
    State { plans, testers, runs, builds, join_codes } = after

    // This rule covers every table. It also has to stay here: unless this function has a
    // `proved require` of its own, the prover doesn't pass the others on to the routes.
    from_inside = plans.all_changes(
      before.plans,
      (id, was, _) => was is none or before.testers.has((id, tx.user_id)),
    )
      and runs.all_changes(before.runs, ((id, _), _, _) => before.testers.has((id, tx.user_id)))
      and builds.all_changes(before.builds, ((id, _), _, _) => before.testers.has((id, tx.user_id)))
      and join_codes.all_changes(
        before.join_codes,
        (id, _, _) => before.testers.has((id, tx.user_id)),
      )
      and testers.all_changes(
        before.testers,
        ((id, _), was, _) => was is none or before.testers.has((id, tx.user_id)),
      )

    kept_from_inside = tx.keeps_rule("only someone in a plan changes its rows", from_inside)
    proved require kept_from_inside

    check_plans(before, after, edit tx)
    check_testers(before, after, edit tx)
    check_runs(before, after, edit tx)
    check_failures(before, after, edit tx)
    check_builds(before, after, edit tx)
    prove_invariants(before, after, tx)
  }
}
