// Who may do what. Handlers look inside rows only through these functions, and don't test the
// caller themselves.
import error
import server/http { SignedIn }
import server/private_rows { Private, Reader }
import server/saved_state { Tx }
import ./follow_ups
import ./runs { Run }
import ./state { inside, Plan, RunRecord, State, Tester }

// Someone who is in a plan, and so may see all of it.
pub check Viewer { reader: Reader, pub readonly member: Text, pub readonly plan: Plan }

// Anyone else gets 404, as if the plan didn't exist.
fn admit(state: State, member: Str, plan_id: Str) -> Viewer {
  claim succeeds == state.testers.has((plan_id, member))
  claim if succeeds { result.reader.owner == plan_id and result.member == member }
  claim if succeeds {
    state.plans.row(plan_id)?.owner == plan_id
      and identical(inside(state.plans.row(plan_id)), some(result.plan))
  }

  if not state.testers.has((plan_id, member)) { fail error.not_found() }
  reader = private_rows.read_as(plan_id)
  plan = state.plan(reader) else panic("a tester's plan exists")
  Viewer { reader, member, plan }
}

pub fn viewer_for(state: State, caller: SignedIn<Text>, plan_id: Str) -> Viewer {
  claim if succeeds {
    result.reader.owner == plan_id
      and result.member == caller.id
      and state.testers.has((plan_id, caller.id))
  }

  admit(state, caller.id, plan_id)
}

// The same inside a change, for the member that the rules will judge it by.
pub fn writer_for(state: State, tx: Tx, plan_id: Str) -> Viewer {
  claim if succeeds {
    result.reader.owner == plan_id
      and result.member == tx.user_id
      and state.testers.has((plan_id, tx.user_id))
  }

  admit(state, tx.user_id, plan_id)
}

pub fn Viewer.plan_id(self) -> Str { @reader.owner }

// Looks inside a row that was found under this plan's id.
pub fn Viewer.open<T: Copy>(self, stored: Private<T>) -> T {
  stored.read(@reader) else panic("a row belongs to the plan that it's stored under")
}

pub fn Viewer.require_lead(self) {
  claim succeeds == (@member == @plan.lead)

  if @member != @plan.lead {
    fail error.forbidden("only the lead may do that", code: "not_lead")
  }
}

pub fn Viewer.require_self_or_lead(self, member: Str) {
  claim succeeds == (@member == member or @member == @plan.lead)

  if @member != member { @require_lead() }
}

pub fn Viewer.own_row(self, state: State) -> Tester {
  @open(state.testers.get((@plan_id(), @member)) else panic("a viewer is in the plan"))
}

// Says of each phone, by its position, whether anyone in the plan has it.
pub fn Viewer.owned_phones(self, state: State) -> List<Bool> {
  spec plan = @plan_id()
  claim result.size == 256
  claim every phone in 0..256 { result[phone] == state.someone_has(plan, u8(phone)) }

  var owned = Set<u8>()
  for row in state.testers.all().under(@plan_id()) {
    invariant every phone: u8 {
      owned.has(phone) == any member: Text {
        not _rest.rows_left().has((plan, member))
          and inside(state.testers.row((plan, member)))?.phones.has(phone) == true
      }
    }

    owned.extend(@open(row.value()).phones)
  }

  List.filled_by(256, phone => owned.has(u8(phone)))
}

// Returns all of the plan's runs, in order, so run n is at n - 1.
pub fn Viewer.history(self, state: State) -> List<Run> {
  spec plan = @plan_id()
  claim every at, run in result {
    state.runs.row((plan, at + 1))?.owner == plan
      and inside(state.runs.row((plan, at + 1)))?.run == run
  }

  claim every number: Int {
    if state.runs.row((plan, number)) is not none { 1 <= number <= result.size }
  }

  claim if state.follow_ups_are_linked() { follow_ups.are_linked(result) }

  var history = List<Run>()
  for row in state.runs.all().under(@plan_id()) {
    invariant every at, run in history {
      state.runs.row((plan, at + 1))?.owner == plan
        and inside(state.runs.row((plan, at + 1)))?.run == run
    }

    invariant every number: Int {
      if state.runs.row((plan, number)) is not none {
        1 <= number <= history.size or _rest.rows_left().has((plan, number))
      }
    }

    if row.key().1 != history.size + 1 { panic("a plan's runs are numbered without gaps") }
    history.push(@open(row.value()).run)
  }

  history
}

pub fn Viewer.has_open_failure(self, state: State, number: Int) -> Bool {
  state.runs.get((@plan_id(), number)) is some(stored) and @open(stored).run.is_open_failure()
}

pub fn Viewer.record(self, state: State, number: Int) -> RunRecord {
  spec row = state.runs.row((@plan_id(), number))
  claim succeeds == (row is not none)
  claim if succeeds {
    row?.owner == @plan_id() and identical(inside(row), some(result))
  }

  @open(error.found(state.runs.get((@plan_id(), number))))
}

// Returns none for build 0, which stands for the time before any build.
pub fn Viewer.build_name(self, state: State, number: Int) -> Text? {
  state.builds.read((@plan_id(), number), stored => {
    copy (stored.read(@reader)
      else panic("a build belongs to the plan that it's stored under")).name
  })
}

pub fn Viewer.require_self(self, member: Str) {
  claim succeeds == (@member == member)

  if @member != member {
    fail error.forbidden("that's another tester's run", code: "not_yours")
  }
}
