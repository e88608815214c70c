// Who is in a plan. Other modules can't edit the testers or read the join codes, so these are the
// only ways in and out.
part of state

// Saves a new plan, whose lead is the first one in it.
pub fn State.add_plan(edit self, id: Str, plan: Plan, lead_name: Str) {
  claim not (old @plans).has(id)
  claim @testers.differs_only_at(old @testers, (id, plan.lead))

  @plans.insert(id, Private(id, plan))
  @testers.insert((id, plan.lead), Private(id, Tester { name: lead_name }))
}

pub spec fn State.someone_has(self, plan: Str, phone: u8) -> Bool {
  any member: Text {
    inside(@testers.row((plan, member)))?.phones.has(phone) == true
  }
}

pub spec fn State.has_code(self, plan: Str, code: Str) -> Bool {
  @join_codes.row(plan) == sha256.sha256(code)
}

// The new code replaces the last one.
pub fn State.set_code(edit self, plan: Str, code: Str) {
  claim @has_code(plan, code)
  claim identical(@testers, old @testers)

  @join_codes.put(plan, sha256.sha256(code))
}

pub fn State.join(edit self, plan: Str, code: Str, member: Str, name: Str) {
  claim succeeds == ((old self).has_code(plan, code) and not (old @testers).has((plan, member)))
  claim if succeeds { @testers.has((plan, member)) } else { identical(self, old self) }
  claim @testers.differs_only_at(old @testers, (plan, member))

  if @join_codes.get(plan) != sha256.sha256(code) { fail error.not_found() }
  if @testers.has((plan, member)) {
    fail error.conflict("you're already in the plan", code: "already_joined")
  }

  @testers.insert((plan, member), Private(plan, Tester { name }))
}

pub fn State.update_tester(edit self, plan: Str, member: Str, tester: Tester) {
  proved require @testers.has((plan, member))

  @testers.put((plan, member), Private(plan, tester))
}

pub fn State.remove_tester(edit self, plan: Str, member: Str) {
  claim not @testers.has((plan, member))
  claim @testers.differs_only_at(old @testers, (plan, member))

  @testers.remove((plan, member))
  @join_codes.remove(plan)  // Otherwise they could use it to get back in.
}
