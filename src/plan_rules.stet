// The rules on every change to a plan.
part of state

fn check_plans(before: State, after: State, edit tx: Tx) {
  only_lead = after.plans.all_changes(before.plans, (id, _, row) => {
    reader = private_rows.read_as(id)
    lead = after.lead(reader)
    row?.owner == id and lead == tx.user_id and (before.lead(reader) else tx.user_id) == lead
  })

  kept_only_lead = tx.keeps_rule("only its lead changes a plan", only_lead)
  proved require kept_only_lead

  in_place = after.plans.all_changes(before.plans, (id, was, row) => {
    reader = private_rows.read_as(id)
    earlier = was?.read(reader) else return true
    row?.read(reader) is some(plan) and plan.space.keeps_options_of(earlier.space)
  })

  kept_in_place = tx.keeps_rule("an option keeps its name and its place", in_place)
  proved require kept_in_place

  // A new plan has no runs from before.
  still_allowed = after.plans.all_changes(before.plans, (id, was, _) => {
    reader = private_rows.read_as(id)
    was is none or after.all_pending(reader, record => after.allows(reader, record))
  })

  kept_still_allowed =
    tx.keeps_rule("a pending run goes when one of its pairs is forbidden", still_allowed)
  proved require kept_still_allowed

  few_plans = after.plans.count_by(it => it.lead, tx.user_id) <= 100
  tx.guard_rule("a member leads at most 100 plans", few_plans, message: "You lead too many plans.")
}
