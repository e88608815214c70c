// The rules on every change to a plan's testers and its join code.
part of state

fn check_testers(before: State, after: State, edit tx: Tx) {
  by_self_or_lead = after.testers.all_changes(before.testers, ((id, member), was, _) => {
    is_lead = after.lead(private_rows.read_as(id)) == tx.user_id
    member == tx.user_id or (is_lead and was is not none)
  })

  kept_by_self_or_lead =
    tx.keeps_rule("testers join by themselves, and only the lead changes another", by_self_or_lead)
  proved require kept_by_self_or_lead

  codes_by_lead = after.join_codes.all_changes(before.join_codes, (id, _, code) => {
    code is none or after.lead(private_rows.read_as(id)) == tx.user_id
  })

  kept_codes_by_lead = tx.keeps_rule("only the lead makes a join code", codes_by_lead)
  proved require kept_codes_by_lead

  by_code = after.testers.all_changes(before.testers, ((id, _), was, row) => {
    if was is none { return before.join_codes.has(id) or not before.plans.has(id) }
    row is not none or not after.join_codes.has(id)
  })

  kept_by_code = tx.keeps_rule("joining needs a join code, and leaving ends it", by_code)
  proved require kept_by_code

  // A new tester has no pending runs from before, since theirs went if they left.
  still_owned = after.testers.all_changes(before.testers, ((id, member), was, _) => {
    reader = private_rows.read_as(id)
    was is none
      or after.all_pending(
        reader,
        record => record.tester != member or after.has_phone_for(reader, record),
      )
  })

  kept_still_owned =
    tx.keeps_rule("a pending run goes when its phone or its tester does", still_owned)
  proved require kept_still_owned

  few_testers = after.testers.all_changes(
    before.testers,
    ((id, _), _, _) => after.testers.count_under(id) <= 1_000,
  )
  tx.guard_rule(
    "a plan has at most 1,000 testers",
    few_testers,
    message: "The plan has too many testers.",
  )
}
