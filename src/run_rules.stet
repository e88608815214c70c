// The rules on every change to a run. Those that tie a run to a failure are in failure_rules.stet.
part of state

fn check_runs(before: State, after: State, edit tx: Tx) {
  numbered = after.runs.all_changes(before.runs, ((id, number), was, _) => {
    was is not none or number == 1 or (number > 1 and after.runs.has((id, number - 1)))
  })

  kept_numbered = tx.keeps_rule("a plan's runs are numbered from 1, without gaps", numbered)
  proved require kept_numbered

  on_newest = after.runs.all_changes(before.runs, ((id, _), was, row) => {
    was is not none or row?.read(private_rows.read_as(id))?.run.build == after.newest_build(id)
  })

  kept_on_newest = tx.keeps_rule("a new run is on the newest build", on_newest)
  proved require kept_on_newest

  can_be_run = after.runs.all_changes(before.runs, ((id, _), was, row) => {
    reader = private_rows.read_as(id)
    record = row?.read(reader) else return false
    is_replaced = was?.read(reader) is some(earlier) and earlier.run.setup != record.run.setup
    (record.run.status != :pending and not is_replaced)
      or (after.allows(reader, record) and after.has_phone_for(reader, record))
  })

  kept_can_be_run = tx.keeps_rule(
    "a pending or newly played setup is allowed, and on a phone that its tester has",
    can_be_run,
  )
  proved require kept_can_be_run

  in_order = after.runs.all_changes(before.runs, ((id, _), was, row) => {
    reader = private_rows.read_as(id)
    record = row?.read(reader) else return false
    is_next_step(was?.read(reader), record, tx.user_id, is_lead: after.lead(reader) == tx.user_id)
  })

  kept_in_order = tx.keeps_rule("a run ends once, and only its tester gives it a result", in_order)
  proved require kept_in_order

  taken_back = after.runs.all_changes(before.runs, ((id, _), _, row) => {
    reader = private_rows.read_as(id)
    record = row?.read(reader) else return false
    record.run.status != :withdrawn
      or record.tester == tx.user_id
      or after.lead(reader) == tx.user_id
      or (record.run.subject() is some(failure) and after.run(reader, failure)?.is_closed == true)
  })

  kept_taken_back = tx.keeps_rule(
    "only its tester or the lead withdraws a run, unless its failure is closed",
    taken_back,
  )
  proved require kept_taken_back

  few_runs = after.runs.all_changes(before.runs, ((_, number), _, _) => number <= 100_000)
  tx.guard_rule("a plan has at most 100,000 runs", few_runs, message: "The plan has too many runs.")
}

// `earlier` is none for a new run, and `member` is who makes the change.
fn is_next_step(earlier: RunRecord?, record: RunRecord, member: Str, is_lead: Bool) -> Bool {
  is_tester = record.tester == member
  Run { setup, status, follows, is_closed, listed_in, fixed_by, .. } = record.run
  was = earlier
    else return is_tester
      and status == :pending
      and not is_closed
      and listed_in is none
      and fixed_by is none
      and record.handed_out is none
  if was.run.evidence_for() is not none {
    return listed_in is not none
      and record == RunRecord { ..was, run: Run { ..was.run, listed_in } }
  }

  if was.run.status != :pending {
    marked = RunRecord { ..was, run: Run { ..was.run, is_closed, listed_in, fixed_by } }
    return was.run.is_open_failure() and record == marked and (is_lead or fixed_by is not none)
  }

  if record.tester != was.tester { return false }
  if setup != was.run.setup {
    return is_tester
      and status is :passed | :failed
      and record.handed_out == was.run.setup
      and (follows is none or follows == was.run.follows)
      and record.run == Run { ..was.run, setup, status, follows, retests: none }
  }

  record.run == Run { ..was.run, status }
    and record.handed_out == was.handed_out
    and (is_tester or status == :withdrawn)
}
