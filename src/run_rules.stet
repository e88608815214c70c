// The rules on every change to a run. Those that tie a run to a failure are in failure_rules.stet.
part of state

fn check_runs(before: State, after: State, edit tx: Tx) {
  numbered = after.runs.all_changes(before.runs, ((id, number), was, _) => {
    was is not none or number == 1 or (number > 1 and after.runs.has((id, number - 1)))
  })

  kept_numbered = tx.keeps_rule("a plan's runs are numbered from 1, without gaps", numbered)
  proved require kept_numbered

  on_newest = after.runs.all_changes(before.runs, ((id, _), was, row) => {
    was is not none or row?.read(private_rows.read_as(id))?.run.build == after.newest_build(id)
  })

  kept_on_newest = tx.keeps_rule("a new run is on the newest build", on_newest)
  proved require kept_on_newest

  can_be_run = after.runs.all_changes(before.runs, ((id, _), was, row) => {
    reader = private_rows.read_as(id)
    record = row?.read(reader) else return false
    is_replaced = was?.read(reader) is some(earlier) and earlier.run.setup != record.run.setup
    (record.run.status != :pending and not is_replaced)
      or (after.allows(reader, record) and after.has_phone_for(reader, record))
  })

  kept_can_be_run = tx.keeps_rule(
    "a pending or newly played setup is allowed, and on a phone that its tester has",
    can_be_run,
  )
  proved require kept_can_be_run

  in_order = after.runs.all_changes(before.runs, ((id, _), was, row) => {
    reader = private_rows.read_as(id)
    record = row?.read(reader) else return false
    is_next_step(was?.read(reader), record, tx.user_id, is_lead: after.lead(reader) == tx.user_id)
  })

  kept_in_order = tx.keeps_rule("a run ends once, and only its tester gives it a result", in_order)
  proved require kept_in_order

  taken_back = after.runs.all_changes(before.runs, ((id, _), _, row) => {
    reader = private_rows.read_as(id)
    record = row?.read(reader) else return false
    record.run.status != :withdrawn or after.may_withdraw(reader, record, tx.user_id)
  })

  kept_taken_back = tx.keeps_rule(
    "only its tester or the lead withdraws a run, unless its failure is closed",
    taken_back,
  )
  proved require kept_taken_back

  few_runs = after.runs.all_changes(before.runs, ((_, number), _, _) => number <= 100_000)
  tx.guard_rule("a plan has at most 100,000 runs", few_runs, message: "The plan has too many runs.")
}

// Written inside its rule, this makes a goal that's too large to prove of a plan's revision.
fn State.may_withdraw(self, reader: Reader, record: RunRecord, member: Str) -> Bool {
  record.tester == member
    or @lead(reader) == member
    or (record.run.subject() is some(failure) and @run(reader, failure)?.is_closed == true)
}

// Whether `member` may take a run from `earlier`, which is none if it's new, to `record`.
fn is_next_step(earlier: RunRecord?, record: RunRecord, member: Str, is_lead: Bool) -> Bool {
  was = earlier else return is_valid_claim(record, member)
  if was.run.status == :pending {
    if record.run.setup != was.run.setup { return is_valid_played_result(was, record, member) }
    if record.run.status == :withdrawn { return is_valid_withdrawal(was, record) }
    return is_valid_result(was, record, member)
  }

  if was.run.evidence_for() is not none { return is_valid_promotion(was, record) }
  was.run.is_open_failure()
    and (is_valid_listing(was, record, is_lead) or is_valid_closing(was, record, is_lead))
}

fn is_valid_claim(record: RunRecord, member: Str) -> Bool {
  record.tester == member
    and record.run.status == :pending
    and not record.run.is_closed
    and record.run.listed_in is none
    and record.run.fixed_by is none
    and record.handed_out is none
}

// Ending a run also sets its time and its note, so those may differ too.
fn changes_only_status(was: RunRecord, record: RunRecord) -> Bool {
  record.tester == was.tester
    and record.handed_out == was.handed_out
    and record.run == Run { ..was.run, status: record.run.status }
}

fn is_valid_result(was: RunRecord, record: RunRecord, member: Str) -> Bool {
  was.tester == member and changes_only_status(was, record)
}

// A run that's played differently is no longer a retest, and may no longer be a follow-up.
fn is_valid_played_result(was: RunRecord, record: RunRecord, member: Str) -> Bool {
  Run { setup, status, follows, .. } = record.run
  was.tester == member
    and record.tester == member
    and status is :passed | :failed
    and record.handed_out == was.run.setup
    and (follows is none or follows == was.run.follows)
    and record.run == Run { ..was.run, setup, status, follows, retests: none }
}

// `State.may_withdraw` says who may do this.
fn is_valid_withdrawal(was: RunRecord, record: RunRecord) -> Bool {
  record.run.status == :withdrawn and changes_only_status(was, record)
}

// `listed` in `check_builds` says which build a listing or a promotion may name.
fn changes_only_listing(was: RunRecord, record: RunRecord) -> Bool {
  record == RunRecord { ..was, run: Run { ..was.run, listed_in: record.run.listed_in } }
}

fn is_valid_listing(was: RunRecord, record: RunRecord, is_lead: Bool) -> Bool {
  is_lead and changes_only_listing(was, record)
}

fn is_valid_promotion(was: RunRecord, record: RunRecord) -> Bool {
  record.run.is_promoted() and changes_only_listing(was, record)
}

// `fixed` in `check_failures` says which retest may be `fixed_by`.
fn is_valid_closing(was: RunRecord, record: RunRecord, is_lead: Bool) -> Bool {
  fixed_by = record.run.fixed_by
  (is_lead or fixed_by is not none)
    and record == RunRecord { ..was, run: Run { ..was.run, is_closed: true, fixed_by } }
}
