// The rules on builds, and on the failures that they list as fixed.
part of state

fn check_builds(before: State, after: State, edit tx: Tx) {
  announced = after.builds.all_changes(before.builds, ((id, number), _, row) => {
    row?.owner == id
      and number == before.newest_build(id) + 1
      and after.lead(private_rows.read_as(id)) == tx.user_id
  })

  kept_announced = tx.keeps_rule("only the lead adds a build, and it never changes", announced)
  proved require kept_announced

  listed = after.builds.all_changes(before.builds, ((id, number), _, row) => {
    reader = private_rows.read_as(id)
    build = row?.read(reader) else return false
    build.fixes.all(failure => {
      after.run(reader, failure) is some(run) and run.is_open_failure() and run.listed_in == number
    })
  })
    and after.runs.all_changes(before.runs, ((id, number), was, row) => {
      reader = private_rows.read_as(id)
      listed_in = row?.read(reader)?.run.listed_in
      if listed_in == was?.read(reader)?.run.listed_in { return true }
      build = listed_in else return false
      if was?.read(reader)?.run.evidence_for() is some(failure) {
        return after.listing_just_fixed(before, reader, failure) == build
      }

      not before.builds.has((id, build)) and after.lists(reader, build, number)
    })

  kept_listed = tx.keeps_rule(
    "a new build lists just its fixes, and a promoted follow-up gets its fixed failure's listing",
    listed,
  )
  proved require kept_listed

  few_builds = after.builds.all_changes(before.builds, ((_, number), _, _) => number <= 1_000)
  tx.guard_rule(
    "a plan has at most 1,000 builds",
    few_builds,
    message: "The plan has too many builds.",
  )
}

fn State.lists(self, reader: Reader, build: Int, failure: Int) -> Bool {
  @builds.read((reader.owner, build), stored => stored.read(reader)?.fixes.has(failure) == true)
    == true
}

// If a retest has closed this failure since `earlier`, returns the build that last listed it.
fn State.listing_just_fixed(self, earlier: State, reader: Reader, failure: Int) -> Int? {
  closed = try @run(reader, failure)
  was_open = earlier.run(reader, failure)?.is_open_failure() == true
  if was_open and closed.fixed_by is not none { closed.listed_in } else { none }
}
