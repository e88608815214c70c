// Works out what a tester's report makes of their run.
import error
import json { Json }
import ./access { Viewer }
import ./coverage
import ./names { StrictNamed }
import ./refusals
import ./runs { FollowUp, Run, Status }
import ./setups { Choice, Pair, Setting, Setup }
import ./spaces { Space }
import ./state { Note, RunRecord, State }

pub type Outcome = passed | failed

// `played` has the options that weren't as they were handed out.
pub data Report is Json { result: Outcome, note: Note?, played: StrictNamed? }

// The name that the report gives for this setting, if any.
spec fn name_for(sent: Report, setting: Setting) -> Text? {
  played = try sent.played
  match setting {
    :phone => played.phone
    :language => played.language
    :graphics => played.graphics
    :network => played.network
    :account => played.account
  }
}

// Whether the report says that the tester played this option, when they had claimed `claimed`.
spec fn was_played(space: Space, claimed: Setup, sent: Report, choice: Choice) -> Bool {
  match name_for(sent, choice.setting) {
    some(name) =>
      space.names.get(choice.setting).get(choice.option) is some(listed) and listed == name
    none => choice.option == claimed.get(choice.setting)
  }
}

// A report that's sent again also starts from the setup that was claimed.
fn played_setup(space: Space, record: RunRecord, played: StrictNamed?) -> Setup {
  claimed = record.handed_out else record.run.setup
  changed = names.read_combination(space, (played else return claimed).named(), prefix: "played.")
  setups.per_setting(setting => changed.get(setting) else claimed.get(setting))
}

fn check_playable(state: State, viewer: Viewer, setup: Setup) {
  if not viewer.own_row(state).phones.has(setup.phone) { fail refusals.no_phone() }
  if not viewer.plan.space.allows(setup) {
    fail error.conflict("the played setup has a forbidden pair", code: "forbidden_pair")
  }
}

// A follow-up only says something about its failure if it differs from it in just its own setting.
fn kept_link(state: State, viewer: Viewer, run: Run, played: Setup) -> FollowUp? {
  link = try run.follows
  failed = viewer.record(state, link.failure).run
  if not failed.is_open_failure() { panic("closing a failure withdraws its follow-ups") }
  if setups.changes_only(link.setting, failed.setup, played) { link } else { none }
}

// Returns the viewer's run as this report leaves it. If it has ended, the report has to be a
// repeat.
pub fn reported(
  state: State,
  viewer: Viewer,
  was: RunRecord,
  sent: Report,
  now: Moment,
) -> RunRecord {
  spec space = viewer.plan.space
  spec claimed = was.handed_out else was.run.setup
  claim if succeeds {
    every setting: Setting {
      was_played(space, claimed, sent, setups.choice_in(result.run.setup, setting))
    }
  }

  claim if succeeds {
    result.run.status == (if sent.result == :passed { Status.passed } else { Status.failed })
      and result.note == sent.note
      and result.tester == was.tester
      and result.run.build == was.run.build
  }

  claim if succeeds and was.run.status != :pending { result == was }

  // The run never vouches for an option that wasn't played, or keeps it pending.
  claim if succeeds {
    every pair: Pair {
      if coverage.true_standing(space, [result.run], pair) is :covered | :pending {
        was_played(space, claimed, sent, pair.first)
          and was_played(space, claimed, sent, pair.second)
      }
    }
  }

  setup = played_setup(viewer.plan.space, was, sent.played)
  status: Status = match sent.result {
    :passed => :passed
    :failed => :failed
  }

  if was.run.status != :pending {
    is_repeat = was.run.status == status and was.note == sent.note and was.run.setup == setup
    return if is_repeat { was } else { fail refusals.run_ended() }
  }

  var record = RunRecord { ..was, run: Run { ..was.run, status }, ended_at: now, note: sent.note }
  if setup != was.run.setup {
    check_playable(state, viewer, setup)
    record.handed_out = was.run.setup
    follows = kept_link(state, viewer, was.run, setup)
    record.run = Run { ..record.run, setup, follows, retests: none }
  }

  record
}
