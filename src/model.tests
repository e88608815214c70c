// Sends generated requests to the real server, and compares its replies with a plain model. The
// rules on stored data would also hold if it refused everything, and this wouldn't pass.
import json { Json }
import random
import server/scenarios { kill, Reply, start, TestClient }
import ./clients { open_studio, Studio, with_server }
import ./sample_plans { SamplePlan }
import ./runs { FollowUp, Run }
import ./samples { Clash, Picks }
import ./setups { Choice, Pair, PerSetting, Setting, Setup }
import ./spaces { Space }

with scenarios

type Who = Int where 0 <= it < 2

type Step =
  | claim_run(Who, Picks)
  | play(Who, Picks, passes: Bool)
  | stray(Who, played: Picks, passes: Bool)
  | withdraw(Who)
  | register(Who, owns: [Bool; 3])
  | resolve(which: u8)
  | announce(picked: u8, start_over: Bool)
  | add_option(Setting, sends_list: Bool)
  | forbid(Clash)
  | lift(which: u8)
  | restart

data Given { tester: Who, run: Run, handed_out: Setup? = none }

const first_sizes: List<Int> = [3, 2, 2, 2, 1]

type Model {
  studio: Studio,
  testers: List<TestClient>,
  sizes: List<Int> = first_sizes,
  forbidden: List<Pair> = [],
  phones: [List<u8>; 2] = [[], []],
  runs: List<Given> = [],
  builds: Int = 0,
  since: Int = 0,
  // These go by how many runs there were at the time, and not by build numbers as the server does.
  runs_before_start: Int = 0,
  runs_before_listing: Map<Int, Int> = Map(),
  fixed_in: Map<Int, Int> = Map(),
  promoted: Set<Int> = Set(),  // The follow-ups that have become failures of their own.
}

fn name_of(choice: Choice) -> Text { "{choice.setting.name} {choice.option}" }

// Returns the JSON of each pair, once.
fn json_of(pairs: [Pair]) -> List<Text> {
  Set.of(pairs).map(pair => {
    json.encode(
      Map.of([pair.first, pair.second], choice => (copy choice.setting.name, name_of(choice)))
    )
  })
}

fn plan_of(sizes: [Int], forbidden: List<Pair>?) -> SamplePlan {
  names = setups.per_setting(setting => {
    List.filled_by(sizes[Int(setting)], option => name_of(Choice { setting, option: u8(option) }))
  })

  SamplePlan {
    name: "Launch",
    phones: names.phone,
    languages: names.language,
    graphics: names.graphics,
    networks: names.network,
    accounts: names.account,
    forbidden: forbidden.map(pairs => json_of(pairs)),
  }
}

fn setup_in(reply: Reply) -> Setup {
  setups.per_setting(setting => {
    name = reply.text_at("setup.{setting.name}")
    u8(name.trim_prefix("{setting.name} ").to_int() else panic("it's one of the plan's options"))
  })
}

fn names_in(setup: Setup) -> PerSetting<Text> {
  setups.per_setting(setting => name_of(setups.choice_in(setup, setting)))
}

fn choices_in(picks: Picks) -> List<Choice> {
  Setting.all.filter_map(setting => some(Choice {
    setting,
    option: try picks.options[Int(setting)],
  }))
}

fn changed_settings(a: Setup, b: Setup) -> List<Setting> {
  Setting.all.filter(setting => a.get(setting) != b.get(setting))
}

fn Model.space(self) -> Space { samples.space(@sizes, @forbidden) }

fn Model.mixes(self) -> List<Setup> { samples.allowed_setups(@space()) }

// Returns the pair's position in what `Studio.counts` returns.
fn Model.standing(self, mixes: [Setup], pair: Pair) -> Int {
  if not mixes.any(mix => samples.has_pair(mix, pair)) { return 3 }
  statuses = @runs[@runs_before_start..]
    .filter(given => samples.has_pair(given.run.setup, pair))
    .map(given => given.run.status)
  if statuses.has(:passed) { 0 } else if statuses.has(:pending) { 1 } else { 2 }
}

// Returns the run on the first of these phones that has one.
fn Model.held_by(self, who: Who, phones: [u8]) -> Int? {
  for phone in phones {
    for at, Given { tester, run, .. } in @runs {
      if tester == who and run.status == :pending and run.setup.phone == phone { return at + 1 }
    }
  }

  none
}

fn Model.is_failure(self, number: Int) -> Bool {
  run = @runs[number - 1].run
  (run.status == :failed and run.follows is none and run.retests is none) or @promoted.has(number)
}

fn Model.open_failures(self) -> List<Int> {
  List
    .filled_by(@runs.size, at => at + 1)
    .filter(number => @is_failure(number) and not @runs[number - 1].run.is_closed)
}

// Returns what the suspects show as an open failure's `retest`.
fn Model.retest_of(self, failure: Int) -> Text? {
  since = try @runs_before_listing.get(failure)
  for Given { run, .. } in @runs[since..] {
    if run.retests == failure and run.status != :withdrawn { return copy run.status.name }
  }

  setup = @runs[failure - 1].run.setup
  if @forbidden.any(pair => samples.has_pair(setup, pair)) { "impossible" } else { "waiting" }
}

// Returns the follow-ups that are waiting and that one of `mixes` could be, the oldest failure
// first.
fn Model.waiting(self, mixes: [Setup]) -> List<FollowUp> {
  @open_failures()
    .filter(failure => @retest_of(failure) != "waiting" and @retest_of(failure) != "pending")
    .flat_map(failure => Setting.all.map(setting => FollowUp { failure, setting }))
    .filter(link => {
      mixes.any(mix => changed_settings(@runs[link.failure - 1].run.setup, mix) == [link.setting])
        and not @runs.any(given => given.run.follows == link and given.run.status != :withdrawn)
    })
}

fn Model.withdraw_where(edit self, is_unwanted: fn(Given) -> Bool) {
  for edit given in @runs {
    if given.run.status == :pending and is_unwanted(given) { given.run.status = :withdrawn }
  }
}

fn Model.close(edit self, failure: Int) {
  @runs[failure - 1].run.is_closed = true
  @withdraw_where(given => given.run.follows?.failure == failure or given.run.retests == failure)
}

// Each bit of `picked` says whether to list one of the open failures.
fn Model.announce(edit self, picked: u8, start_over: Bool) {
  fixes = @open_failures().filter(failure => (picked >> (failure % 8)) % 2 == 1)
  @builds += 1
  build = json.object()
    .put("name", "build {@builds}")
    .put("fixes", fixes)
    .put("start_over", start_over)
    .finish()
  reply = @studio.announce(build)
  expect reply.status() == 201 and reply.body == build

  if start_over {
    @runs_before_start = @runs.size
    @since = @builds
  }

  for failure in fixes {
    @runs_before_listing[failure] = @runs.size
    @withdraw_where(given => given.run.retests == failure)
  }
}

// Returns the number of the run that the tester is given.
fn Model.claim_run(edit self, who: Who, picks: Picks) -> Int? {
  named = choices_in(picks)
  query = named.map(choice => "{choice.setting.name}={name_of(choice).percent_encode()}").join("&")
  reply = @studio.claim_with(@testers[who], query)
  if named.first_where(choice => choice.option >= @sizes[Int(choice.setting)]) is some(unknown) {
    expect reply.status() == 400 and reply.text_at("field") == unknown.setting.name
    return none
  }

  phones = @phones[who].filter(phone => (picks.combination().phone else phone) == phone)
  if phones.is_empty() {
    expect reply.status() == 409
    return none
  }

  if @held_by(who, phones) is some(number) {
    expect reply.status() == 200 and reply.int_at("run") == number
    return number
  }

  mixes = @mixes()
  usable = mixes.filter(mix => phones.has(mix.phone) and picks.is_in(mix))
  untried = @space().pairs().filter(pair => @standing(mixes, pair) == 2)
  useful = usable.filter(mix => untried.any(pair => samples.has_pair(mix, pair)))
  retests = @open_failures()
    .filter(failure => {
      @retest_of(failure) == "waiting" and usable.has(@runs[failure - 1].run.setup)
    })
    .first()
  link = if retests is none { @waiting(usable).first() } else { none }
  if reply.status() == 204 {
    // What an open failure holds back is proved of the planner, and isn't modelled here.
    expect retests is none
      and link is none
      and (useful.is_empty() or not @open_failures().is_empty())
    return none
  }

  expect reply.status() == 201 and reply.int_at("run") == @runs.size + 1
  setup = setup_in(reply)
  if retests is some(failure) {
    expect setup == @runs[failure - 1].run.setup and not reply.contains("follows")
  } else if link is some(FollowUp { failure, setting }) {
    expect reply.int_at("follows.failure") == failure
      and reply.text_at("follows.setting") == setting.name
    expect usable.has(setup) and changed_settings(@runs[failure - 1].run.setup, setup) == [setting]
  } else {
    expect useful.has(setup) and not reply.contains("follows")
  }

  @runs.push(Given { tester: who, run: Run { setup, follows: link, retests, build: @builds } })
  @runs.size
}

fn Model.end(edit self, number: Int, passes: Bool) {
  @runs[number - 1].run.status = if passes { :passed } else { :failed }
  run = @runs[number - 1].run
  if passes and run.retests is some(failure) {
    @close(failure)
    @fixed_in[failure] = run.build
    for at, given in @runs {
      if given.run.follows?.failure == failure and given.run.status == :failed {
        _ = @promoted.add(at + 1)
        @runs_before_listing[at + 1] = @runs_before_listing[failure]
      }
    }
  }
}

// The tester claims a run, and reports that they played these options.
fn Model.stray(edit self, who: Who, played: Picks, passes: Bool) {
  number = @claim_run(who, samples.no_picks) else return
  choices = choices_in(played)
  body = json.encode(Map.of(choices, choice => (copy choice.setting.name, name_of(choice))))
  outcome = if passes { "passed" } else { "failed" }
  reply = @studio.report_played(@testers[who], number, outcome, body)
  if choices.first_where(choice => choice.option >= @sizes[Int(choice.setting)]) is some(unknown) {
    expect reply.status() == 400 and reply.text_at("field") == "played.{unknown.setting.name}"
    return
  }

  claimed = @runs[number - 1].run
  var setup = claimed.setup
  for choice in choices { setup = setup.with_value(choice.setting, choice.option) }
  if not @phones[who].has(setup.phone) or not @mixes().has(setup) {
    expect reply.status() == 409
    return
  }

  expect reply.status() == 200
  if setup != claimed.setup {
    still_follows = claimed.follows is some(link)
      and changed_settings(@runs[link.failure - 1].run.setup, setup) == [link.setting]
    run = Run {
      setup,
      follows: if still_follows { claimed.follows } else { none },
      build: claimed.build,
    }

    @runs[number - 1] = Given { tester: who, run, handed_out: claimed.setup }
  }

  @end(number, passes)
  expect @studio.report_played(@testers[who], number, outcome, body).body == reply.body
  expect @studio.report(@testers[who], number, outcome).status()
    == if setup == claimed.setup { 200 } else { 409 }
}

// The forbidden pairs are those of the last list that was accepted.
fn Model.revise(edit self, take sizes: List<Int>, take sent: List<Pair>?) {
  reply = @studio.revise(plan_of(sizes, sent))
  if sent is some(pairs) {
    if samples.allowed_setups(samples.space(sizes, pairs)).is_empty() {
      expect reply.status() == 400
      return
    }

    @forbidden = pairs
  }

  expect reply.status() == 200
  @sizes = sizes
  mixes = @mixes()
  @withdraw_where(given => not mixes.has(given.run.setup))
}

fn Model.apply(edit self, step: Step) {
  match step {
    :claim_run(who, picks) => { _ = @claim_run(who, picks) }
    :play(who, picks, passes) => {
      number = @claim_run(who, picks) else return
      expect @studio.report(@testers[1 - who], number, "passed").status() == 403
      expect @studio.report(@testers[who], number, if passes { "passed" } else { "failed" })
          .status()
        == 200
      @end(number, passes)
    }
    :stray(who, played, passes) => @stray(who, played, passes)
    :withdraw(who) => {
      number = @held_by(who, @phones[who]) else return
      expect @studio.withdraw(@testers[who], number).status() == 200
      @runs[number - 1].run.status = :withdrawn
    }
    :register(who, owns) => {
      phones = [u8(0), 1, 2].filter(phone => owns[phone])
      expect @studio.register(@testers[who], phones.map(phone => "phone {phone}")).status() == 200
      @withdraw_where(given => given.tester == who and not phones.has(given.run.setup.phone))
      @phones[who] = phones
    }
    :resolve(which) => {
      open = @open_failures()
      if open.is_empty() { return }
      number = open[Int(which) % open.size]
      expect @studio.resolve(number).status() == 200
      @close(number)
    }
    :announce(picked, start_over) => @announce(picked, start_over)
    :add_option(setting, sends_list) => {
      var sizes = copy @sizes
      if sizes[Int(setting)] < 3 { sizes[Int(setting)] += 1 }
      @revise(sizes, if sends_list { @forbidden } else { none })
    }
    :forbid(clash) => @revise(@sizes, @forbidden + samples.pairs_of([clash], @sizes))
    :lift(which) => {
      var pairs = copy @forbidden
      if not pairs.is_empty() { _ = pairs.remove(Int(which) % pairs.size) }
      @revise(@sizes, pairs)
    }
    :restart => {
      kill()
      start([])
    }
  }
}

fn name_of_build(number: Int) -> Text? {
  if number == 0 { none } else { "build {number}" }
}

data Shown is Json {
  setup: PerSetting<Text>,
  handed_out: PerSetting<Text>?,
  status: Text,
  build: Text?,
  follows: FollowUp?,
  retests: Int?,
  resolved: Bool?,
  fixed_in: Text?,
}

data ShownRuns is Json { runs: List<Shown> }
data ShownCoverage is Json { since: Text? }

fn Model.expect_same_reports(self) {
  expect @studio.lead.get(@studio.path).json_at("forbidden") == "[{json_of(@forbidden).join(",")}]"

  mixes = @mixes()
  standings = @space().pairs().map(pair => @standing(mixes, pair))
  expect @studio.counts()
    == List.filled_by(4, kind => standings.count(standing => standing == kind))

  expect json.decode<ShownCoverage>(@studio.lead.get("{@studio.path}/coverage").body).since
    == name_of_build(@since)

  listed = @studio.lead.get("{@studio.path}/runs?limit=1000")
  expect json.decode<ShownRuns>(listed.body).runs == List.filled_by(@runs.size, at => Shown {
    setup: names_in(@runs[at].run.setup),
    handed_out: @runs[at].handed_out.map(names_in),
    status: @runs[at].run.status.name,
    build: name_of_build(@runs[at].run.build),
    follows: @runs[at].run.follows,
    retests: @runs[at].run.retests,
    resolved: if @is_failure(at + 1) { @runs[at].run.is_closed } else { none },
    fixed_in: name_of_build(@fixed_in.get(at + 1) else 0),
  })

  expect @studio.suspected()
    == @open_failures().map(failure => "{failure} {@retest_of(failure) else "unlisted"}").sorted()
}

fn compare(steps: [Step]) {
  with_server(() => {
    studio = open_studio("lea", plan_of(first_sizes, none))
    var model = Model { studio, testers: ["tom", "una"].map(name => studio.hire(name).0) }
    model.apply(:register(0, [true, true, false]))
    model.apply(:register(1, [false, true, true]))
    for step in steps {
      model.apply(step)
      model.expect_same_reports()
    }
  })
}

test "the server does what a plain model does" (steps: List<Step>) {
  set_time_limit(5m)
  compare(steps)
}

fn likely_picks(edit rng: random.Rng) -> Picks {
  var picks = samples.no_picks
  for _ in 0..rng.below(4) { picks.options[rng.below(5)] = samples.Pick(rng.below(5) / 2) }
  picks
}

// Mostly plays runs, so that a plan gets as far as being finished.
fn likely_step(edit rng: random.Rng, names_options: Bool) -> Step {
  who = Who(rng.below(2))
  picks = if names_options { likely_picks(edit rng) } else { samples.no_picks }
  match rng.below(21) {
    0 => :withdraw(who)
    1 => :register(who, [rng.below(3) > 0, rng.below(3) > 0, rng.below(3) > 0])
    2 => :resolve(u8(rng.below(256)))
    3 | 4 => :forbid(Clash {
      a: Setting.all[rng.below(5)],
      a_option: u8(rng.below(3)),
      b: Setting.all[rng.below(5)],
      b_option: u8(rng.below(3)),
    })
    5 => :lift(u8(rng.below(256)))
    6 => :restart
    7..=11 => :claim_run(who, picks)
    12 => :add_option(Setting.all[rng.below(5)], sends_list: rng.below(3) == 0)
    else => :play(who, picks, passes: rng.below(3) > 0)
  }
}

test "it does so over a long campaign too" {
  set_time_limit(5m)
  var rng = random.new(each(1, 2, 3, 4, 5, 6, 7, 8))
  names_options = each(false, true)
  compare(List.filled_by(100, _ => likely_step(edit rng, names_options)))
}

test "it does so over a long campaign with builds" {
  set_time_limit(5m)
  var rng = random.new(each(11, 12, 13, 14, 15, 16))
  names_options = each(false, true)
  compare(List.filled_by(100, _ => if rng.below(6) == 0 {
    :announce(u8(rng.below(256)), start_over: rng.below(4) == 0)
  } else {
    likely_step(edit rng, names_options)
  }))
}

test "it does so when testers often play something else" {
  set_time_limit(5m)
  var rng = random.new(each(21, 22, 23, 24, 25, 26, 27, 28))
  compare(List.filled_by(100, _ => match rng.below(8) {
    0 => :announce(u8(rng.below(256)), start_over: rng.below(4) == 0)
    1..=3 => :stray(Who(rng.below(2)), likely_picks(edit rng), passes: rng.below(2) == 0)
    else => likely_step(edit rng, names_options: false)
  }))
}

test "it does so when most runs fail, and builds keep saying that they're fixed" {
  set_time_limit(5m)
  var rng = random.new(each(31, 32, 33, 34))
  compare(List.filled_by(100, _ => match rng.below(8) {
    0 => :announce(u8(rng.below(256)), start_over: false)
    1..=5 => :play(Who(rng.below(2)), samples.no_picks, passes: rng.below(5) < 2)
    else => likely_step(edit rng, names_options: false)
  }))
}
