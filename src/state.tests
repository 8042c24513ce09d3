// These tests break each rule in `State.rules` and `State.invariants` on purpose. The mutations
// never do, so nothing else would notice if a rule were weakened or removed.
//
// An edit often breaks several rules, and only the first is reported. So these rely on the order in
// which `State.rules` lists them, and a rule that an earlier one hides is asked directly.

const setup = Setup { title: "Spring Cup", material: "Linalool", ladder: Ladder {} }

// Sam stewards the cup, which is open. Ann has its set 1, and its set 2 hasn't been handed out.
fn sample_state() -> State {
  var db = State {}
  db.contests.put("cup", Contest { setup, stage: :open, ending: :sparing })
  add_steward(edit db, "sam")
  db.sets.put(("cup", 1), VialSet { ..fresh_set, times_handed_out: 1 })
  db.sets.put(("cup", 2), fresh_set)
  for number in [1, 2] { set_odd(edit db, number, "B") }
  db.runs.put(("cup", "ann"), Run { set_number: 1 })
  db
}

const fresh_set = VialSet { level: 1, codes: ["A", "B", "C"], status: :ready }

fn set_odd(edit db: State, number: Int, code: Code) {
  db.odd_vials.put(("cup", number), Private("cup", code))
}

fn edit_set(edit db: State, number: Int, change: fn(edit VialSet)) {
  _ = db.sets.update(("cup", number), set => change(edit set))
}

fn add_steward(edit db: State, user_id: Str) { db.stewards.put(("cup", user_id), Moment.epoch()) }

fn set_stage(edit db: State, stage: Stage) {
  db.contests.put("cup", Contest { setup, stage, ending: :sparing })
}

// Returns the name of the rule that this edit breaks, or "" if it's allowed.
fn broken_rule(
  user_id: Str,
  role: Role,
  before: State = sample_state(),
  make_edit: fn(edit State),
) -> Text {
  var after = copy before, tx = saved_state.fake_tx(user_id, Moment.epoch(), role.rank())
  make_edit(edit after)
  saved_state.run_rules(before, after, edit tx)
  if tx.broken_rule is some(rule) { "{rule.text()}" } else { "" }
}

test "only an admin adds, names or removes someone else" {
  var before = sample_state()
  before.names.put("ann", "Ann")
  expect broken_rule("ann", :chemist, before, db => db.names.put("ann", "Annie")) == ""

  (role, change) = (Role.all[each(0..3)], each(1..=3))
  broken = broken_rule("sam", role, before, db => match change {
    1 => db.names.put("bo", "Bo")
    2 => db.names.put("ann", "Annie")
    else => db.names.remove("ann")
  })

  expect if role is :admin { broken == "" } else { broken.contains("only an admin") }
}

test "nobody but an admin adds themselves" {
  role = Role.all[each(0..3)]
  expect broken_rule("bo", role, db => db.names.put("bo", "Bo"))
    == if role is :admin { "" } else { "nobody but an admin adds themselves" }
}

test "a new name isn't another account's" {
  var before = sample_state()
  for (id, name) in [("ann", "Ann"), ("bo", "Bo")] { before.names.put(id, name) }
  (id, (name, is_anns)) =
    (each("ann", "bo", "cy"), each(("Ann", true), (" aNN\t", true), ("Ann B", false)))
  expect broken_rule("sam", :admin, before, db => db.names.put(id, name))
    == if is_anns and id != "ann" { "a new name isn't another account's" } else { "" }
  expect broken_rule("cy", :admin, before, db => db.names.put("cy", name)) == ""
}

test "only a contest's stewards change it, and only while they have that role" {
  expect broken_rule("sam", :steward, db => set_stage(edit db, :closed)) == ""
  expect broken_rule("tess", :admin, db => set_stage(edit db, :closed)).contains("change it")
  expect broken_rule("sam", :chemist, db => set_stage(edit db, :closed)).contains("change it")
}

test "a steward joins a contest for good" {
  expect broken_rule("tess", :steward, db => add_steward(edit db, "tess")) == ""
  expect broken_rule("bo", :chemist, db => add_steward(edit db, "bo")).contains("for good")
  expect broken_rule("sam", :steward, db => add_steward(edit db, "bo")).contains("for good")
  expect broken_rule("sam", :steward, db => db.stewards.remove(("cup", "sam"))).contains("for good")
}

test "an opened contest keeps its ladder, and can only close" {
  rule = "can only close"
  longer = Contest { setup: Setup { ..setup, ladder: Ladder { levels: 9 } }, stage: :open }
  expect broken_rule("sam", :steward, db => db.contests.put("cup", longer)).contains(rule)
  expect broken_rule("sam", :steward, db => db.contests.remove("cup")).contains(rule)
  expect broken_rule("sam", :steward, db => set_stage(edit db, :preparing)).contains(rule)

  var closed = sample_state()
  set_stage(edit closed, :closed)
  expect broken_rule("sam", :steward, closed, db => set_stage(edit db, :open)).contains(rule)
}

test "a contest opens with the sparing ending, and an opened one keeps its own" {
  (stage, was, now) =
    (each(Stage.preparing, Stage.open), Ending.all[each(0..2)], Ending.all[each(0..2)])
  var before = sample_state()
  before.contests.put("cup", Contest { setup, stage, ending: was })
  opened = Contest { setup, stage: :open, ending: now }
  is_allowed = if stage is :preparing { now is :sparing } else { now == was }
  broken = broken_rule("sam", :steward, before, db => db.contests.put("cup", opened))
  expect if is_allowed { broken == "" } else { broken.contains("sparing ending") }
}

test "a ready set keeps its dilution" {
  status = SetStatus.all[each(0..3)]
  var before = State {}
  set_stage(edit before, :preparing)
  add_steward(edit before, "sam")
  before.sets.put(("cup", 1), VialSet { ..fresh_set, level: 2, status })

  (ladder, is_rediluted) = each(
    (Ladder { strongest: 50 }, true),
    (Ladder { factor: 5 }, true),
    (Ladder { levels: 9, miss_limit: 9 }, false),
  )
  changed = Contest { setup: Setup { ..setup, ladder } }
  expect broken_rule("sam", :steward, before, db => db.contests.put("cup", changed))
    == if is_rediluted and status is :ready { "a ready set keeps its dilution" } else { "" }
}

test "only its stewards change a contest's sets" {
  expect broken_rule("bo", :chemist, db => set_odd(edit db, 2, "C")).contains("its sets")
  expect broken_rule("bo", :chemist, db => edit_set(edit db, 2, set => set.level = 2))
    .contains("its sets")
}

test "a set is fixed once it's been handed out" {
  expect broken_rule("sam", :steward, db => set_odd(edit db, 2, "C")) == ""
  expect broken_rule("sam", :steward, db => edit_set(edit db, 1, set => set.status = :retired))
    == ""

  rule = "a set is fixed"
  expect broken_rule("sam", :steward, db => set_odd(edit db, 1, "C")).contains(rule)
  expect broken_rule("sam", :steward, db => edit_set(edit db, 1, set => set.level = 2))
    .contains(rule)
  expect broken_rule("sam", :steward, db => db.sets.put(("cup", 1), fresh_set)).contains(rule)
  expect broken_rule("sam", :steward, db => db.sets.remove(("cup", 1))).contains(rule)
}

// Saves an answer for Ann, with none of the mutation's checks.
fn force_answer(edit db: State, number: Int, choice: Str, outcome: Outcome, turn: Int = 1) {
  db.answers.put(("cup", "ann", number), Private("ann", Answer { turn, level: 1, choice, outcome }))

  move(edit db, "ann", Progress {}.after(outcome != :miss, setup.ladder, :sparing))
}

fn move(edit db: State, chemist_id: Str, progress: Progress) {
  db.runs.put(("cup", chemist_id), Run { progress })
}

test "only a chemist has a run, and never in a contest that they've stewarded" {
  rule = "only a chemist has a run"
  expect broken_rule("bo", :chemist, db => move(edit db, "bo", Progress {})) == ""
  expect broken_rule("ann", :chemist, db => move(edit db, "bo", Progress {})).contains(rule)
  expect broken_rule("tess", :steward, db => move(edit db, "tess", Progress {})).contains(rule)
  expect broken_rule("sam", :chemist, db => move(edit db, "sam", Progress {})).contains(rule)
  expect broken_rule("ann", :steward, db => add_steward(edit db, "ann")).contains(rule)
}

test "a set is answered only once" {
  var missed = sample_state()
  force_answer(edit missed, 1, "A", :miss)
  expect broken_rule("ann", :chemist, missed, db => force_answer(edit db, 1, "B", :first_right))
    .contains("only once")
  expect broken_rule("ann", :chemist, missed, db => db.answers.remove(("cup", "ann", 1)))
    .contains("only once")
}

test "an answer is to the set that was given, at the chemist's level, while their run is on" {
  rule = "the set that was given"
  expect broken_rule("ann", :chemist, db => force_answer(edit db, 1, "A", :miss)) == ""
  expect broken_rule("ann", :chemist, db => force_answer(edit db, 2, "A", :miss)).contains(rule)

  var before = sample_state()
  match each(1..=5) {
    1 => set_stage(edit before, :closed)
    2 => edit_set(edit before, 1, set => set.status = :retired)
    3 => edit_set(edit before, 1, set => set.level = 2)
    4 => before.runs.put(("cup", "ann"), Run { progress: Progress { misses: 4 }, set_number: 1 })
    else =>
      before.runs.put(("cup", "ann"), Run { progress: Progress { passed_twice: 6 }, set_number: 1 })
  }

  expect broken_rule("ann", :chemist, before, db => force_answer(edit db, 1, "A", :miss))
    .contains(rule)
}

test "an answer is marked by the odd vial, and moves its chemist" {
  rule = "marked by the odd vial"
  expect broken_rule("ann", :chemist, db => force_answer(edit db, 1, "A", :first_right))
    .contains(rule)
  expect broken_rule("ann", :chemist, db => force_answer(edit db, 1, "B", each(:miss, :pass)))
    .contains(rule)

  uncounted_miss = broken_rule("ann", :chemist, db => {
    force_answer(edit db, 1, "A", :miss)
    move(edit db, "ann", Progress {})
  })

  expect uncounted_miss.contains(rule)

  wrongly_spared = broken_rule("ann", :chemist, db => {
    force_answer(edit db, 1, "A", :miss)
    spared = Answer { turn: 1, level: 1, choice: "A", outcome: :miss, is_spared: true }
    db.answers.put(("cup", "ann", 1), Private("ann", spared))
  })

  expect wrongly_spared.contains(rule)
}

test "an answer takes its chemist's next turn" {
  expect broken_rule("ann", :chemist, db => force_answer(edit db, 1, "A", :miss, turn: each(0, 2)))
    .contains("next turn")
}

test "only an answer moves anyone" {
  rule = "only an answer moves"
  expect broken_rule("ann", :chemist, db => move(edit db, "ann", Progress { level: 2 }))
    .contains(rule)
  expect broken_rule("bo", :chemist, db => move(edit db, "bo", Progress { passed_twice: 1 }))
    .contains(rule)
  expect broken_rule("ann", :chemist, db => db.runs.remove(("cup", "ann"))).contains(rule)
}

// Earlier rules stop a jump first, so this one is asked directly.
test "nobody moves more than one level at a time" {
  var before = sample_state(), after = sample_state()
  level = each(1..=5)
  move(edit before, "ann", Progress { level: 3 })
  move(edit after, "ann", Progress { level })
  expect moves_are_one_level(before, after) == (level is 2..=4)
}

fn set_status(edit db: State, number: Int, status: SetStatus) {
  edit_set(edit db, number, set => set.status = status)
}

test "a retired set stays retired, and a poured one isn't planned again" {
  var before = sample_state()
  (from, to) = (SetStatus.all[each(0..3)], SetStatus.all[each(0..3)])
  set_status(edit before, 2, from)
  expect broken_rule("sam", :steward, before, db => set_status(edit db, 2, to))
    == if Int(to) < Int(from) { "a retired set stays retired" } else { "" }
  expect broken_rule("sam", :steward, before, db => db.sets.remove(("cup", 2)))
    .contains("stays retired")
}

test "a closed contest never changes" {
  (stage, relabeled) = (
    each(Stage.open, Stage.closed),
    each(
      Setup { ..setup, title: "X" },
      Setup { ..setup, material: "X" },
      Setup { ..setup, briefing: "X" },
    ),
  )
  var before = sample_state()
  set_stage(edit before, stage)
  changed = Contest { setup: relabeled, stage, ending: :sparing }
  expect broken_rule("sam", :steward, before, db => db.contests.put("cup", changed))
    == if stage is :closed { "a closed contest never changes" } else { "" }
}

test "a closed contest's sets stay as they are" {
  rule = "a closed contest's sets"
  var closed = sample_state()
  set_stage(edit closed, :closed)
  expect broken_rule("sam", :steward, closed, db => set_odd(edit db, 2, "C")).contains(rule)
  expect broken_rule("sam", :steward, closed, db => set_status(edit db, 2, :retired)).contains(rule)
}

// Gives a chemist a set, with none of the mutation's checks.
fn force_deal(edit db: State, chemist_id: Str, number: Int, counted: Size = 1) {
  run = db.runs.get(("cup", chemist_id)) else Run {}
  db.runs.put(("cup", chemist_id), Run { ..run, set_number: number })
  edit_set(edit db, number, set => set.times_handed_out += counted)
}

test "a chemist is only given a ready set at their level, while their run is on" {
  expect broken_rule("bo", :chemist, db => force_deal(edit db, "bo", 2)) == ""

  var before = sample_state()
  match each(1..=7) {
    1 => set_stage(edit before, :closed)
    2 => set_status(edit before, 2, :planned)
    3 => set_status(edit before, 2, :retired)
    4 => edit_set(edit before, 2, set => set.level = 2)
    5 => before.sets.remove(("cup", 2))
    6 => move(edit before, "bo", Progress { misses: 4 })
    else => move(edit before, "bo", Progress { passed_twice: 6 })
  }

  expect broken_rule("bo", :chemist, before, db => force_deal(edit db, "bo", 2))
    .contains("only given")
}

test "a chemist isn't given a set that they've answered" {
  var before = sample_state()
  force_answer(edit before, 1, "A", :miss)
  expect broken_rule("ann", :chemist, before, db => force_deal(edit db, "ann", 2)) == ""
  expect broken_rule("ann", :chemist, before, db => force_deal(edit db, "ann", 1))
    .contains("new to them")
}

test "a set's count goes up just when a chemist is given it" {
  rule = "a set's count"
  expect broken_rule("bo", :chemist, db => force_deal(edit db, "bo", 2, counted: each(0, 2)))
    .contains(rule)
  expect broken_rule("bo", :chemist, db => edit_set(edit db, 2, set => set.times_handed_out = 1))
    .contains(rule)
  expect broken_rule("ann", :chemist, db => force_deal(edit db, "ann", 1)).contains(rule)
}

test "a chemist keeps their set until they answer it or it's retired" {
  rule = "keeps their set"
  expect broken_rule("ann", :chemist, db => force_deal(edit db, "ann", 2)).contains(rule)
  expect broken_rule("ann", :chemist, db => move(edit db, "ann", Progress {})).contains(rule)

  var retired = sample_state()
  set_status(edit retired, 1, :retired)
  expect broken_rule("ann", :chemist, retired, db => force_deal(edit db, "ann", 2)) == ""
}

test "a set's odd vial is one of its three" {
  rule = "a set's odd vial"
  expect broken_rule("sam", :steward, db => set_odd(edit db, 2, "D")).contains(rule)
  expect broken_rule("sam", :steward, db => db.odd_vials.remove(("cup", 2))).contains(rule)
  expect broken_rule("sam", :steward, db => db.sets.put(("cup", 3), fresh_set)).contains(rule)
  expect broken_rule("sam", :steward, db => edit_set(edit db, 2, set => set.codes = [
    "A", "C", "D",
  ])).contains(rule)
}

test "a choice is one of its set's three vials" {
  expect broken_rule("ann", :chemist, db => force_answer(edit db, 1, "C", :miss)) == ""
  expect broken_rule("ann", :chemist, db => force_answer(edit db, 1, "D", :miss))
    .contains("a choice is one")
}

// The rules stop a change from doing this, so it's asked as it is of the rows at a start.
test "a set that's held or answered counts as handed out" {
  var db = sample_state()
  match each(1..=3) {
    1 => force_answer(edit db, 1, "A", :miss)
    2 => db.runs.put(("cup", "ann"), warmed_up)
    else => {}
  }

  expect sets_in_use_are_handed_out(State {}, db)

  match each(1..=3) {
    1 => db.sets.put(("cup", 1), fresh_set)
    2 => set_status(edit db, 1, :planned)
    else => db.sets.remove(("cup", 1))
  }

  expect not sets_in_use_are_handed_out(State {}, db)
}

const warming_up = Run { set_number: 1, warm_up: :held }
const warmed_up = Run { warm_up: :answered(1, false) }

fn with_anns_run(run: Run, base: State = sample_state()) -> State {
  var db = copy base
  db.runs.put(("cup", "ann"), run)
  db
}

// Returns the rule that's broken by changing Ann's run from one to the other.
fn broken_by_run(was: Run, now: Run, db: State = sample_state()) -> Text {
  broken_rule("ann", :chemist, with_anns_run(was, db), it => it.runs.put(("cup", "ann"), now))
}

test "a set is a warm-up just if it was given as one" {
  rule = "just if it was given as one"
  expect broken_by_run(Run { set_number: 1 }, warming_up).contains(rule)
  expect broken_by_run(warming_up, Run { set_number: 1 }).contains(rule)
  expect broken_by_run(Run {}, Run { warm_up: :held }).contains(rule)
  expect broken_rule("ann", :chemist, with_anns_run(Run {}), db => force_warm_up(edit db, 2)) == ""
}

fn force_warm_up(edit db: State, number: Int) {
  force_deal(edit db, "ann", number)
  _ = db.runs.update(("cup", "ann"), run => { run.warm_up = :held })
}

test "a chemist answers only the warm-up that they hold, and has no other" {
  rule = "only the warm-up that they hold"
  expect broken_by_run(warming_up, warmed_up) == ""
  expect broken_by_run(Run { set_number: 1 }, warmed_up).contains(rule)
  expect broken_by_run(warming_up, Run { warm_up: :answered(2, false) }).contains(rule)
  expect broken_rule("ann", :chemist, with_anns_run(warmed_up), db => force_warm_up(edit db, 2))
    .contains(rule)
  for now in [Run {}, Run { warm_up: :answered(1, true) }] {
    expect broken_by_run(warmed_up, now) != ""
  }

  var before = sample_state()
  if each(true, false) {
    set_stage(edit before, :closed)
  } else {
    set_status(edit before, 1, :retired)
  }

  expect broken_by_run(warming_up, warmed_up, before).contains(rule)
}

test "a warm-up moves nobody, and comes before any answer that counts" {
  rule = "a warm-up moves nobody"
  expect broken_rule("ann", :chemist, state_with_a_miss(), db => force_warm_up(edit db, 2))
    .contains(rule)

  before = with_anns_run(warming_up)
  expect broken_rule("ann", :chemist, before, db => force_answer(edit db, 1, "A", :miss))
    .contains(rule)

  // Another rule stops these first, so this one is asked directly.
  progress = each(
    Progress { level: 2 },
    Progress { has_one_right: true },
    Progress { misses: 1 },
    Progress { passed_twice: 1 },
  )
  expect not warm_ups_count_for_nothing(before, with_anns_run(Run { ..warmed_up, progress }))
}

test "a chemist is never given their warm-up's set again, and can't answer it" {
  expect broken_rule("ann", :chemist, with_anns_run(warmed_up), db => force_deal(edit db, "ann", 1))
    .contains("new to them")

  before = with_anns_run(Run { ..warmed_up, set_number: 1 })
  expect broken_rule("ann", :chemist, before, db => force_answer(edit db, 1, "A", :miss))
    .contains("the set that was given")
}

// The rules stop a change from doing this, so it's asked as it is of the rows at a start.
test "a chemist who holds a warm-up has no answers" {
  expect warm_ups_are_held_first(State {}, with_anns_run(warming_up))
  expect not warm_ups_are_held_first(State {}, with_anns_run(warming_up, state_with_a_miss()))
}

// Ann has missed set 1, and that counts.
fn state_with_a_miss() -> State {
  var db = sample_state()
  force_answer(edit db, 1, "A", :miss)
  db
}

// Strikes set 1 and gives Ann this progress, with none of the mutation's checks.
fn force_strike(edit db: State, steward_id: Str = "sam", progress: Progress = Progress {}) {
  db.strikes.put(("cup", 1), Strike { reason: :spoiled, steward_id })
  set_status(edit db, 1, :retired)
  move(edit db, "ann", progress)
}

test "only an open contest's stewards strike its sets, and for good" {
  rule = "strike its sets"
  var before = state_with_a_miss()
  set_status(edit before, 1, :retired)
  expect broken_rule("sam", :steward, before, db => force_strike(edit db)) == ""
  expect broken_rule("sam", :steward, before, db => force_strike(edit db, "tess")).contains(rule)
  for (user_id, role) in [("tess", Role.admin), ("sam", Role.chemist), ("ann", Role.chemist)] {
    expect broken_rule(user_id, role, before, db => force_strike(edit db, user_id)).contains(rule)
  }

  var closed = copy before
  set_stage(edit closed, :closed)
  expect broken_rule("sam", :steward, closed, db => force_strike(edit db)).contains(rule)

  force_strike(edit before)
  reworded = Strike { reason: :poured_wrongly, steward_id: "sam" }
  expect broken_rule("sam", :steward, before, db => db.strikes.put(("cup", 1), reworded))
    .contains(rule)
  expect broken_rule("sam", :steward, before, db => db.strikes.remove(("cup", 1))).contains(rule)
}

// Earlier rules stop these first, so this one is asked directly too.
test "a strike does nothing to a chemist but give back a miss" {
  var after = state_with_a_miss()
  force_strike(edit after)
  expect strikes_only_give_back(state_with_a_miss(), after)

  match each(1..=7) {
    1 => move(edit after, "ann", Progress { level: 2 })
    2 => move(edit after, "ann", Progress { has_one_right: true })
    3 => move(edit after, "ann", Progress { passed_twice: 1 })
    4 => move(edit after, "ann", Progress { misses: 4 })
    5 => move(edit after, "bo", Progress {})
    6 => force_deal(edit after, "ann", 2)
    else => after.answers.remove(("cup", "ann", 1))
  }

  expect not strikes_only_give_back(state_with_a_miss(), after)
  expect broken_rule("sam", :steward, state_with_a_miss(), db => db = copy after) != ""
}

test "no miss is given back without a strike" {
  before = state_with_a_miss()
  expect broken_rule("sam", :steward, before, db => move(edit db, "ann", Progress {}))
    .contains("only a chemist has a run")
  expect broken_rule("ann", :chemist, before, db => move(edit db, "ann", Progress {}))
    .contains("only an answer moves")
}

test "a struck set has been handed out, and is retired" {
  (number, status) = each((1, SetStatus.ready), (2, SetStatus.retired))
  broken = broken_rule("sam", :steward, db => {
    db.strikes.put(("cup", number), Strike { reason: :spoiled, steward_id: "sam" })
    set_status(edit db, number, status)
  })

  expect broken.contains("a struck set")
}

test "a run's misses are those that were neither spared nor struck" {
  rule = "neither spared nor struck"
  kept = Progress { misses: 1 }
  expect broken_rule(
    "sam",
    :steward,
    state_with_a_miss(),
    db => force_strike(edit db, progress: kept),
  ).contains(rule)

  // Here her miss is in set 2, so striking set 1 owes her nothing.
  var before = sample_state()
  force_deal(edit before, "ann", 2)
  force_answer(edit before, 2, "A", :miss)
  expect broken_rule("sam", :steward, before, db => force_strike(edit db, progress: kept)) == ""
  expect broken_rule("sam", :steward, before, db => force_strike(edit db)).contains(rule)
}
