// A chemist's run, in which they take a set, answer it, and take another. The first may be a
// warm-up.
part paths

import calls
import server/backend { After, Tx, User }
import server/private_rows { Private }
import ../share/ladder { Ladder }
import ../share/staircase { Ending, Mark, Outcome, Progress, replay }
import ./access
import ./dealing { Draw }
import ./state { Answer, Contest, Run, State, VialSet, WarmUp }

// What a chemist is doing. They're `waiting` if there's no new set for them at their level,
// `stopped` if the contest closed before they had finished, and `absent` if it closed before they
// had asked for a set.
pub type Situation = ready | sniffing(HeldSet) | waiting | finished | stopped | absent

pub data HeldSet { number: Int, codes: List<Text>, is_warm_up: Bool }

// One answer in a run. `odd` is none until the user may know it.
pub data Trial {
  key turn: Int,
  set_number: Int,
  level: Int,
  choice: Text,
  outcome: Outcome,
  is_spared: Bool,
  is_struck: Bool,
  odd: Text?,
}

pub data WarmUpResult { is_right: Bool, is_struck: Bool }

// `lost_set` is a set that was retired while the chemist had it, until they take another.
// `warm_up` is none until they've answered one.
pub data RunReport {
  progress: Progress,
  situation: Situation,
  trials: List<Trial>,
  lost_set: Int?,
  warm_up: WarmUpResult?,
}

export query mine(user: User, db: State, id: Text) -> RunReport {
  claim if succeeds { is_true_report(result, db, (id, user.id)) }

  report(db, user, id, user.id)
}

pub fn report(db: State, user: User, id: Str, chemist_id: Str) -> RunReport {
  claim succeeds
    == (access.bench(db, user, id) succeeds
      or (chemist_id == user.id and access.contest(db, user, id) succeeds))
  claim if succeeds { is_true_report(result, db, (id, chemist_id)) }

  (run, answers) = access.run_and_answers(db, user, id, chemist_id)
  trials = trials_of(db, user, id, answers)
  contest = access.contest(db, user, id)
  by_turn = trials.sorted_by(trial => trial.turn)
  proof answers_by_turn_are_the_path(
    by_turn,
    db.answers,
    db.strikes,
    (id, chemist_id),
    run.progress,
    contest.setup.ladder,
    contest.ending,
  )
  prove if db.runs_match_answers() { db.run_matches_answers((id, chemist_id)) }
  prove if db.runs_match_answers() {
    given_back = state.misses_in(db.answers, db.strikes, (id, chemist_id), :struck)
    state.answers_lead_to(
      run.progress,
      given_back,
      db.answers,
      (id, chemist_id),
      contest.setup.ladder,
      contest.ending,
    )
  } by {
    state.no_answers_lead_to_the_start(
      db.answers,
      db.strikes,
      (id, chemist_id),
      contest.setup.ladder,
      contest.ending,
    )
  }

  RunReport {
    progress: run.progress,
    situation: situation(db, id, contest, chemist_id, run),
    trials: by_turn,
    lost_set: if dealing.held_set(db, id, run) is none { run.set_number } else { none },
    warm_up: warm_up_result(db, id, run),
  }
}

fn warm_up_result(db: State, id: Str, run: Run) -> WarmUpResult? {
  :answered(set_number, is_right) = run.warm_up else return none
  WarmUpResult { is_right, is_struck: db.strikes.has((id, set_number)) }
}

pub fn trials_of(db: State, user: User, id: Str, answers: [(Int, Answer)]) -> List<Trial> {
  answers.map(((set_number, answer)) => Trial {
    turn: answer.turn,
    set_number,
    level: answer.level,
    choice: answer.choice,
    outcome: answer.outcome,
    is_spared: answer.is_spared,
    is_struck: db.strikes.has((id, set_number)),
    odd: access.revealed_odd_vial(db, user, id, set_number),
  })
}

pub fn situation(db: State, id: Str, contest: Contest, chemist_id: Str, run: Run) -> Situation {
  if run.progress.is_finished(contest.setup.ladder) { return :finished }
  if contest.stage is :closed {
    return if db.runs.has((id, chemist_id)) { :stopped } else { :absent }
  }

  if dealing.held_set(db, id, run) is some(number) and db.sets.get((id, number)) is some(set) {
    codes = set.codes.map(code => Text(code))
    return :sniffing(HeldSet { number, codes, is_warm_up: run.warm_up is :held })
  }

  // A newcomer has to ask even if there's no set, since that's how the stewards learn of them.
  if not db.runs.has((id, chemist_id)) { return :ready }

  if dealing.sets_left(db, id, chemist_id, run.progress.level).is_empty() {
    :waiting
  } else {
    :ready
  }
}

// A transaction can't draw a random number, so that's done first.
export mutation take_set(_user: User, id: Text) -> After<Deal, ()> {
  After(Deal { id, draw: dealing.new_draw(), is_warm_up: false })
}

export mutation take_warm_up(_user: User, id: Text) -> After<Deal, ()> {
  After(Deal { id, draw: dealing.new_draw(), is_warm_up: true })
}

data Deal { id: Text, draw: Draw, is_warm_up: Bool }

Deal is backend.Change {
  fn save(self, user: User, edit db: State, edit _tx: Tx) {
    deal(user, edit db, @id, @draw, @is_warm_up)
  }
}

// A chemist who already has a set keeps it, so they can't shop around for an easier one.
pub fn deal(user: User, edit db: State, id: Text, draw: Draw, is_warm_up: Bool) {
  // Nobody who may go on is refused, or left waiting while there's a set that they could have.
  claim succeeds
    == (access.run_to_continue(old db, user, id) succeeds
      and if is_warm_up { may_ask_for_warm_up(old db, (id, user.id)) })
  claim if succeeds {
    db.runs.row((id, user.id)) is some(saved)
      and ((saved.set_number is some(held) and db.sets.row((id, held))?.status == :ready)
        or every number: Int {
          not dealing.could_have(old db, id, user.id, saved.progress.level, number)
        })
  }

  claim if succeeds and db.runs.row((id, user.id)) is some(saved) {
    if saved.set_number is some(given) and (old db).runs.row((id, user.id))?.set_number != given {
      dealing.is_least_held(old db, id, user.id, saved.progress.level, given)
    }
  }

  // A new set is the kind that they asked for, and a warm-up is on level 1.
  claim if succeeds and db.runs.row((id, user.id)) is some(saved) {
    if saved.set_number is some(given) and (old db).runs.row((id, user.id))?.set_number != given {
      (saved.warm_up is :held) == is_warm_up
        and if is_warm_up and (old db).runs_match_answers() { db.sets.row((id, given))?.level == 1 }
    }
  }

  claim if succeeds and (old db).runs_match_answers() { db.runs_match_answers() }

  (contest, run) = access.run_to_continue(db, user, id)
  if is_warm_up { check_may_warm_up(db, id, user.id, run) }
  if dealing.held_set(db, id, run) is not none { return }
  proof state.no_answers_lead_to_the_start(
    db.answers,
    db.strikes,
    (id, user.id),
    contest.setup.ladder,
    contest.ending,
  )

  proof state.only_answers_leave_level_1(
    run.progress,
    state.misses_in(db.answers, db.strikes, (id, user.id), :struck),
    db.answers,
    (id, user.id),
    contest.setup.ladder,
    contest.ending,
  )

  // If there's no set for them, the run is still saved, so that the stewards see them waiting.
  set_number = dealing.next_set(db, id, user.id, run.progress.level, draw)
  warm_up: WarmUp = match run.warm_up {
    :answered(_, _) => run.warm_up
    else => if is_warm_up and set_number is not none { :held } else { :unused }
  }

  db.runs.put((id, user.id), Run { ..run, set_number, warm_up })
  if set_number is some(number) {
    _ = db.sets.update((id, number), set => { set.times_handed_out += 1 })
  }
}

// They've answered no set of either kind, and hold none that counts.
spec fn may_ask_for_warm_up(db: State, run_key: (Text, Text)) -> Bool {
  run = db.runs.row(run_key) else Run {}
  has_a_set = run.set_number is some(number) and db.sets.row((run_key.0, number))?.status == :ready
  db.answers.count_in(:under(run_key)) == 0
    and (run.warm_up is :held or (run.warm_up is :unused and not has_a_set))
}

fn check_may_warm_up(db: State, id: Str, chemist_id: Str, run: Run) {
  if run.warm_up is :answered(_, _) {
    fail calls.invalid("You've already had your warm-up in this contest.")
  }

  holds_one_that_counts = run.warm_up is not :held and dealing.held_set(db, id, run) is not none
  if holds_one_that_counts or not db.answers.keys_in(:under((id, chemist_id))).is_empty() {
    fail calls.invalid("Your run has started, so it's too late for a warm-up.")
  }
}

// The page says which set it was showing, so that an old screen can't answer a newer set.
export mutation answer(user: User, edit db: State, id: Text, set_number: Int, choice: Text) {
  // Any of the held set's vials is accepted, and unless it's a warm-up, that choice is saved.
  spec was = (old db).runs.row((id, user.id)) else Run {}
  claim succeeds
    == (access.run_to_continue(old db, user, id) succeeds
      and (old db).runs.row((id, user.id))?.set_number == set_number
      and (old db).answers.row((id, user.id, set_number)) is none
      and was.warm_up.answered_set() != set_number
      and (old db).sets.row((id, set_number)) is some(held)
      and held.status is :ready
      and any code in held.codes { code == choice })
  claim if succeeds and was.warm_up is not :held {
    state.saved_answer(db.answers, (id, user.id), set_number)?.choice == choice
  }

  // A warm-up is marked by the odd vial, and changes no answer and nobody's progress.
  claim if succeeds and was.warm_up is :held {
    db.recorded_odd_vial(id, set_number) is some(odd)
      and db.runs.row((id, user.id))?.warm_up == WarmUp.answered(set_number, choice == odd)
      and identical(db.answers, (old db).answers)
      and every key: (Text, Text) {
        db.runs.row(key)?.progress == (old db).runs.row(key)?.progress
      }
  }

  claim if succeeds and (old db).runs_match_answers() { db.runs_match_answers() }

  warm_up_set = db.runs.get((id, user.id))?.warm_up.answered_set()
  if warm_up_set == set_number or db.answers.has((id, user.id, set_number)) {
    fail calls.invalid("You've already answered set {set_number}, and that answer stands.")
  }

  (contest, run) = access.run_to_continue(db, user, id)
  set = set_to_answer(db, id, run, set_number)
  if not set.codes.any(code => code == choice) {
    fail calls.invalid("Choose one of this set's three vials.")
  }

  is_right = access.is_odd_vial(db, id, set_number, choice)
  if run.warm_up is :held {
    warm_up = WarmUp.answered(set_number, is_right)
    db.runs.put((id, user.id), Run { ..run, set_number: none, warm_up })
    return
  }

  turn = db.answers.count_under((id, user.id)) + 1
  (ladder, ending) = (contest.setup.ladder, contest.ending)
  saved = Answer {
    turn,
    level: set.level,
    choice,
    outcome: run.progress.outcome(is_right),
    is_spared: run.progress.spares(is_right, ladder, ending),
  }

  db.answers.insert((id, user.id, set_number), Private(user.id, saved))
  progress = run.progress.after(is_right, ladder, ending)
  db.runs.put((id, user.id), Run { ..run, progress, set_number: none, new_misses_back: 0 })

  // This chemist's history is one answer longer, and everyone else's is as it was.
  spec run_key = (id, user.id)
  proof state.answer_extends_history(
    (old db).answers,
    db.answers,
    run_key,
    set_number,
    run.progress,
    state.misses_in((old db).answers, db.strikes, run_key, :struck),
    is_right,
    ladder,
    ending,
  )
  proof state.answer_adds_its_miss(
    (old db).answers,
    db.answers,
    db.strikes,
    run_key,
    set_number,
    run_key,
  )
  prove every other: (Text, Text) {
    if other != run_key and (old db).run_matches_answers(other) { db.run_matches_answers(other) }
  } by {
    given_back = state.misses_in(db.answers, db.strikes, other, :struck)
    state.answer_adds_its_miss((old db).answers, db.answers, db.strikes, run_key, set_number, other)
    state.answer_leaves_other_histories(
      (old db).answers,
      db.answers,
      run_key,
      set_number,
      other,
      given_back,
    )
  }
}

fn set_to_answer(db: State, id: Str, run: Run, number: Int) -> VialSet {
  if run.set_number != number {
    fail calls.invalid("That isn't the set that you were given.")
  }

  set = db.sets.get((id, number)) else panic("a set that has been handed out is never removed")
  if set.level != run.progress.level { panic("a chemist is only given a set at their level") }
  if set.status is not :ready {
    fail calls.invalid("A steward has retired that set. Take another.")
  }

  if db.strikes.has((id, number)) { panic("a struck set is retired") }
  set
}
