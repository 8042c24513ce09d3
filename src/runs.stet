// A chemist's run, in which they take a set, answer it, and take another. The first may be a
// warm-up. The claims here are spelled out and proved in the two parts.
part report_proofs
part run_effects

import calls
import server/backend { After, Tx, User }
import server/private_rows { Private }
import ../share/ladder { Ladder }
import ../share/staircase { Ending, Mark, Outcome, Progress, replay }
import ./access
import ./dealing { Draw }
import ./state { Answer, Contest, Run, State, VialSet, WarmUp }

// ## Taking a set

// A transaction can't draw a random number, so that's done first.
export mutation take_set(_user: User, id: Text) -> After<Deal, ()> {
  After(Deal { id, draw: dealing.new_draw(), is_warm_up: false })
}

export mutation take_warm_up(_user: User, id: Text) -> After<Deal, ()> {
  After(Deal { id, draw: dealing.new_draw(), is_warm_up: true })
}

data Deal { id: Text, draw: Draw, is_warm_up: Bool }

Deal is backend.Change {
  fn save(self, user: User, edit db: State, edit _tx: Tx) {
    deal(user, edit db, @id, @draw, @is_warm_up)
  }
}

// A chemist who already has a set keeps it, so they can't shop around for an easier one.
pub fn deal(user: User, edit db: State, id: Text, draw: Draw, is_warm_up: Bool) {
  claim succeeds == may_take_a_set(old db, user, id, is_warm_up)
  claim if succeeds { has_a_set_if_any_is_left(old db, db, id, user.id) }
  claim if succeeds { is_given_a_least_held_set(old db, db, id, user.id) }
  claim if succeeds { is_given_the_right_kind(old db, db, id, user.id, is_warm_up) } by {
    state.run_follows_its_answers(old db, (id, user.id))
  }

  claim if succeeds and (old db).runs_match_answers() { db.runs_match_answers() } by {
    state.run_follows_its_answers(old db, (id, user.id))
  }

  (_, run) = access.run_to_continue(db, user, id)
  if is_warm_up { check_may_warm_up(db, id, user.id, run) }
  if dealing.held_set(db, id, run) is not none { return }

  // If there's no set for them, the run is still saved, so that the stewards see them waiting.
  set_number = dealing.pick_set(db, id, user.id, run.progress.level, draw)
  warm_up: WarmUp = match run.warm_up {
    :answered(_, _) => run.warm_up
    else => if is_warm_up and set_number is not none { :held } else { :unused }
  }

  db.runs.put((id, user.id), Run { ..run, set_number, warm_up })
  if set_number is some(number) {
    _ = db.sets.update((id, number), set => { set.times_handed_out += 1 })
  }
}

fn check_may_warm_up(db: State, id: Str, chemist_id: Str, run: Run) {
  if run.warm_up is :answered(_, _) {
    fail calls.invalid("You've already had your warm-up in this contest.")
  }

  holds_one_that_counts = run.warm_up is not :held and dealing.held_set(db, id, run) is not none
  if holds_one_that_counts or not db.answers.keys_in(:under((id, chemist_id))).is_empty() {
    fail calls.invalid("Your run has started, so it's too late for a warm-up.")
  }
}

// ## Answering it

// The page says which set it was showing, so that an old screen can't answer a newer set.
export mutation answer(user: User, edit db: State, id: Text, set_number: Int, choice: Text) {
  spec is_warm_up = (old db).runs.row((id, user.id))?.warm_up == :held
  claim succeeds == may_answer(old db, user, id, set_number, choice)
  claim if succeeds and is_warm_up {
    only_marks_warm_up(old db, db, (id, user.id), set_number, choice)
  }

  claim if succeeds and not is_warm_up {
    state.saved_answer(db.answers, (id, user.id), set_number)?.choice == choice
  }

  claim if succeeds and (old db).runs_match_answers() { db.runs_match_answers() } by {
    if not is_warm_up {
      answer_keeps_histories(old db, db, (id, user.id), set_number)
    }
  }

  check_not_answered(db, id, user.id, set_number)
  (contest, run) = access.run_to_continue(db, user, id)
  check_choice(db, id, run, set_number, choice)

  is_right = access.is_odd_vial(db, id, set_number, choice)
  if run.warm_up is :held {
    warm_up = WarmUp.answered(set_number, is_right)
    db.runs.put((id, user.id), Run { ..run, set_number: none, warm_up })
  } else {
    count_answer(edit db, contest, (id, user.id), run, set_number, choice, is_right)
  }
}

// Saves an answer that counts, and moves its chemist.
fn count_answer(
  edit db: State,
  contest: Contest,
  run_key: (Text, Text),
  run: Run,
  set_number: Int,
  choice: Text,
  is_right: Bool,
) {
  (id, chemist_id) = run_key
  (ladder, ending) = (contest.setup.ladder, contest.ending)
  saved = Answer {
    turn: db.answers.count_under(run_key) + 1,
    level: run.progress.level,
    choice,
    outcome: run.progress.outcome(is_right),
    is_spared: run.progress.spares(is_right, ladder, ending),
  }

  db.answers.insert((id, chemist_id, set_number), Private(chemist_id, saved))
  progress = run.progress.after(is_right, ladder, ending)
  db.runs.put(run_key, Run { ..run, progress, set_number: none, new_misses_back: 0 })
}

fn check_not_answered(db: State, id: Str, chemist_id: Str, number: Int) {
  warm_up_set = db.runs.get((id, chemist_id))?.warm_up.answered_set()
  if warm_up_set == number or db.answers.has((id, chemist_id, number)) {
    fail calls.invalid("You've already answered set {number}, and that answer stands.")
  }
}

// The choice has to be a vial in the set that the chemist holds.
fn check_choice(db: State, id: Str, run: Run, number: Int, choice: Str) {
  if run.set_number != number {
    fail calls.invalid("That isn't the set that you were given.")
  }

  set = db.sets.get((id, number)) else panic("a set that has been handed out is never removed")
  if set.level != run.progress.level { panic("a chemist is only given a set at their level") }
  if set.status is not :ready {
    fail calls.invalid("A steward has retired that set. Take another.")
  }

  if db.strikes.has((id, number)) { panic("a struck set is retired") }
  if not set.codes.any(code => code == choice) {
    fail calls.invalid("Choose one of this set's three vials.")
  }
}

// ## Reporting a run

// What a chemist is doing. They're `waiting` if there's no new set for them at their level,
// `stopped` if the contest closed before they had finished, and `absent` if it closed before they
// had asked for a set.
pub type Situation = ready | sniffing(HeldSet) | waiting | finished | stopped | absent

pub data HeldSet { number: Int, codes: List<Text>, is_warm_up: Bool }

// One answer in a run. `odd` is none until the user may know it.
pub data Trial {
  key turn: Int,
  set_number: Int,
  level: Int,
  choice: Text,
  outcome: Outcome,
  is_spared: Bool,
  is_struck: Bool,
  odd: Text?,
}

pub data WarmUpResult { is_right: Bool, is_struck: Bool }

// `lost_set` is a set that was retired while the chemist had it, until they take another.
// `warm_up` is none until they've answered one.
pub data RunReport {
  progress: Progress,
  situation: Situation,
  trials: List<Trial>,
  lost_set: Int?,
  warm_up: WarmUpResult?,
}

export query mine(user: User, db: State, id: Text) -> RunReport {
  claim if succeeds { is_true_report(result, db, (id, user.id)) }

  report(db, user, id, user.id)
}

pub fn report(db: State, user: User, id: Str, chemist_id: Str) -> RunReport {
  claim succeeds
    == (access.bench(db, user, id) succeeds
      or (chemist_id == user.id and access.contest(db, user, id) succeeds))
  claim if succeeds { is_true_report(result, db, (id, chemist_id)) } by {
    answers_by_turn_are_the_path(result.trials, db, (id, chemist_id))
  }

  (run, answers) = access.run_and_answers(db, user, id, chemist_id)
  trials = trials_of(db, user, id, answers)
  contest = access.contest(db, user, id)
  RunReport {
    progress: run.progress,
    situation: situation(db, id, contest, chemist_id, run),
    trials: trials.sorted_by(trial => trial.turn),
    lost_set: if dealing.held_set(db, id, run) is none { run.set_number } else { none },
    warm_up: warm_up_result(db, id, run),
  }
}

fn warm_up_result(db: State, id: Str, run: Run) -> WarmUpResult? {
  :answered(set_number, is_right) = run.warm_up else return none
  WarmUpResult { is_right, is_struck: db.strikes.has((id, set_number)) }
}

pub fn trials_of(db: State, user: User, id: Str, answers: [(Int, Answer)]) -> List<Trial> {
  answers.map(((set_number, answer)) => Trial {
    turn: answer.turn,
    set_number,
    level: answer.level,
    choice: answer.choice,
    outcome: answer.outcome,
    is_spared: answer.is_spared,
    is_struck: db.strikes.has((id, set_number)),
    odd: access.revealed_odd_vial(db, user, id, set_number),
  })
}

pub fn situation(db: State, id: Str, contest: Contest, chemist_id: Str, run: Run) -> Situation {
  if run.progress.is_finished(contest.setup.ladder) { return :finished }
  if contest.stage is :closed {
    return if db.runs.has((id, chemist_id)) { :stopped } else { :absent }
  }

  if dealing.held_set(db, id, run) is some(number) and db.sets.get((id, number)) is some(set) {
    codes = set.codes.map(code => Text(code))
    return :sniffing(HeldSet { number, codes, is_warm_up: run.warm_up is :held })
  }

  // A newcomer has to ask even if there's no set, since that's how the stewards learn of them.
  if not db.runs.has((id, chemist_id)) { return :ready }

  if dealing.sets_left(db, id, chemist_id, run.progress.level).is_empty() {
    :waiting
  } else {
    :ready
  }
}
