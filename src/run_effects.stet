// What taking and answering a set have to do, and the lemma that proves it of an answer.
part of runs

// ## Taking a set

// Nobody who may go on is refused.
spec fn may_take_a_set(db: State, user: User, id: Text, is_warm_up: Bool) -> Bool {
  access.run_to_continue(db, user, id) succeeds
    and if is_warm_up { may_ask_for_warm_up(db, (id, user.id)) }
}

// They've answered no set of either kind, and hold none that counts.
spec fn may_ask_for_warm_up(db: State, run_key: (Text, Text)) -> Bool {
  run = db.runs.row(run_key) else Run {}
  has_a_set = run.set_number is some(number) and db.sets.row((run_key.0, number))?.status == :ready
  db.answers.count_in(:under(run_key)) == 0
    and (run.warm_up is :held or (run.warm_up is :unused and not has_a_set))
}

// Nobody is left waiting while there's a set that they could have.
spec fn has_a_set_if_any_is_left(before: State, after: State, id: Text, chemist_id: Text) -> Bool {
  after.runs.row((id, chemist_id)) is some(saved)
    and ((saved.set_number is some(held) and after.sets.row((id, held))?.status == :ready)
      or every number: Int {
        not dealing.could_have(before, id, chemist_id, saved.progress.level, number)
      })
}

spec fn is_given_a_least_held_set(before: State, after: State, id: Text, chemist_id: Text) -> Bool {
  saved = after.runs.row((id, chemist_id)) else return true
  if saved.set_number is some(given) and before.runs.row((id, chemist_id))?.set_number != given {
    dealing.is_least_held(before, id, chemist_id, saved.progress.level, given)
  }
}

// A new set is the kind that they asked for, and a warm-up is on level 1.
spec fn is_given_the_right_kind(
  before: State,
  after: State,
  id: Text,
  chemist_id: Text,
  is_warm_up: Bool,
) -> Bool {
  saved = after.runs.row((id, chemist_id)) else return true
  if saved.set_number is some(given) and before.runs.row((id, chemist_id))?.set_number != given {
    (saved.warm_up is :held) == is_warm_up
      and if is_warm_up and before.runs_match_answers() { after.sets.row((id, given))?.level == 1 }
  }
}

// ## Answering it

// Any of the held set's vials is accepted, once.
spec fn may_answer(db: State, user: User, id: Text, number: Int, choice: Text) -> Bool {
  run = db.runs.row((id, user.id)) else return false
  access.run_to_continue(db, user, id) succeeds
    and run.set_number == number
    and db.answers.row((id, user.id, number)) is none
    and run.warm_up.answered_set() != number
    and db.sets.row((id, number)) is some(held)
    and held.status is :ready
    and any code in held.codes { code == choice }
}

// A warm-up is marked by the odd vial, and changes no answer and nobody's progress.
spec fn only_marks_warm_up(
  before: State,
  after: State,
  run_key: (Text, Text),
  number: Int,
  choice: Text,
) -> Bool {
  after.recorded_odd_vial(run_key.0, number) is some(odd)
    and after.runs.row(run_key)?.warm_up == WarmUp.answered(number, choice == odd)
    and identical(after.answers, before.answers)
    and every key: (Text, Text) {
      after.runs.row(key)?.progress == before.runs.row(key)?.progress
    }
}

// `after` is `before` with one more answer that counts, which has moved its chemist.
spec fn is_a_counted_answer(
  before: State,
  after: State,
  run_key: (Text, Text),
  number: Int,
) -> Bool {
  contest = before.contests.row(run_key.0) else return false
  was = before.runs.row(run_key)?.progress else return false
  saved = state.saved_answer(after.answers, run_key, number) else return false
  (ladder, ending, is_right) = (contest.setup.ladder, contest.ending, saved.outcome != :miss)
  identical(after.contests, before.contests)
    and identical(after.strikes, before.strikes)
    and before.strikes.row((run_key.0, number)) is none
    and state.adds_answer(before.answers, after.answers, run_key, number)
    and saved.turn == before.answers.count_in(:under(run_key)) + 1
    and saved.level == was.level
    and saved.outcome == was.outcome(is_right)
    and saved.is_spared == was.spares(is_right, ladder, ending)
    and state.is_going_on(was, ladder)
    and after.runs.differs_only_at(before.runs, run_key)
    and after.runs.row(run_key)?.progress == was.after(is_right, ladder, ending)
}

// This chemist's history is one answer longer, and everyone else's is as it was.
proof fn answer_keeps_histories(before: State, after: State, run_key: (Text, Text), number: Int) {
  require is_a_counted_answer(before, after, run_key, number)
  claim if before.runs_match_answers() { after.runs_match_answers() }

  (answers, strikes) = (before.answers, before.strikes)
  if before.runs.row(run_key) is some(run) and before.contests.row(run_key.0) is some(contest) {
    state.answer_adds_its_miss(answers, after.answers, strikes, run_key, number, run_key)
    state.answer_extends_history(
      answers,
      after.answers,
      run_key,
      number,
      run.progress,
      state.misses_in(answers, strikes, run_key, :struck),
      state.saved_answer(after.answers, run_key, number)?.outcome != :miss,
      contest.setup.ladder,
      contest.ending,
    )
  }

  prove every other: (Text, Text) {
    if other != run_key and before.run_matches_answers(other) { after.run_matches_answers(other) }
  } by {
    given_back = state.misses_in(after.answers, strikes, other, :struck)
    state.answer_adds_its_miss(answers, after.answers, strikes, run_key, number, other)
    state.answer_leaves_other_histories(answers, after.answers, run_key, number, other, given_back)
  }
}
