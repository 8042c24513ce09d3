// What a report has to show of a run, and the proof that sorting its answers by turn gives that.
part of runs

pub spec fn is_true_report(shown: RunReport, db: State, run_key: (Text, Text)) -> Bool {
  contest = db.contests.row(run_key.0) else return false
  (ladder, ending) = (contest.setup.ladder, contest.ending)
  run = db.runs.row(run_key) else Run {}
  shown.progress == run.progress
    and (shown.situation is :finished) != state.is_going_on(run.progress, ladder)
    and is_true_situation(shown.situation, db, run_key)
    and is_true_warm_up(shown.warm_up, db, run_key)
    and are_the_saved_answers(shown.trials, db.answers, db.strikes, run_key)
    and if db.runs_match_answers() {
      given_back = state.misses_in(db.answers, db.strikes, run_key, :struck)
      is_the_path_to(shown.progress, given_back, shown.trials, ladder, ending)
    }
}

// A chemist is shown the set that they hold, and only waits if there's none that they could have.
// The stewards see only the saved runs, so nobody is told to wait for them without one. The
// standings list just those runs too, so nobody who has one is absent.
spec fn is_true_situation(shown: Situation, db: State, run_key: (Text, Text)) -> Bool {
  (id, chemist_id) = run_key
  run = db.runs.row(run_key) else Run {}
  is_closed = db.contests.row(id)?.stage == :closed
  has_a_set = run.set_number is some(number) and db.sets.row((id, number))?.status == :ready
  needs_a_steward = db.runs.row(run_key) is not none and every number: Int {
    not dealing.could_have(db, id, chemist_id, run.progress.level, number)
  }

  match shown {
    :finished => true
    :stopped => is_closed and db.runs.row(run_key) is not none
    :absent => is_closed and db.runs.row(run_key) is none
    :sniffing(held) => not is_closed
      and has_a_set
      and run.set_number == held.number
      and held.is_warm_up == (run.warm_up is :held)
      and db.sets.row((id, held.number)) is some(set)
      and held.codes.size == 3
      and every i in 0..3 { held.codes[i] == set.codes[i] }
    :waiting => not is_closed and not has_a_set and needs_a_steward
    :ready => not is_closed and not has_a_set and not needs_a_steward
  }
}

spec fn is_true_warm_up(shown: WarmUpResult?, db: State, run_key: (Text, Text)) -> Bool {
  :answered(number, is_right) = (db.runs.row(run_key) else Run {}).warm_up else return shown is none
  shown == WarmUpResult { is_right, is_struck: db.strikes.row((run_key.0, number)) is not none }
}

// Each of the chemist's answers is there once, as it was saved.
spec fn are_the_saved_answers(
  trials: [Trial],
  answers: state.Answers,
  strikes: state.Strikes,
  run_key: (Text, Text),
) -> Bool {
  trials.size == answers.count_in(:under(run_key))
    and trials.all_distinct(trial => trial.set_number)
    and every trial in trials {
      state.saved_answer(answers, run_key, trial.set_number) is some(saved)
        and saved.turn == trial.turn
        and saved.level == trial.level
        and saved.choice == trial.choice
        and saved.outcome == trial.outcome
        and saved.is_spared == trial.is_spared
        and trial.is_struck == (strikes.row((run_key.0, trial.set_number)) is not none)
    }
}

// The turns count up from 1, and each level and outcome is what the staircase makes of the answers
// before it, with `given_back` misses given back along the way. So what share/staircase.stet proves
// of a replay is true of the trials that are shown.
spec fn is_the_path_to(
  progress: Progress,
  given_back: Int,
  trials: [Trial],
  ladder: Ladder,
  ending: Ending,
) -> Bool {
  opaque

  any history: state.History {
    are_the_steps_of(history.marks, trials, ladder, ending)
      and state.total_given_back(history.marks) == given_back
      and replay(history.marks, ladder, ending) == progress
  }
}

spec fn are_the_steps_of(marks: [Mark], trials: [Trial], ladder: Ladder, ending: Ending) -> Bool {
  marks.size == trials.size and every i, trial in trials {
    trial.turn == i + 1
      and state.is_step_of(
        marks, ladder, ending, trial.turn, trial.level, trial.outcome, trial.is_spared,
      )
  }
}

proof fn answers_by_turn_are_the_path(trials: [Trial], db: State, run_key: (Text, Text)) {
  require are_the_saved_answers(trials, db.answers, db.strikes, run_key)
  require every i in 1..trials.size { trials[i - 1].turn <= trials[i].turn }

  spec progress = (db.runs.row(run_key) else Run {}).progress
  spec given_back = state.misses_in(db.answers, db.strikes, run_key, :struck)
  claim if db.runs_match_answers() and db.contests.row(run_key.0) is some(contest) {
    is_the_path_to(progress, given_back, trials, contest.setup.ladder, contest.ending)
  }

  state.run_follows_its_answers(db, run_key)
  if db.contests.row(run_key.0) is some(contest) {
    (ladder, ending) = (contest.setup.ladder, contest.ending)
    prove every history: state.History {
      if state.is_history_of(history, db.answers, run_key, ladder, ending)
          and state.total_given_back(history.marks) == given_back
          and replay(history.marks, ladder, ending) == progress {
        is_the_path_to(progress, given_back, trials, ladder, ending)
      }
    } by {
      turns_count_up(trials)
      prove are_the_steps_of(history.marks, trials, ladder, ending)
    }
  }
}

proof fn turns_count_up(trials: [Trial]) {
  require every trial in trials { 1 <= trial.turn <= trials.size }
  require every i in 1..trials.size { trials[i - 1].turn < trials[i].turn }
  claim every i, trial in trials { trial.turn == i + 1 }
}
