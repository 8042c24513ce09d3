// A run keeps only where its chemist stands now, and each answer is a row of its own. This says how
// they agree: taken by turn, a chemist's answers are one walk on the staircase, which ends at their
// run. Strikes give back misses along the way.
part of state

pub type Answers = store.Table<(Text, Text, Int), Private<Answer>>

// A mark for each of a chemist's answers, from their first turn on.
pub spec data History { marks: [Mark] }

pub spec fn saved_answer(answers: Answers, run_key: (Text, Text), number: Int) -> Answer? {
  stored = try answers.row((run_key.0, run_key.1, number))
  stored.read(private_rows.read_as(run_key.1))
}

// Whether this is what the staircase makes of one of the marks.
pub spec fn is_step_of(
  marks: [Mark],
  ladder: Ladder,
  ending: Ending,
  turn: Int,
  level: Int,
  outcome: Outcome,
  is_spared: Bool,
) -> Bool {
  if turn < 1 or turn > marks.size { return false }
  so_far = replay(marks[..turn - 1], ladder, ending)
  level == so_far.level
    and outcome == so_far.outcome(marks[turn - 1].is_right)
    and is_spared == so_far.spares(marks[turn - 1].is_right, ladder, ending)
}

// There's one answer for each mark.
pub spec fn is_history_of(
  history: History,
  answers: Answers,
  run_key: (Text, Text),
  ladder: Ladder,
  ending: Ending,
) -> Bool {
  each_is_a_step = every number: Int {
    if saved_answer(answers, run_key, number) is some(it) {
      is_step_of(history.marks, ladder, ending, it.turn, it.level, it.outcome, it.is_spared)
    }
  }

  turns_differ = every first: Int {
    every second: Int {
      if saved_answer(answers, run_key, first) is some(one)
          and saved_answer(answers, run_key, second) is some(other) {
        first == second or one.turn != other.turn
      }
    }
  }

  history.marks.size == answers.count_in(:under(run_key)) and each_is_a_step and turns_differ
}

pub spec fn total_given_back(marks: [Mark]) -> Int { marks.sum(mark => mark.given_back) }

pub spec fn answers_lead_to(
  progress: Progress,
  given_back: Int,
  answers: Answers,
  run_key: (Text, Text),
  ladder: Ladder,
  ending: Ending,
) -> Bool {
  opaque

  any history: History {
    is_history_of(history, answers, run_key, ladder, ending)
      and total_given_back(history.marks) == given_back
      and replay(history.marks, ladder, ending) == progress
  }
}

pub spec fn has_no_answers(answers: Answers, run_key: (Text, Text)) -> Bool {
  answers.count_in(:under(run_key)) == 0
    and every number: Int { saved_answer(answers, run_key, number) is none }
}

pub spec fn State.run_matches_answers(self, key: (Text, Text)) -> Bool {
  run = @runs.row(key) else return has_no_answers(@answers, key)
  contest = @contests.row(key.0) else return false
  given_back = misses_in(@answers, @strikes, key, :struck)
  contest.stage != :preparing
    and run.progress.misses == misses_in(@answers, @strikes, key, :counted)
    and answers_lead_to(
      run.progress, given_back, @answers, key, contest.setup.ladder, contest.ending,
    )
}

// `State.rules` proves that every change keeps this true.
pub spec fn State.runs_match_answers(self) -> Bool {
  every key: (Text, Text) { @run_matches_answers(key) }
}

pub proof fn new_runs_match_answers() { claim State {}.runs_match_answers() }

// ## Lemmas for the three mutations that change a run

// This covers a newcomer too, who has no row yet, and stands at the start.
pub proof fn run_follows_its_answers(db: State, key: (Text, Text)) {
  spec progress = (db.runs.row(key) else Run {}).progress
  spec given_back = misses_in(db.answers, db.strikes, key, :struck)
  claim if db.runs_match_answers() and db.contests.row(key.0) is some(contest) {
    answers_lead_to(progress, given_back, db.answers, key, contest.setup.ladder, contest.ending)
      and progress.misses == misses_in(db.answers, db.strikes, key, :counted)
      and (progress.level == 1 or db.answers.count_in(:under(key)) > 0)
  }

  if db.runs_match_answers() and db.contests.row(key.0) is some(contest) {
    (ladder, ending) = (contest.setup.ladder, contest.ending)
    prove db.run_matches_answers(key)
    no_answers_lead_to_the_start(db.answers, db.strikes, key, ladder, ending)
    only_answers_leave_level_1(progress, given_back, db.answers, key, ladder, ending)
  }
}

pub proof fn no_answers_lead_to_the_start(
  answers: Answers,
  strikes: Strikes,
  run_key: (Text, Text),
  ladder: Ladder,
  ending: Ending,
) {
  claim if has_no_answers(answers, run_key) {
    answers_lead_to(Progress {}, 0, answers, run_key, ladder, ending)
      and misses_in(answers, strikes, run_key, :struck) == 0
      and misses_in(answers, strikes, run_key, :counted) == 0
  }

  if has_no_answers(answers, run_key) {
    empty = History { marks: [] }
    prove is_history_of(empty, answers, run_key, ladder, ending)
    prove total_given_back(empty.marks) == 0 and replay(empty.marks, ladder, ending) == Progress {}
  }
}

pub proof fn only_answers_leave_level_1(
  progress: Progress,
  given_back: Int,
  answers: Answers,
  run_key: (Text, Text),
  ladder: Ladder,
  ending: Ending,
) {
  claim if answers_lead_to(progress, given_back, answers, run_key, ladder, ending) {
    progress.level == 1 or answers.count_in(:under(run_key)) > 0
  }
}

// `after` is `before` with one more answer.
pub spec fn adds_answer(
  before: Answers,
  after: Answers,
  run_key: (Text, Text),
  number: Int,
) -> Bool {
  key = (run_key.0, run_key.1, number)
  after.differs_only_at(before, key) and before.row(key) is none and after.row(key) is not none
}

pub proof fn answer_extends_history(
  before: Answers,
  after: Answers,
  run_key: (Text, Text),
  number: Int,
  progress: Progress,
  given_back: Int,
  is_right: Bool,
  ladder: Ladder,
  ending: Ending,
) {
  require adds_answer(before, after, run_key, number)
  require saved_answer(after, run_key, number) is some(it)
    and it.turn == before.count_in(:under(run_key)) + 1
    and it.level == progress.level
    and it.outcome == progress.outcome(is_right)
    and it.is_spared == progress.spares(is_right, ladder, ending)
  claim if answers_lead_to(progress, given_back, before, run_key, ladder, ending) {
    answers_lead_to(
      progress.after(is_right, ladder, ending),
      given_back,
      after,
      run_key,
      ladder,
      ending,
    )
  }

  prove every history: History {
    if is_history_of(history, before, run_key, ladder, ending)
        and total_given_back(history.marks) == given_back
        and replay(history.marks, ladder, ending) == progress {
      answers_lead_to(
        progress.after(is_right, ladder, ending),
        given_back,
        after,
        run_key,
        ladder,
        ending,
      )
    }
  } by {
    longer = History { marks: history.marks + [Mark { is_right }] }
    prove is_history_of(longer, after, run_key, ladder, ending)
  }
}

pub proof fn answer_leaves_other_histories(
  before: Answers,
  after: Answers,
  run_key: (Text, Text),
  number: Int,
  other: (Text, Text),
  given_back: Int,
) {
  require adds_answer(before, after, run_key, number) and other != run_key
  claim has_no_answers(before, other) == has_no_answers(after, other)
  claim every progress: Progress {
    every ladder: Ladder {
      every ending: Ending {
        if answers_lead_to(progress, given_back, before, other, ladder, ending) {
          answers_lead_to(progress, given_back, after, other, ladder, ending)
        }
      }
    }
  }

  prove after.count_in(:under(other)) == before.count_in(:under(other))
}

pub proof fn miss_back_extends_history(
  answers: Answers,
  run_key: (Text, Text),
  progress: Progress,
  given_back: Int,
  ladder: Ladder,
  ending: Ending,
) {
  require progress.misses > 0

  spec relieved = Progress { ..progress, misses: progress.misses - 1 }
  claim if answers_lead_to(progress, given_back, answers, run_key, ladder, ending) {
    answers_lead_to(relieved, given_back + 1, answers, run_key, ladder, ending)
  }

  prove every history: History {
    if is_history_of(history, answers, run_key, ladder, ending)
        and total_given_back(history.marks) == given_back
        and replay(history.marks, ladder, ending) == progress {
      answers_lead_to(relieved, given_back + 1, answers, run_key, ladder, ending)
    }
  } by {
    // The miss comes back after the last answer, so each answer's own step is as it was.
    (earlier, last) =
      (history.marks[..history.marks.size - 1], history.marks[history.marks.size - 1])
    amended = History { marks: earlier + [Mark { ..last, given_back: last.given_back + 1 }] }
    prove is_history_of(amended, answers, run_key, ladder, ending)
  }
}
