// How a chemist moves between levels. Two right answers in a row pass a level and lead to a fainter
// one, and a miss leads back to a stronger one.
import ./ladder { Ladder, Level }

// `first_right` is a right answer that needs another after it, and `pass` is that second one.
pub type Outcome = miss | first_right | pass

// Where a chemist stands. `passed_once` is the faintest level that they've passed at all, and
// `passed_twice`, the faintest that they've passed twice, is their score. Each is 0 until there is
// one.
pub data Progress {
  level: Level = 1,
  has_one_right: Bool = false,
  misses: Int = 0,
  passed_once: Int = 0,
  passed_twice: Int = 0,
}

pub fn Progress.outcome(self, is_right: Bool) -> Outcome {
  if not is_right { :miss } else if @has_one_right { :pass } else { :first_right }
}

// Returns where the chemist stands after one more answer.
pub fn Progress.after(self, is_right: Bool, ladder: Ladder) -> Progress {
  spec is_pass = is_right and @has_one_right
  claim (result.level > @level) == (is_pass and @level < ladder.levels)
  claim (result.level < @level) == (not is_right and @level > 1)
  claim result.misses == @misses + (if is_right or @misses >= ladder.miss_limit { 0 } else { 1 })

  // Nobody jumps a level, loses a score that they've earned, or gains one by a miss.
  claim @level - 1 <= result.level <= @level + 1
  claim result.passed_twice >= @passed_twice and result.passed_once >= @passed_once
  claim is_right or (result.passed_twice == @passed_twice and result.passed_once == @passed_once)

  match @outcome(is_right) {
    :miss => Progress {
      ..self,
      level: max(@level - 1, 1),
      has_one_right: false,
      misses: if @misses < ladder.miss_limit { @misses + 1 } else { @misses },
    }
    :first_right => Progress { ..self, has_one_right: true }
    :pass => Progress {
      level: if @level < ladder.levels { @level + 1 } else { @level },
      misses: @misses,
      passed_once: max(@passed_once, @level),
      // Levels can't be skipped, so each one up to `passed_once` has been passed before.
      passed_twice: if @level <= @passed_once { max(@passed_twice, @level) } else { @passed_twice },
    }
  }
}

// The rules and claims about a run being over don't call this, so that a slip here can't change
// them.
pub fn Progress.is_finished(self, ladder: Ladder) -> Bool {
  @misses >= ladder.miss_limit or @passed_twice >= ladder.levels
}

// ## A whole run
// A Progress keeps no history. What follows says what a pass is in terms of all of a chemist's
// answers, where true is a right one, and proves that a Progress agrees with that.

pub spec fn replay(answers: [Bool], ladder: Ladder) -> Progress {
  last = answers.last() else return Progress {}
  replay(answers[..answers.size - 1], ladder).after(last, ladder)
}

// How many right answers in a row the run ends with.
spec fn streak(answers: [Bool]) -> Int {
  claim 0 <= result <= answers.size

  if answers.last() == true { streak(answers[..answers.size - 1]) + 1 } else { 0 }
}

// A pass is two right answers in a row, both at this level. An answer is never part of two passes,
// so a streak is taken in pairs.
spec fn passes(answers: [Bool], ladder: Ladder, level: Int) -> Int {
  claim result >= 0

  if answers.size < 2 { return 0 }
  (before_first, before_second) = (answers[..answers.size - 2], answers[..answers.size - 1])
  ends_in_pass = streak(answers) >= 2
    and streak(answers) % 2 == 0
    and replay(before_first, ladder).level == level
    and replay(before_second, ladder).level == level

  passes(before_second, ladder, level) + (if ends_in_pass { 1 } else { 0 })
}

// Nobody leaves the ladder, or stands beyond a level that they haven't passed.
pub proof fn stays_on_the_ladder(answers: [Bool], ladder: Ladder) {
  spec progress = replay(answers, ladder)
  claim progress.level <= ladder.levels and progress.level <= progress.passed_once + 1
  claim 0 <= progress.passed_twice <= progress.passed_once <= ladder.levels
  claim progress.has_one_right == (streak(answers) % 2 == 1)

  if answers.size > 0 { stays_on_the_ladder(answers[..answers.size - 1], ladder) }
}

// An answer is shown to its chemist as a pass exactly when it completes one. The prover can do
// without this step, but it is why the proof below works.
proof fn passes_match_outcomes(answers: [Bool], ladder: Ladder, level: Level) {
  require answers.size > 0

  spec earlier = answers[..answers.size - 1]
  spec progress = replay(earlier, ladder)
  spec is_pass = progress.level == level and progress.outcome(answers[answers.size - 1]) == :pass
  claim passes(answers, ladder, level)
    == passes(earlier, ladder, level) + (if is_pass { 1 } else { 0 })

  stays_on_the_ladder(earlier, ladder)
}

// This holds for every level. So the score has been passed twice, and no fainter level has.
pub proof fn score_is_faintest_level_passed_twice(answers: [Bool], ladder: Ladder, level: Level) {
  spec progress = replay(answers, ladder)
  claim if level == progress.passed_twice { passes(answers, ladder, level) >= 2 }
  claim if level > progress.passed_twice { passes(answers, ladder, level) < 2 }
  claim (level <= progress.passed_once) == (passes(answers, ladder, level) >= 1)

  if answers.size > 0 {
    earlier = answers[..answers.size - 1]
    stays_on_the_ladder(earlier, ladder)

    // The last answer adds a pass just when the Progress takes it for one.
    passes_match_outcomes(answers, ladder, level)
    score_is_faintest_level_passed_twice(earlier, ladder, level)
  }
}

// Every miss is counted until the run has had its last, and nothing else is.
pub proof fn misses_are_counted(answers: [Bool], ladder: Ladder) {
  claim replay(answers, ladder).misses == min(answers.count_of(false), ladder.miss_limit)

  if answers.size > 0 { misses_are_counted(answers[..answers.size - 1], ladder) }
}

// A run is over exactly when it has had its last miss, or has passed the faintest level twice.
pub proof fn run_ends_when_it_should(answers: [Bool], ladder: Ladder) {
  claim replay(answers, ladder).is_finished(ladder)
    == (answers.count_of(false) >= ladder.miss_limit or passes(answers, ladder, ladder.levels) >= 2)

  misses_are_counted(answers, ladder)
  stays_on_the_ladder(answers, ladder)
  score_is_faintest_level_passed_twice(answers, ladder, ladder.levels)
}

// A right answer never costs anything: if it ends a run, it does so with the best score there is.
pub proof fn right_answer_costs_nothing(progress: Progress, ladder: Ladder) {
  require not progress.is_finished(ladder)

  spec next = progress.after(true, ladder)
  claim if next.is_finished(ladder) { next.passed_twice >= ladder.levels }
}

// Misses end a run only once it has a place, or on level 1.
pub proof fn misses_leave_a_place(progress: Progress, ladder: Ladder) {
  require not progress.is_finished(ladder)

  spec next = progress.after(false, ladder)
  claim if next.is_finished(ladder) { next.passed_twice != 0 or progress.level == 1 }
}
