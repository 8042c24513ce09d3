// How a chemist moves between levels. Two right answers in a row pass a level and lead to a fainter
// one, and a miss leads back to a stronger one.
import ./ladder { Ladder, Level }

// `first_right` is a right answer that needs another after it, and `pass` is that second one.
pub type Outcome = miss | first_right | pass

// Under the `strict` ending every miss counts toward the limit. Under `sparing`, one that would end
// a run doesn't, if it's made above level 1 by a chemist who hasn't yet passed a level twice.
pub type Ending = strict | sparing

// Where a chemist stands. `passed_once` is the faintest level that they've passed at all, and
// `passed_twice`, the faintest that they've passed twice, is their score. Each is 0 until there is
// one. `misses` leaves out those that were spared or given back.
pub data Progress {
  level: Level = 1,
  has_one_right: Bool = false,
  misses: Int = 0,
  passed_once: Int = 0,
  passed_twice: Int = 0,
}

pub fn Progress.outcome(self, is_right: Bool) -> Outcome {
  if not is_right { :miss } else if @has_one_right { :pass } else { :first_right }
}

pub fn Progress.spares(self, is_right: Bool, ladder: Ladder, ending: Ending) -> Bool {
  is_last_miss = not is_right and @misses == ladder.miss_limit - 1
  ending is :sparing and is_last_miss and @level > 1 and @passed_twice == 0
}

// Returns where the chemist stands after one more answer.
pub fn Progress.after(self, is_right: Bool, ladder: Ladder, ending: Ending) -> Progress {
  spec is_pass = is_right and @has_one_right
  claim (result.level > @level) == (is_pass and @level < ladder.levels)
  claim (result.level < @level) == (not is_right and @level > 1)
  spec is_free = is_right or @spares(is_right, ladder, ending)
  claim result.misses == @misses + (if is_free or @misses >= ladder.miss_limit { 0 } else { 1 })

  // Nobody jumps a level, loses a score that they've earned, or gains one by a miss.
  claim @level - 1 <= result.level <= @level + 1
  claim result.passed_twice >= @passed_twice and result.passed_once >= @passed_once
  claim is_right or (result.passed_twice == @passed_twice and result.passed_once == @passed_once)

  counts = @misses < ladder.miss_limit and not @spares(is_right, ladder, ending)
  match @outcome(is_right) {
    :miss => Progress {
      ..self,
      level: max(@level - 1, 1),
      has_one_right: false,
      misses: if counts { @misses + 1 } else { @misses },
    }
    :first_right => Progress { ..self, has_one_right: true }
    :pass => Progress {
      level: if @level < ladder.levels { @level + 1 } else { @level },
      misses: @misses,
      passed_once: max(@passed_once, @level),
      // Levels can't be skipped, so each one up to `passed_once` has been passed before.
      passed_twice: if @level <= @passed_once { max(@passed_twice, @level) } else { @passed_twice },
    }
  }
}

// A miss is given back when its set is struck.
pub fn Progress.with_a_miss_back(self) -> Progress { Progress { ..self, misses: @misses - 1 } }

// The rules and claims about a run being over don't call this, so that a slip here can't change
// them.
pub fn Progress.is_finished(self, ladder: Ladder) -> Bool {
  @misses >= ladder.miss_limit or @passed_twice >= ladder.levels
}

// ## A whole run
// A Progress keeps no history. What follows says what a pass is in terms of all of a chemist's
// answers, and proves that a Progress agrees with that.

// One answer, and how many misses strikes gave back between it and the next.
pub spec data Mark { is_right: Bool, given_back: Int = 0 } where given_back >= 0

pub spec fn replay(answers: [Mark], ladder: Ladder, ending: Ending) -> Progress {
  last = answers.last() else return Progress {}
  answered =
    replay(answers[..answers.size - 1], ladder, ending).after(last.is_right, ladder, ending)
  Progress { ..answered, misses: max(answered.misses - last.given_back, 0) }
}

// How many right answers in a row the run ends with.
spec fn streak(answers: [Mark]) -> Int {
  claim 0 <= result <= answers.size

  if answers.last()?.is_right == true { streak(answers[..answers.size - 1]) + 1 } else { 0 }
}

// A pass is two right answers in a row, both at this level. An answer is never part of two passes,
// so a streak is taken in pairs.
spec fn passes(answers: [Mark], ladder: Ladder, ending: Ending, level: Int) -> Int {
  claim result >= 0

  if answers.size < 2 { return 0 }
  (before_first, before_second) = (answers[..answers.size - 2], answers[..answers.size - 1])
  ends_in_pass = streak(answers) >= 2
    and streak(answers) % 2 == 0
    and replay(before_first, ladder, ending).level == level
    and replay(before_second, ladder, ending).level == level

  passes(before_second, ladder, ending, level) + (if ends_in_pass { 1 } else { 0 })
}

// Nobody leaves the ladder, or stands beyond a level that they haven't passed.
pub proof fn stays_on_the_ladder(answers: [Mark], ladder: Ladder, ending: Ending) {
  spec progress = replay(answers, ladder, ending)
  claim progress.level <= ladder.levels and progress.level <= progress.passed_once + 1
  claim 0 <= progress.passed_twice <= progress.passed_once <= ladder.levels
  claim progress.has_one_right == (streak(answers) % 2 == 1)

  if answers.size > 0 {
    stays_on_the_ladder(answers[..answers.size - 1], ladder, ending)
  }
}

// An answer is shown to its chemist as a pass exactly when it completes one. The prover can do
// without this step, but it is why the proof below works.
proof fn passes_match_outcomes(answers: [Mark], ladder: Ladder, ending: Ending, level: Level) {
  require answers.size > 0

  spec earlier = answers[..answers.size - 1]
  spec progress = replay(earlier, ladder, ending)
  spec is_pass =
    progress.level == level and progress.outcome(answers[answers.size - 1].is_right) == :pass
  claim passes(answers, ladder, ending, level)
    == passes(earlier, ladder, ending, level) + (if is_pass { 1 } else { 0 })

  stays_on_the_ladder(earlier, ladder, ending)
}

// This holds for every level. So the score has been passed twice, and no fainter level has.
pub proof fn score_is_faintest_level_passed_twice(
  answers: [Mark],
  ladder: Ladder,
  ending: Ending,
  level: Level,
) {
  spec progress = replay(answers, ladder, ending)
  claim if level == progress.passed_twice { passes(answers, ladder, ending, level) >= 2 }
  claim if level > progress.passed_twice { passes(answers, ladder, ending, level) < 2 }
  claim (level <= progress.passed_once) == (passes(answers, ladder, ending, level) >= 1)

  if answers.size > 0 {
    earlier = answers[..answers.size - 1]
    stays_on_the_ladder(earlier, ladder, ending)

    // The last answer adds a pass just when the Progress takes it for one.
    passes_match_outcomes(answers, ladder, ending, level)
    score_is_faintest_level_passed_twice(earlier, ladder, ending, level)
  }
}

// Whether a miss would be spared after these answers, of which `counted` were misses that counted.
spec fn would_spare(answers: [Mark], counted: Int, ladder: Ladder, ending: Ending) -> Bool {
  ending is :sparing
    and counted + 1 == ladder.miss_limit
    and replay(answers, ladder, ending).level > 1
    and every level: Level { passes(answers, ladder, ending, level) < 2 }
}

spec fn counted_misses(answers: [Mark], ladder: Ladder, ending: Ending) -> Int {
  spec all_misses = answers.count(mark => not mark.is_right)
  claim 0 <= result <= all_misses
  claim if ending is :strict and every mark in answers { mark.given_back == 0 } {
    result == min(all_misses, ladder.miss_limit)
  }

  last = answers.last() else return 0
  earlier = answers[..answers.size - 1]
  counted = counted_misses(earlier, ladder, ending)
  is_free = last.is_right or would_spare(earlier, counted, ladder, ending)
  answered = if is_free { counted } else { min(counted + 1, ladder.miss_limit) }
  max(answered - last.given_back, 0)
}

// Every miss that isn't spared is counted until the run has had its last, and nothing else is. Each
// one that's given back comes off the count.
pub proof fn misses_are_counted(answers: [Mark], ladder: Ladder, ending: Ending) {
  spec (progress, counted) =
    (replay(answers, ladder, ending), counted_misses(answers, ladder, ending))
  claim progress.misses == counted <= ladder.miss_limit
  claim progress.spares(false, ladder, ending) == would_spare(answers, counted, ladder, ending)

  if answers.size > 0 {
    misses_are_counted(answers[..answers.size - 1], ladder, ending)
  }

  has_a_place_once_passed_twice(answers, ladder, ending)
}

proof fn has_a_place_once_passed_twice(answers: [Mark], ladder: Ladder, ending: Ending) {
  spec score = replay(answers, ladder, ending).passed_twice
  claim (score == 0) == every level: Level { passes(answers, ladder, ending, level) < 2 }

  stays_on_the_ladder(answers, ladder, ending)
  if score > 0 {
    score_is_faintest_level_passed_twice(answers, ladder, ending, score)
  } else {
    prove every level: Level { passes(answers, ladder, ending, level) < 2 } by {
      score_is_faintest_level_passed_twice(answers, ladder, ending, level)
    }
  }
}

// A run is over exactly when it has had its last miss, or has passed the faintest level twice.
pub proof fn run_ends_when_it_should(answers: [Mark], ladder: Ladder, ending: Ending) {
  claim replay(answers, ladder, ending).is_finished(ladder)
    == (counted_misses(answers, ladder, ending) >= ladder.miss_limit
      or passes(answers, ladder, ending, ladder.levels) >= 2)

  misses_are_counted(answers, ladder, ending)
  stays_on_the_ladder(answers, ladder, ending)
  score_is_faintest_level_passed_twice(answers, ladder, ending, ladder.levels)
}

// A right answer never costs anything: if it ends a run, it does so with the best score there is.
pub proof fn right_answer_costs_nothing(progress: Progress, ladder: Ladder, ending: Ending) {
  require not progress.is_finished(ladder)

  spec next = progress.after(true, ladder, ending)
  claim if next.is_finished(ladder) { next.passed_twice >= ladder.levels }
}

// Under the sparing ending, misses end a run only once it has a place, or on level 1.
pub proof fn misses_leave_a_place(progress: Progress, ladder: Ladder) {
  require not progress.is_finished(ladder)

  spec next = progress.after(false, ladder, :sparing)
  claim if next.is_finished(ladder) { next.passed_twice != 0 or progress.level == 1 }
}
