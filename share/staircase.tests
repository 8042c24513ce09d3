const three_levels = Ladder { levels: 3, miss_limit: 3 }

// In `answers`, + is a right one and - is a miss.
fn played(answers: Str, ending: Ending = :sparing) -> Progress {
  var progress = Progress {}
  for answer in answers.bytes {
    progress = progress.after(answer == '+', three_levels, ending)
  }

  progress
}

test "two right answers in a row lead to a fainter level, and a miss leads back" {
  expect ["", "+", "++", "+++", "++++", "++++-", "++++--"].map(it => Int(played(it).level))
    == [1, 1, 2, 2, 3, 2, 1]
}

test "right answers on either side of a miss don't make a pass" {
  expect played("+-+") == Progress { has_one_right: true, misses: 1 }
  expect played("+++-+").level == 1
}

test "nobody leaves either end of the ladder" {
  expect played("--").level == 1 and played("++++++").level == 3
}

test "a level counts only when it's passed for the second time" {
  expect played("++++").passed_twice == 0
  expect played("++++-+").passed_twice == 0
  expect played("++++-++").passed_twice == 2
  expect played("++++-++--++").passed_twice == 2
}

test "a run ends at the last miss, or when the faintest level has been passed twice" {
  expect not played("--").is_finished(three_levels) and played("---").is_finished(three_levels)
  expect not played("+++++++").is_finished(three_levels)
  expect played("++++++++").is_finished(three_levels)
}

test "a run may have several misses spared, but only under the sparing ending" {
  expect played("--++++--") == Progress { level: 1, misses: 2, passed_once: 2 }
  expect played("--++++---").is_finished(three_levels)
  expect played("--++++-", :strict).is_finished(three_levels)
}

test "a chemist who never misses ends with the best score" {
  (ladder, ending) = (Ladder { levels: each(2..=12) }, each(Ending.strict, Ending.sparing))
  var progress = Progress {}
  while not progress.is_finished(ladder) { progress = progress.after(true, ladder, ending) }
  expect progress.passed_twice == ladder.levels
}
