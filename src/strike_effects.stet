// What a strike has to do, what it must never do, and the lemmas that prove it.
part of striking

// The two numbers that the steward agreed to are what happened.
spec fn is_the_effect(effect: Effect, before: State, after: State, id: Text) -> Bool {
  ladder = before.contests.row(id)?.setup.ladder else return false
  keys = before.runs.keys_in(:under(id))
  effect.misses == keys.count(key => has_fewer_misses(before, after, key))
    and effect.runs == keys.count(key => is_reopened(before, after, key, ladder))
}

spec fn has_fewer_misses(before: State, after: State, key: (Text, Text)) -> Bool {
  (some(was), some(now)) = (before.runs.row(key), after.runs.row(key)) else return false
  now.progress.misses < was.progress.misses
}

spec fn is_reopened(before: State, after: State, key: (Text, Text), ladder: Ladder) -> Bool {
  (some(was), some(now)) = (before.runs.row(key), after.runs.row(key)) else return false
  state.is_going_on(now.progress, ladder) and not state.is_going_on(was.progress, ladder)
}

// Nobody is moved, no score or answer is changed, and no run is ended.
spec fn harms_nobody(before: State, after: State) -> Bool {
  identical(after.answers, before.answers)
    and identical(after.contests, before.contests)
    and every key: (Text, Text) {
      if before.runs.row(key)?.progress is some(was) {
        after.runs.row(key)?.progress is some(now)
          and (now.level, now.has_one_right) == (was.level, was.has_one_right)
          and (now.passed_once, now.passed_twice) == (was.passed_once, was.passed_twice)
          and every ladder: Ladder {
            if state.is_going_on(was, ladder) { state.is_going_on(now, ladder) }
          }
      }
    }
}

// Someone with no answer that counts gets nothing back, however their warm-up went.
spec fn leaves_newcomers_alone(before: State, after: State) -> Bool {
  every key: (Text, Text) {
    if before.answers.count_in(:under(key)) == 0 {
      identical(after.runs.row(key), before.runs.row(key))
    }
  }
}

// The runs that are owed a miss, and those of them that only misses have ended.
spec fn is_foreseen(effect: Effect, db: State, id: Text, number: Int) -> Bool {
  ladder = db.contests.row(id)?.setup.ladder else return false
  owed = db.runs.keys_in(:under(id)).filter(key => db.is_owed_a_miss(key, number))
  effect.misses == owed.size and effect.runs == owed.count(key => is_out_by_misses(db, key, ladder))
}

pub spec fn is_out_by_misses(db: State, key: (Text, Text), ladder: Ladder) -> Bool {
  progress = db.runs.row(key)?.progress else return false
  progress.misses == ladder.miss_limit and progress.passed_twice < ladder.levels
}

spec fn has_miss_back_if(is_owed: Bool, before: Run?, after: Run?) -> Bool {
  if not is_owed { return identical(after, before) }
  before is some(was)
    and after is some(now)
    and now.set_number == was.set_number
    and now.warm_up == was.warm_up
    and now.progress.misses == was.progress.misses - 1
    and now.progress == Progress { ..was.progress, misses: now.progress.misses }
    and now.new_misses_back == was.new_misses_back + 1
}

// `after` is `before` with this set newly struck.
spec fn is_a_strike_of(before: State, after: State, id: Text, number: Int) -> Bool {
  identical(after.answers, before.answers)
    and identical(after.contests, before.contests)
    and after.strikes.differs_only_at(before.strikes, (id, number))
    and before.strikes.row((id, number)) is none
    and after.strikes.row((id, number)) is not none
    and gives_back_what_is_owed(before, after, id, number)
}

spec fn gives_back_what_is_owed(before: State, after: State, id: Text, number: Int) -> Bool {
  every key: (Text, Text) {
    is_owed =
      key.0 == id and before.runs.row(key) is not none and before.is_owed_a_miss(key, number)
    has_miss_back_if(is_owed, before.runs.row(key), after.runs.row(key))
  }
}

proof fn strike_has_its_effect(before: State, after: State, id: Text, number: Int, effect: Effect) {
  require gives_back_what_is_owed(before, after, id, number)
  claim if before.runs.keys_in(:under(id)) returns _ and is_foreseen(effect, before, id, number) {
    is_the_effect(effect, before, after, id)
  }

  if before.runs.keys_in(:under(id)) returns keys
      and before.contests.row(id)?.setup.ladder is some(ladder) {
    prove every key in keys { key.0 == id and before.runs.row(key) is not none }
    count_same(
      keys,
      key => before.is_owed_a_miss(key, number),
      key => has_fewer_misses(before, after, key),
    )
    counts_among(
      keys,
      key => before.is_owed_a_miss(key, number),
      key => is_out_by_misses(before, key, ladder),
      key => is_reopened(before, after, key, ladder),
    )
  }
}

proof fn only_answers_are_given_back(before: State, after: State, id: Text, number: Int) {
  require gives_back_what_is_owed(before, after, id, number)
  claim leaves_newcomers_alone(before, after)

  prove every key: (Text, Text) {
    if before.is_owed_a_miss(key, number) { before.answers.count_in(:under(key)) > 0 }
  } by {
    prove if before.is_owed_a_miss(key, number) {
      before.answers.keys_in(:under(key)).has((key.0, key.1, number))
    }
  }
}

proof fn counts_among<T: Exact>(
  items: [T],
  is_kept: fn(T) -> Bool,
  f: fn(T) -> Bool,
  both: fn(T) -> Bool,
) {
  require every item in items { both(item) == (is_kept(item) and f(item)) }
  claim items.filter(is_kept).count(f) == items.count(both)
}

proof fn strike_keeps_history(
  before: State,
  after: State,
  id: Text,
  number: Int,
  key: (Text, Text),
) {
  require is_a_strike_of(before, after, id, number)
  claim if before.run_matches_answers(key) { after.run_matches_answers(key) }

  state.strike_moves_its_miss(before.answers, before.strikes, after.strikes, (id, number), key)
  if before.runs.row(key) is some(run)
      and run.progress.misses > 0
      and before.contests.row(key.0) is some(contest) {
    given_back = state.misses_in(before.answers, before.strikes, key, :struck)
    (ladder, ending) = (contest.setup.ladder, contest.ending)
    state.miss_back_extends_history(before.answers, key, run.progress, given_back, ladder, ending)
  }
}
