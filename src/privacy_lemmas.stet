// The steps of the proofs in src/privacy.stet. After the first, each says that one function gives
// the same result in two States that differ only in secrets.
part of privacy

// Two tables list the same keys in a range, if each has a row for all that the other lists.
proof fn same_keys<K: store.SavedKey, V: Copy + Owned>(
  one: store.Table<K, V>,
  other: store.Table<K, V>,
  range: store.Range<K>,
) {
  require range.suits_keys()

  require if one.keys_in(range) returns keys {
    every key in keys { other.row(key) is not none }
  }

  require if other.keys_in(range) returns keys {
    every key in keys { one.row(key) is not none }
  }

  claim if one.keys_in(range) returns first and other.keys_in(range) returns second {
    identical(first, second)
  }

  if one.keys_in(range) returns first and other.keys_in(range) returns second {
    prove every key in first { second.has(key) }
    prove every key in second { first.has(key) }
    same_members_sorted(first, second, (a, b) => a < b)
  }
}

proof fn same_answers(one: State, other: State, user: User, id: Text, chemist_id: Text) {
  require differ_only_in_secrets(one, other, user) and may_know_run(one, user, id, chemist_id)
  claim if access.run_and_answers(one, user, id, chemist_id) returns a
      and access.run_and_answers(other, user, id, chemist_id) returns b {
    identical(a, b)
  }

  same_keys(one.answers, other.answers, :under((id, chemist_id)))
}

proof fn same_trials(one: State, other: State, user: User, id: Text, answers: [(Int, Answer)]) {
  require differ_only_in_secrets(one, other, user)
  claim if runs.trials_of(one, user, id, answers) returns a
      and runs.trials_of(other, user, id, answers) returns b {
    identical(a, b)
  }
}

proof fn same_situation(
  one: State,
  other: State,
  user: User,
  id: Text,
  chemist_id: Text,
  contest: Contest,
  run: Run,
) {
  require differ_only_in_secrets(one, other, user) and may_know_run(one, user, id, chemist_id)
  claim if runs.situation(one, id, contest, chemist_id, run) returns a
      and runs.situation(other, id, contest, chemist_id, run) returns b {
    identical(a, b)
  }
}

proof fn same_report(one: State, other: State, user: User, id: Text, chemist_id: Text) {
  require differ_only_in_secrets(one, other, user) and may_know_run(one, user, id, chemist_id)
  claim if runs.report(one, user, id, chemist_id) returns a
      and runs.report(other, user, id, chemist_id) returns b {
    identical(a, b)
  }

  same_answers(one, other, user, id, chemist_id)
  if access.run_and_answers(one, user, id, chemist_id) returns (run, answers)
      and one.contests.row(id) is some(contest) {
    same_trials(one, other, user, id, answers)
    same_situation(one, other, user, id, chemist_id, contest, run)
  }
}

proof fn same_chemist_run(one: State, other: State, user: User, id: Text, chemist_id: Text) {
  require differ_only_in_secrets(one, other, user)
  claim if watching.chemist_run(one, user, id, chemist_id) returns a
      and watching.chemist_run(other, user, id, chemist_id) returns b {
    identical(a, b)
  }

  if may_know_run(one, user, id, chemist_id) { same_report(one, other, user, id, chemist_id) }
}

proof fn same_runs(one: State, other: State, user: User, id: Text) {
  require differ_only_in_secrets(one, other, user)
  claim if watching.unsorted_runs(one, user, id) returns a
      and watching.unsorted_runs(other, user, id) returns b {
    identical(a, b)
  }

  same_keys(one.runs, other.runs, :under(id))
  if watching.unsorted_runs(one, user, id) returns a
      and watching.unsorted_runs(other, user, id) returns b
      and one.runs.keys_in(:under(id)) returns keys
      and other.runs.keys_in(:under(id)) returns _ {
    prove every i, key in keys { identical(a[i], b[i]) } by {
      same_chemist_run(one, other, user, id, key.1)
    }
  }
}

proof fn same_entrants(one: State, other: State, user: User, id: Text) {
  require differ_only_in_secrets(one, other, user)
  claim if access.entrants(one, user, id) returns a and access.entrants(other, user, id) returns b {
    identical(a, b)
  }

  same_keys(one.runs, other.runs, :under(id))
}

proof fn same_standings(one: State, other: State, user: User, id: Text) {
  require differ_only_in_secrets(one, other, user)
  claim if standings.list(user, one, id) returns a and standings.list(user, other, id) returns b {
    identical(a, b)
  }

  same_entrants(one, other, user, id)
}

proof fn same_overview(one: State, other: State, user: User, id: Text, contest: Contest) {
  require differ_only_in_secrets(one, other, user)
  claim if contests.overview(one, user, id, contest) returns a
      and contests.overview(other, user, id, contest) returns b {
    identical(a, b)
  }

  same_standings(one, other, user, id)
}

proof fn same_contests(one: State, other: State, user: User) {
  require differ_only_in_secrets(one, other, user)
  claim if contests.list(user, one) returns a and contests.list(user, other) returns b {
    identical(a, b)
  }

  if contests.list(user, one) returns a
      and contests.list(user, other) returns b
      and access.contests(one, user) returns found
      and access.contests(other, user) returns found_too {
    prove identical(found, found_too)
    prove every i, (id, contest) in found { identical(a[i], b[i]) } by {
      same_overview(one, other, user, id, contest)
    }
  }
}

proof fn same_sets(one: State, other: State, user: User, id: Text) {
  require differ_only_in_secrets(one, other, user)
  claim if sets.list(user, one, id) returns a and sets.list(user, other, id) returns b {
    identical(a, b)
  }
}

proof fn same_choices(one: State, other: State, user: User, bench: access.Bench) {
  require differ_only_in_secrets(one, other, user) and is_its_steward(one, user, bench.id)
  claim if access.choices(one, bench) returns a and access.choices(other, bench) returns b {
    identical(a, b)
  }

  same_keys(one.answers, other.answers, :under(bench.id))
}

proof fn same_tallies(one: State, other: State, user: User, id: Text) {
  require differ_only_in_secrets(one, other, user)
  claim if tallies.list(user, one, id) returns a and tallies.list(user, other, id) returns b {
    identical(a, b)
  }

  same_sets(one, other, user, id)
  if access.bench(one, user, id) returns bench { same_choices(one, other, user, bench) }
}

proof fn same_preview(one: State, other: State, user: User, id: Text, number: Int) {
  require differ_only_in_secrets(one, other, user)
  claim if striking.preview(user, one, id, number) returns a
      and striking.preview(user, other, id, number) returns b {
    identical(a, b)
  }

  same_keys(one.runs, other.runs, :under(id))
  if is_its_steward(one, user, id)
      and one.contests.row(id)?.setup.ladder is some(ladder)
      and one.runs.keys_in(:under(id)) returns keys
      and other.runs.keys_in(:under(id)) returns _ {
    filter_same(
      keys,
      key => one.is_owed_a_miss(key, number),
      key => other.is_owed_a_miss(key, number),
    )
    owed = keys.filter(key => one.is_owed_a_miss(key, number))
    prove every key in owed { key.0 == id }
    prove every key in owed { identical(one.runs.row(key), other.runs.row(key)) }
    count_same(
      owed,
      key => striking.is_out_by_misses(one, key, ladder),
      key => striking.is_out_by_misses(other, key, ladder),
    )
  }
}

// ## Dealing, in two States that differ only in past use

proof fn same_holdings(one: State, other: State, user: User, id: Text) {
  require differ_only_in_past_use(one, other, user)
  claim if dealing.holdings(one, id) returns a and dealing.holdings(other, id) returns b {
    identical(a, b)
  }

  same_keys(one.runs, other.runs, :under(id))
}

proof fn same_picked_set(one: State, other: State, user: User, id: Text, draw: Draw) {
  require differ_only_in_past_use(one, other, user)

  spec level = one.runs.row((id, user.id))?.progress.level else 1
  claim if dealing.pick_set(one, id, user.id, level, draw) returns a
      and dealing.pick_set(other, id, user.id, level, draw) returns b {
    a == b
  }

  same_holdings(one, other, user, id)
  if dealing.sets_left(one, id, user.id, level) returns first
      and dealing.sets_left(other, id, user.id, level) returns second {
    same_members_sorted(first, second, (a, b) => a < b)
  }
}
