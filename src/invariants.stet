// How the saved rows agree with one another. `State.rules` proves that every change keeps them
// valid, and `State.invariants` tests that too, which covers the rows that another release saved.
part of state

pub spec fn State.is_valid(self) -> Bool {
  (every key: (Text, Int) { @has_its_odd_vial(key.0, key.1) })
    and (every key: (Text, Text) { @run_is_valid(key) })
    and (every key: (Text, Text, Int) { @answer_is_valid(key) })
    and (every key: (Text, Int) { @strike_is_valid(key) })
}

spec fn State.run_is_valid(self, key: (Text, Text)) -> Bool {
  run = @runs.row(key) else return true
  (if run.set_number is some(number) { @is_handed_out(key.0, number) })
    and (if run.warm_up.answered_set() is some(number) { @is_handed_out(key.0, number) })
    and (if run.warm_up is :held { @answers.count_in(:under(key)) == 0 })
}

spec fn State.answer_is_valid(self, key: (Text, Text, Int)) -> Bool {
  stored = @answers.row(key) else return true
  stored.read(private_rows.read_as(key.1)) is some(answer)
    and @is_handed_out(key.0, key.2)
    and @has_vial(key.0, key.2, answer.choice)
}

pub proof fn new_state_is_valid() { claim State {}.is_valid() }

// This is the harm that "a set is fixed once it's been handed out" is there to prevent. It goes by
// who has the set, and not by the set's count.
spec fn no_set_changes_under_a_chemist(before: State, after: State) -> Bool {
  every key: (Text, Text, Int) {
    if before.runs.row((key.0, key.1))?.set_number == key.2
        or before.runs.row((key.0, key.1))?.warm_up.answered_set() == key.2
        or before.answers.row(key) is not none {
      before.sets.row((key.0, key.2)) is some(was)
        and after.sets.row((key.0, key.2)) is some(now)
        and now.level == was.level
        and now.codes == was.codes
        and after.recorded_odd_vial(key.0, key.2) == before.recorded_odd_vial(key.0, key.2)
    }
  }
}

fn State.is_handed_out(self, id: Str, number: Int) -> Bool {
  @sets.get((id, number)) is some(set) and set.times_handed_out > 0 and set.status != :planned
}

fn State.has_vial(self, id: Str, number: Int, code: Str) -> Bool {
  set = @sets.get((id, number)) else return false
  set.codes[0] == code or set.codes[1] == code or set.codes[2] == code
}

fn State.has_its_odd_vial(self, id: Str, number: Int) -> Bool {
  stored = @odd_vials.get((id, number)) else return not @sets.has((id, number))
  stored.read(private_rows.read_as(id)) is some(odd) and @has_vial(id, number, odd)
}

fn State.strike_is_valid(self, key: (Text, Int)) -> Bool {
  not @strikes.has(key) or (@is_handed_out(key.0, key.1) and @sets.get(key)?.status == :retired)
}

// ## The tests, which read only the rows that have changed

fn sets_in_use_are_handed_out(before: State, after: State) -> Bool {
  held = after.runs.all_changes(before.runs, ((id, _), _, run) => {
    number = run?.set_number else return true
    after.is_handed_out(id, number)
  })

  warmed_up = after.runs.all_changes(before.runs, ((id, _), _, run) => {
    number = run?.warm_up.answered_set() else return true
    after.is_handed_out(id, number)
  })

  answered = after.answers.all_changes(before.answers, ((id, _, number), _, stored) => {
    stored is none or after.is_handed_out(id, number)
  })

  held and warmed_up and answered and after.sets.all_changes(before.sets, ((id, number), _, _) => {
    after.is_handed_out(id, number) or not before.is_handed_out(id, number)
  })
}

fn odd_vials_are_in_their_sets(before: State, after: State) -> Bool {
  after.sets.all_changes(before.sets, (key, _, _) => after.has_its_odd_vial(key.0, key.1))
    and after.odd_vials.all_changes(
      before.odd_vials,
      (key, _, _) => after.has_its_odd_vial(key.0, key.1),
    )
}

fn choices_are_in_their_sets(before: State, after: State) -> Bool {
  chosen = after.answers.all_changes(before.answers, ((id, chemist_id, number), _, row) => {
    stored = row else return true
    stored.read(private_rows.read_as(chemist_id)) is some(answer)
      and after.has_vial(id, number, answer.choice)
  })

  chosen and after.sets.all_changes(before.sets, ((id, number), old_set, new_set) => {
    new_set?.codes == old_set?.codes or not before.is_handed_out(id, number)
  })
}

fn struck_sets_are_retired(before: State, after: State) -> Bool {
  after.strikes.all_changes(before.strikes, (key, _, _) => after.strike_is_valid(key))
    and after.sets.all_changes(before.sets, (key, _, _) => after.strike_is_valid(key))
}

fn warm_ups_are_held_first(before: State, after: State) -> Bool {
  held = after.runs.all_changes(before.runs, (key, _, run) => {
    run?.warm_up != :held or after.answers.count_under(key) == 0
  })

  held and after.answers.all_changes(before.answers, ((id, chemist_id, _), _, _) => {
    after.runs.get((id, chemist_id))?.warm_up != :held
  })
}

// An answer always changes its run, so it needs no test of its own.
fn misses_add_up(before: State, after: State) -> Bool {
  after.runs.all_changes(before.runs, (key, _, _) => after.has_its_misses(key))
    and after.strikes.all_changes(before.strikes, ((id, number), _, _) => {
      after.runs.keys_in(:under(id)).all(key => {
        not after.answers.has((id, key.1, number)) or after.has_its_misses(key)
      })
    })
}

fn State.has_its_misses(self, run_key: (Text, Text)) -> Bool {
  run = @runs.get(run_key) else return true
  run.progress.misses == @answers.keys_in(:under(run_key)).count(key => {
    answer = opened(@answers.get(key)) else return false
    answer.outcome is :miss and not answer.is_spared and not @strikes.has((key.0, key.2))
  })
}
