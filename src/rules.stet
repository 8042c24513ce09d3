// The rules that `State.rules` holds every change to. Each is given the State before and after the
// change, and tests the rows that differ. A row is none before it's added and after it's removed.
part of state

// ## Names

// Only the admin who is added at a start makes their own row, and no name may keep them out.
fn new_names_are_free(before: State, after: State, tx: Tx) -> Bool {
  after.names.all_changes(before.names, (id, old_name, new_name) => {
    name = new_name else return true
    if old_name is none and id == tx.user_id { return true }
    after.names.all()
      .to_list()
      .all(((other_id, other)) => { other_id == id or name_key(other) != name_key(name) })
  })
}

// ## Stewarding

fn is_by_steward_of(db: State, tx: Tx, contest_id: Str) -> Bool {
  tx.role >= Role.steward.rank() and db.stewards.has((contest_id, tx.user_id))
}

fn only_stewards_change_contests(before: State, after: State, tx: Tx) -> Bool {
  after.contests.all_changes(before.contests, (id, old_contest, _) => {
    if old_contest is none {
      is_by_steward_of(after, tx, id)
    } else {
      is_by_steward_of(before, tx, id)
    }
  })
}

fn only_stewards_prepare_sets(before: State, after: State, tx: Tx) -> Bool {
  after.odd_vials.all_changes(before.odd_vials, (key, _, _) => is_by_steward_of(before, tx, key.0))
    and after.sets.all_changes(before.sets, (key, old_set, new_set) => {
      is_by_steward_of(before, tx, key.0) or is_only_handed_out(old_set, new_set)
    })
}

fn is_only_handed_out(old_set: VialSet?, new_set: VialSet?) -> Bool {
  (some(was), some(now)) = (old_set, new_set) else return false
  now.level == was.level and now.codes == was.codes and now.status == was.status
}

// A steward stays on record for as long as the contest, since they can't forget its answers.
fn stewards_only_join(before: State, after: State, tx: Tx) -> Bool {
  after.stewards.all_changes(before.stewards, (key, _, joined) => {
    if joined is none { return not after.contests.has(key.0) }
    key.1 == tx.user_id and tx.role >= Role.steward.rank()
  })
}

fn contests_only_advance(before: State, after: State) -> Bool {
  after.contests.all_changes(before.contests, (_, old_contest, new_contest) => {
    was = old_contest else return new_contest?.stage == :preparing
    if was.stage is :preparing { return new_contest?.stage != :closed }
    now = new_contest else return false
    now.setup.ladder == was.setup.ladder and (now.stage == was.stage or now.stage is :closed)
  })
}

fn contests_keep_their_endings(before: State, after: State) -> Bool {
  after.contests.all_changes(before.contests, (_, old_contest, new_contest) => {
    (some(was), some(now)) = (old_contest, new_contest) else return true
    now.stage is :preparing
      or now.ending == if was.stage is :preparing { :sparing } else { was.ending }
  })
}

// A set records only its level, so its dilution is whatever the ladder makes of that.
fn ready_sets_keep_their_dilutions(before: State, after: State) -> Bool {
  after.contests.all_changes(before.contests, (id, old_contest, new_contest) => {
    (some(was), some(now)) = (old_contest?.setup.ladder, new_contest?.setup.ladder) else return true
    (now.strongest == was.strongest and now.factor == was.factor)
      or after.sets.all().under(id).values().all(set => set.status != :ready)
  })
}

fn used_sets_are_fixed(before: State, after: State) -> Bool {
  keeps_vials = after.sets.all_changes(before.sets, (_, old_set, new_set) => {
    was = old_set else return true
    if was.times_handed_out == 0 { return true }
    now = new_set else return false
    now.level == was.level and now.codes == was.codes and now.times_handed_out > 0
  })

  keeps_vials and after.odd_vials.all_changes(before.odd_vials, (key, _, _) => {
    (before.sets.get(key)?.times_handed_out else 0) == 0
  })
}

// A set goes from planned to ready to retired, and never back. It's only removed with its contest,
// so its number can't come back on another set.
fn sets_only_advance(before: State, after: State) -> Bool {
  after.sets.all_changes(before.sets, (key, old_set, new_set) => {
    was = old_set else return true
    now = new_set else return not after.contests.has(key.0)
    now.status == was.status or was.status is :planned or now.status is :retired
  })
}

fn closed_contests_are_fixed(before: State, after: State) -> Bool {
  after.contests.all_old_rows(before.contests, contest => contest.stage != :closed)
}

fn closed_contests_keep_their_sets(before: State, after: State) -> Bool {
  after.sets.all_changes(before.sets, (key, _, _) => not before.has_closed(key.0))
    and after.odd_vials.all_changes(before.odd_vials, (key, _, _) => not before.has_closed(key.0))
}

fn State.has_closed(self, id: Str) -> Bool { @contests.get(id)?.stage == :closed }

// ## Handing out sets

// The set that this change gave to a chemist, if it gave them one.
fn newly_held(old_run: Run?, new_run: Run?) -> Int? {
  number = try new_run?.set_number
  if old_run?.set_number == number { none } else { number }
}

fn sets_are_dealt_fairly(before: State, after: State) -> Bool {
  after.runs.all_changes(before.runs, ((id, chemist_id), old_run, new_run) => {
    (some(run), some(number)) = (new_run, newly_held(old_run, new_run)) else return true
    contest = before.contests.get(id) else return false
    set = before.sets.get((id, number)) else return false
    contest.stage is :open
      and is_going_on(run.progress, contest.setup.ladder)
      and set.status is :ready
      and set.level == run.progress.level
      and not after.answers.has((id, chemist_id, number))
      and run.warm_up.answered_set() != number
  })
}

fn handing_out_is_counted(before: State, after: State, tx: Tx) -> Bool {
  each_is_counted = after.runs.all_changes(before.runs, ((id, _), old_run, new_run) => {
    number = newly_held(old_run, new_run) else return true
    after.times_handed_out(id, number) == before.times_handed_out(id, number) + 1
  })

  each_is_counted and after.sets.all_changes(before.sets, ((id, number), _, _) => {
    after.times_handed_out(id, number) == before.times_handed_out(id, number)
      or newly_held(before.runs.get((id, tx.user_id)), after.runs.get((id, tx.user_id))) == number
  })
}

// Otherwise they could shop around for an easier one.
fn chemists_keep_their_sets(before: State, after: State) -> Bool {
  after.runs.all_changes(before.runs, ((id, chemist_id), old_run, new_run) => {
    number = old_run?.set_number else return true
    if after.answers.has((id, chemist_id, number)) { return true }
    if new_run?.warm_up.answered_set() == number { return true }
    new_run?.set_number == number or before.sets.get((id, number))?.status == :retired
  })
}

fn State.times_handed_out(self, id: Str, number: Int) -> Int {
  @sets.get((id, number))?.times_handed_out else 0
}

// ## Competing

fn stewards_never_compete(before: State, after: State, tx: Tx) -> Bool {
  only_own_run = after.runs.all_changes(before.runs, (key, old_run, new_run) => {
    (key.1 == tx.user_id and tx.role < Role.steward.rank() and not after.stewards.has(key))
      or (is_a_strike(before, after) and is_given_a_miss_back(old_run, new_run))
  })

  only_own_run and after.stewards.all_changes(before.stewards, (key, _, joined) => {
    joined is none or not after.runs.has(key)
  })
}

// An answer's key is its chemist and its set, so a second one would have to replace the first.
fn answers_are_final(before: State, after: State) -> Bool {
  after.answers.all_old_rows(before.answers, _ => false)
}

fn answers_are_to_the_given_set(before: State, after: State, tx: Tx) -> Bool {
  after.answers.all_changes(before.answers, ((id, chemist_id, number), _, stored) => {
    contest = before.contests.get(id) else return false
    run = before.runs.get((id, chemist_id)) else return false
    set = before.sets.get((id, number)) else return false
    chemist_id == tx.user_id
      and stored?.owner == chemist_id
      and contest.stage is :open
      and is_going_on(run.progress, contest.setup.ladder)
      and run.set_number == number
      and run.warm_up.answered_set() != number
      and set.status is :ready
      and set.level == run.progress.level
  })
}

// The mutations go by `Progress.is_finished`. This is kept apart from it, to catch a slip there.
pub fn is_going_on(progress: Progress, ladder: Ladder) -> Bool {
  progress.misses < ladder.miss_limit and progress.passed_twice < ladder.levels
}

fn answers_are_marked_fairly(before: State, after: State) -> Bool {
  after.answers.all_changes(before.answers, ((id, chemist_id, number), _, stored) => {
    (some(answer), some(odd)) =
      (opened(stored), opened(before.odd_vials.get((id, number)))) else return false
    contest = before.contests.get(id) else return false
    run = before.runs.get((id, chemist_id)) else return false
    is_right = answer.choice == odd
    answer.level == run.progress.level
      and (answer.outcome != :miss) == is_right
      and answer.outcome == run.progress.outcome(is_right)
      and answer.is_spared == run.progress.spares(is_right, contest.setup.ladder, contest.ending)
      and after.runs.get((id, chemist_id))?.progress
        == run.progress.after(is_right, contest.setup.ladder, contest.ending)
  })
}

fn answers_take_the_next_turn(before: State, after: State) -> Bool {
  after.answers.all_changes(before.answers, ((id, chemist_id, _), _, stored) => {
    opened(stored)?.turn == before.answers.count_under((id, chemist_id)) + 1
  })
}

fn opened<T: Copy + Owned>(stored: Private<T>?) -> T? {
  row = try stored
  copy (try row.read(private_rows.read_as(row.owner)))
}

fn only_answers_move_anyone(before: State, after: State) -> Bool {
  after.runs.all_changes(before.runs, ((id, chemist_id), old_run, new_run) => {
    was = old_run else Run {}
    now = new_run else return false
    if now.progress == was.progress { return true }
    if is_a_strike(before, after) and is_given_a_miss_back(old_run, new_run) { return true }
    number = was.set_number else return false
    after.answers.has((id, chemist_id, number)) and not before.answers.has((id, chemist_id, number))
  })
}

fn moves_are_one_level(before: State, after: State) -> Bool {
  after.runs.all_changes(before.runs, (_, old_run, new_run) => {
    (from, to) = (Int(old_run?.progress.level else 1), Int(new_run?.progress.level else 1))
    from - 1 <= to <= from + 1
  })
}

// ## Warming up

// So a set that counts can't be made a warm-up, nor a warm-up be made to count.
fn warm_ups_are_given_as_such(before: State, after: State) -> Bool {
  after.runs.all_changes(before.runs, (_, old_run, new_run) => {
    (was, now) = (old_run else Run {}, new_run else Run {})
    if now.set_number == was.set_number and now.warm_up == was.warm_up { return true }
    if now.set_number is none { now.warm_up is not :held } else { now.set_number != was.set_number }
  })
}

fn warm_ups_are_answered_once(before: State, after: State) -> Bool {
  after.runs.all_changes(before.runs, ((id, _), old_run, new_run) => {
    (was, now) = (old_run else Run {}, new_run else Run {})
    if was.warm_up is :answered(_, _) { return now.warm_up == was.warm_up }
    number = now.warm_up.answered_set() else return true
    was.warm_up is :held
      and was.set_number == number
      and before.contests.get(id)?.stage == :open
      and before.sets.get((id, number))?.status == :ready
  })
}

// This covers taking a warm-up, answering it, and giving up one that was retired.
fn warm_ups_count_for_nothing(before: State, after: State) -> Bool {
  after.runs.all_changes(before.runs, (key, old_run, new_run) => {
    (was, now) = (old_run else Run {}, new_run else Run {})
    if now.warm_up == was.warm_up and now.warm_up is not :held { return true }
    now.progress == was.progress and after.answers.count_under(key) == 0
  })
}

// ## Striking

fn only_stewards_strike_sets(before: State, after: State, tx: Tx) -> Bool {
  after.strikes.all_changes(before.strikes, ((id, _), old_strike, new_strike) => {
    old_strike is none
      and new_strike?.steward_id == tx.user_id
      and is_by_steward_of(before, tx, id)
      and before.contests.get(id)?.stage == :open
  })
}

fn is_a_strike(before: State, after: State) -> Bool {
  not after.strikes.all_changes(before.strikes, (_, _, _) => false)
}

// Just who gets one back is settled by `misses_add_up`, in src/invariants.stet.
fn strikes_only_give_back(before: State, after: State) -> Bool {
  if not is_a_strike(before, after) { return true }
  after.answers.all_changes(before.answers, (_, _, _) => false)
    and after.runs.all_changes(
      before.runs,
      (_, old_run, new_run) => is_given_a_miss_back(old_run, new_run),
    )
}

fn is_given_a_miss_back(old_run: Run?, new_run: Run?) -> Bool {
  (some(was), some(now)) = (old_run, new_run) else return false
  now.set_number == was.set_number
    and now.progress == Progress { ..was.progress, misses: was.progress.misses - 1 }
}
