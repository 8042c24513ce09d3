// The rules that `State.rules` holds every change to. Each is given the State before and after the
// change, and tests the rows that differ. A row is none before it's added and after it's removed.
part of state

fn is_by_steward_of(db: State, tx: Tx, contest_id: Str) -> Bool {
  tx.role >= Role.steward.rank() and db.stewards.has((contest_id, tx.user_id))
}

fn only_stewards_change_contests(before: State, after: State, tx: Tx) -> Bool {
  after.contests.all_changes(before.contests, (id, old_contest, _) => {
    if old_contest is none {
      is_by_steward_of(after, tx, id)
    } else {
      is_by_steward_of(before, tx, id)
    }
  })
}

fn only_stewards_prepare_sets(before: State, after: State, tx: Tx) -> Bool {
  after.odd_vials.all_changes(before.odd_vials, (key, _, _) => is_by_steward_of(before, tx, key.0))
    and after.sets.all_changes(before.sets, (key, old_set, new_set) => {
      is_by_steward_of(before, tx, key.0) or is_only_handed_out(old_set, new_set)
    })
}

fn is_only_handed_out(old_set: VialSet?, new_set: VialSet?) -> Bool {
  (some(was), some(now)) = (old_set, new_set) else return false
  now.level == was.level and now.codes == was.codes and now.status == was.status
}

// A steward stays on record for as long as the contest, since they can't forget its answers.
fn stewards_only_join(before: State, after: State, tx: Tx) -> Bool {
  after.stewards.all_changes(before.stewards, (key, _, joined) => {
    if joined is none { return not after.contests.has(key.0) }
    key.1 == tx.user_id and tx.role >= Role.steward.rank()
  })
}

fn contests_only_advance(before: State, after: State) -> Bool {
  after.contests.all_changes(before.contests, (_, old_contest, new_contest) => {
    was = old_contest else return new_contest?.stage == :preparing
    if was.stage is :preparing { return new_contest?.stage != :closed }
    now = new_contest else return false
    now.setup.ladder == was.setup.ladder and (now.stage == was.stage or now.stage is :closed)
  })
}

fn used_sets_are_fixed(before: State, after: State) -> Bool {
  keeps_vials = after.sets.all_changes(before.sets, (_, old_set, new_set) => {
    was = old_set else return true
    if was.times_handed_out == 0 { return true }
    now = new_set else return false
    now.level == was.level and now.codes == was.codes and now.times_handed_out > 0
  })

  keeps_vials and after.odd_vials.all_changes(before.odd_vials, (key, _, _) => {
    (before.sets.get(key)?.times_handed_out else 0) == 0
  })
}
