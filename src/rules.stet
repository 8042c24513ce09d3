// The rules that `State.rules` holds every change to. Each is given the State before and after the
// change, and tests the rows that differ. A row is none before it's added and after it's removed.
part of state

fn is_by_steward_of(db: State, tx: Tx, contest_id: Str) -> Bool {
  tx.role >= Role.steward.rank() and db.stewards.has((contest_id, tx.user_id))
}

fn only_stewards_prepare(before: State, after: State, tx: Tx) -> Bool {
  after.contests.all_changes(before.contests, (id, _, _) => is_by_steward_of(after, tx, id))
}

// A steward stays on record, since they can't forget the answers that they've seen.
fn stewards_only_join(before: State, after: State, tx: Tx) -> Bool {
  after.stewards.all_changes(before.stewards, (key, _, joined) => {
    joined is not none and key.1 == tx.user_id and tx.role >= Role.steward.rank()
  })
}

fn contests_only_advance(before: State, after: State) -> Bool {
  after.contests.all_changes(before.contests, (_, old_contest, new_contest) => {
    was = old_contest else return new_contest?.stage == :preparing
    if was.stage is :preparing { return new_contest?.stage != :closed }
    now = new_contest else return false
    now.setup.ladder == was.setup.ladder and (now.stage == was.stage or now.stage is :closed)
  })
}
