// Which set a chemist has, and which they should be given next.
import ./state { Run, State }

// A set that has been retired since it was handed out no longer counts as held.
pub fn held_set(db: State, id: Str, run: Run) -> Int? {
  number = try run.set_number
  if db.sets.get((id, number))?.status == :ready { number } else { none }
}

// The numbers of the sets that this chemist could be given at a level.
pub fn sets_left(db: State, id: Str, chemist_id: Str, level: Int) -> List<Int> {
  db.sets.all().under(id).to_list().filter_map(((key, set)) => {
    is_new_to_them = not db.answers.has((id, chemist_id, key.1))
    if set.status is :ready and set.level == level and is_new_to_them { some(key.1) } else { none }
  })
}

// Sets are shared, so this spreads the chemists out, and they seldom queue for the same vials.
pub fn next_set(db: State, id: Str, chemist_id: Str, level: Int) -> Int? {
  held = db.runs.all().under(id).values().filter_map(run => run.set_number)
  sets_left(db, id, chemist_id, level).min_by(number => {
    (
      held.count(other => other == number),
      db.sets.get((id, number))?.times_handed_out else 0,
      number,
    )
  })
}
