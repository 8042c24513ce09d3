// Which set a chemist has, and which they should be given next.
import server/store
import ./state { Run, State, VialSet }

// A set that has been retired since it was handed out no longer counts as held.
pub fn held_set(db: State, id: Str, run: Run) -> Int? {
  number = try run.set_number
  if db.sets.get((id, number))?.status == :ready { number } else { none }
}

// Whether a set is ready, at this level, and new to the chemist.
pub spec fn could_have(db: State, id: Str, chemist_id: Str, level: Int, number: Int) -> Bool {
  set = db.sets.row((id, number)) else return false
  set.status is :ready and set.level == level and db.answers.row((id, chemist_id, number)) is none
}

// The numbers of the sets that this chemist could be given at a level.
pub fn sets_left(db: State, id: Str, chemist_id: Str, level: Int) -> List<Int> {
  claim every number: Int {
    result.has(number) == could_have(db, id, chemist_id, level, number)
  }

  ready_sets(db.sets, id, level).filter(number => not db.answers.has((id, chemist_id, number)))
}

fn ready_sets(sets: store.Table<(Text, Int), VialSet>, id: Str, level: Int) -> List<Int> {
  claim every number in result {
    sets.row((id, number)) is some(set) and set.status is :ready and set.level == level
  }

  claim every number: Int {
    if sets.row((id, number)) is some(set) and set.status is :ready and set.level == level {
      result.has(number)
    }
  }

  sets.all().under(id).to_list().filter_map(((key, set)) => {
    if set.status is :ready and set.level == level { some(key.1) } else { none }
  })
}

// Sets are shared, so this spreads the chemists out, and they seldom queue for the same vials.
pub fn next_set(db: State, id: Str, chemist_id: Str, level: Int) -> Int? {
  held = db.runs.all().under(id).values().filter_map(run => run.set_number)
  sets_left(db, id, chemist_id, level).min_by(number => {
    (
      held.count(other => other == number),
      db.sets.get((id, number))?.times_handed_out else 0,
      number,
    )
  })
}
