// Which set a chemist has, and which they should be given next.
import server/store
import ./state { Run, State, VialSet }

// A set that has been retired since it was handed out no longer counts as held.
pub fn held_set(db: State, id: Str, run: Run) -> Int? {
  number = try run.set_number
  if db.sets.get((id, number))?.status == :ready { number } else { none }
}

// Whether a set is ready, at this level, and new to the chemist.
pub spec fn could_have(db: State, id: Str, chemist_id: Str, level: Int, number: Int) -> Bool {
  set = db.sets.row((id, number)) else return false
  set.status is :ready
    and set.level == level
    and db.answers.row((id, chemist_id, number)) is none
    and db.runs.row((id, chemist_id))?.warm_up.answered_set() != number
}

// The numbers of the sets that this chemist could be given at a level.
pub fn sets_left(db: State, id: Str, chemist_id: Str, level: Int) -> List<Int> {
  claim every number: Int {
    result.has(number) == could_have(db, id, chemist_id, level, number)
  }

  claim result.strictly_sorted((a, b) => a < b)

  warm_up_set = db.runs.get((id, chemist_id))?.warm_up.answered_set()
  ready_sets(db.sets, id, level)
    .filter(number => warm_up_set != number and not db.answers.has((id, chemist_id, number)))
}

fn ready_sets(sets: store.Table<(Text, Int), VialSet>, id: Str, level: Int) -> List<Int> {
  claim every number in result {
    sets.row((id, number)) is some(set) and set.status is :ready and set.level == level
  }

  claim every number: Int {
    if sets.row((id, number)) is some(set) and set.status is :ready and set.level == level {
      result.has(number)
    }
  }

  claim result.strictly_sorted((a, b) => a < b)

  rows = sets.all().under(id).to_list()
  prove rows.strictly_sorted((a, b) => a.0.1 < b.0.1)
  rows.filter_map(((key, set)) => {
    if set.status is :ready and set.level == level { some(key.1) } else { none }
  })
}

// A random number that picks one set from several. Its range is so wide that no remainder is
// likelier than another by one part in 10^16.
const draw_limit = 1 << 62

pub type Draw = Int where 0 <= it < draw_limit

pub fn new_draw() -> Draw { Random.below(draw_limit) }

// Sets are shared, so this spreads the chemists out, and they seldom queue for the same vials. Ties
// are left to chance, since going by a set's number or past use would tell of others' answers.
pub fn pick_set(db: State, id: Text, chemist_id: Str, level: Int, draw: Draw) -> Int? {
  choices = least_held_sets(db, id, chemist_id, level)
  if choices.is_empty() { none } else { choices[draw % choices.size] }
}

fn least_held_sets(db: State, id: Text, chemist_id: Str, level: Int) -> List<Int> {
  // Each is there just once, so none has a better chance than another.
  claim every number: Int {
    result.has(number) == is_least_held(db, id, chemist_id, level, number)
  }

  claim result.strictly_sorted((a, b) => a < b)

  held = holdings(db, id)
  prove every number: Int { times_in(held, number) == holders(db, id, number) }
  rarest(sets_left(db, id, chemist_id, level), held)
}

// The set that each of a contest's chemists has, if any.
pub fn holdings(db: State, id: Text) -> List<Int?> {
  db.runs.keys_in(:under(id)).map(key => db.runs.get(key)?.set_number)
}

fn rarest(numbers: [Int], held: [Int?]) -> List<Int> {
  fewest = numbers.map(number => times_in(held, number)).min()
  numbers.filter(number => times_in(held, number) == fewest)
}

fn times_in(held: [Int?], number: Int) -> Int { held.count(it => it == number) }

// Whether the chemist could have this set, and none that fewer people are holding.
pub spec fn is_least_held(db: State, id: Text, chemist_id: Str, level: Int, number: Int) -> Bool {
  could_have(db, id, chemist_id, level, number) and every other: Int {
    if could_have(db, id, chemist_id, level, other) {
      holders(db, id, number) <= holders(db, id, other)
    }
  }
}

spec fn holders(db: State, id: Text, number: Int) -> Int {
  db.runs.keys_in(:under(id)).count(key => db.runs.row(key)?.set_number == number)
}
