// The sets of vials that a contest's stewards prepare.
import calls { Edit, Seen }
import server/backend { User }
import server/private_rows { Private }
import ../share/ladder { Ladder, Level }
import ../share/refusal_codes { no_longer_planned }
import ./access { Bench }
import ./state { Code, State, VialSet }

pub type SetStatus = state.SetStatus

// This is as many as the largest plan has. Retired sets don't count, so that they can be replaced.
const max_sets = 300

// What a steward records about a set: its level, and the codes of the odd vial and the two others.
pub data Recipe { level: Level = 1, odd: Text, first_match: Text, second_match: Text }

pub data SetRecord { key number: Int, recipe: Recipe, status: SetStatus, times_handed_out: Int }

export query list(user: User, db: State, id: Text) -> List<SetRecord> {
  records(db, access.bench(db, user, id))
}

pub fn records(db: State, bench: Bench) -> List<SetRecord> {
  claim succeeds
  claim if succeeds {
    every set in result { db.sets.row((bench.id, set.number))?.status == set.status }
  }

  // This is for src/privacy.stet, which compares two replies row by row.
  claim if succeeds { db.sets.keys_in(:under(bench.id)) returns _ }
  claim if succeeds and db.sets.keys_in(:under(bench.id)) returns keys {
    result.size == keys.size and every i, key in keys {
      record_of(db, bench, key.1) returns _ and identical(result[i], record_of(db, bench, key.1))
    }
  }

  db.sets.keys_in(:under(bench.id)).map(key => record_of(db, bench, key.1))
}

pub fn saved_set(db: State, bench: Bench, number: Int) -> VialSet {
  db.sets.get((bench.id, number)) else fail calls.not_found("There's no such set.")
}

fn record_of(db: State, bench: Bench, number: Int) -> SetRecord {
  (set, odd) = (saved_set(db, bench, number), access.odd_vial(db, bench, number))
  others = set.codes.filter(code => code != odd)
  recipe = Recipe { level: set.level, odd, first_match: others[0], second_match: others[1] }
  SetRecord { number, recipe, status: set.status, times_handed_out: set.times_handed_out }
}

// Records a set that's already been poured, and returns its number. `seen` is the ladder that gave
// the steward its dilution.
export mutation record(
  user: User,
  edit db: State,
  id: Text,
  seen: Seen<Ladder>,
  recipe: Recipe,
) -> Int {
  claim if succeeds { is_saved_as(db, id, result, recipe) }

  bench = access.working_bench(db, user, id)
  seen.check_unchanged(bench.contest.setup.ladder)
  add(edit db, bench, recipe, :ready)
}

pub fn add(edit db: State, bench: Bench, recipe: Recipe, status: SetStatus) -> Int {
  claim if succeeds { is_saved_as(db, bench.id, result, recipe) }
  claim if succeeds and (old db).is_valid() { db.is_valid() }
  claim if succeeds { changes_only_unused(old db, db, bench.id) }

  if db.sets.all().under(bench.id).values().count(set => set.status != :retired) >= max_sets {
    fail calls.invalid("A contest can't have more than {max_sets} sets.")
  }

  number = db.sets.count_under(bench.id) + 1
  if db.sets.has((bench.id, number)) { panic("a contest's sets are numbered without gaps") }

  save(edit db, bench, number, recipe, status)
  number
}

// `begun_as` is the set's status as the steward saw it when they began.
export mutation correct(
  user: User,
  edit db: State,
  id: Text,
  number: Int,
  begun_as: SetStatus,
  edited: Edit<Recipe>,
) -> Recipe {
  claim if succeeds and begun_as is :planned { db.sets.row((id, number))?.status == :planned }
  claim if succeeds {
    db.sets.row((id, number))?.status == (old db).sets.row((id, number))?.status
  }

  bench = access.working_bench(db, user, id)
  saved = record_of(db, bench, number)
  check_still_planned(saved, begun_as)
  save(edit db, bench, number, edited.over(saved.recipe), saved.status)
  record_of(db, bench, number).recipe
}

export mutation retire(
  user: User,
  edit db: State,
  id: Text,
  number: Int,
  begun_as: SetStatus,
  seen: Seen<Recipe>,
) {
  claim if succeeds and begun_as is :planned { (old db).sets.row((id, number))?.status != :ready }

  bench = access.working_bench(db, user, id)
  saved = record_of(db, bench, number)
  if saved.status is not :retired { check_still_planned(saved, begun_as) }
  seen.check_unchanged(saved.recipe)
  set_status(edit db, bench, number, :retired)
}

// What was begun on a plan mustn't be done to real vials. A retired set may have been poured first.
fn check_still_planned(set: SetRecord, begun_as: SetStatus) {
  if begun_as is not :planned or set.status is :planned { return }
  fate = if set.status is :ready { "poured" } else { "retired" }
  fail calls.invalid("Set {set.number} has been {fate} since you began, so nothing was saved.")
    .with_code(no_longer_planned)
}

pub fn set_status(edit db: State, bench: Bench, number: Int, status: SetStatus) {
  db.sets.put((bench.id, number), VialSet { ..saved_set(db, bench, number), status })
}

fn save(edit db: State, bench: Bench, number: Int, recipe: Recipe, status: SetStatus) {
  claim if succeeds { is_saved_as(db, bench.id, number, recipe) }

  if db.sets.get((bench.id, number)) is some(saved) and saved.times_handed_out > 0 {
    fail calls.invalid("Set {number} has been handed out, so it can only be retired or struck.")
  }

  levels = bench.contest.setup.ladder.levels
  if recipe.level > levels {
    fail calls.invalid("This contest has {levels} levels.", field: "level")
  }

  var taken = codes_in_use(db, bench, except_set: number)
  odd = take_code(edit taken, recipe.odd, "odd")
  first_match = take_code(edit taken, recipe.first_match, "first_match")
  second_match = take_code(edit taken, recipe.second_match, "second_match")
  codes = [copy odd, first_match, second_match].sorted()
  db.sets.put((bench.id, number), VialSet { level: recipe.level, codes, status })
  db.odd_vials.put((bench.id, number), Private(bench.id, odd))
}

// The rules mark an answer by the saved odd vial, so that has to be the one that the steward typed.
spec fn is_saved_as(db: State, id: Str, number: Int, recipe: Recipe) -> Bool {
  set = db.sets.row((id, number)) else return false
  odd = db.recorded_odd_vial(id, number) else return false
  set.level == recipe.level
    and odd == recipe.odd.trim().upper_ascii()
    and (any code in set.codes { code == recipe.first_match.trim().upper_ascii() })
    and (any code in set.codes { code == recipe.second_match.trim().upper_ascii() })
}

pub fn codes_in_use(db: State, bench: Bench, except_set: Int? = none) -> Set<Text> {
  var codes = Set<Text>()
  for row in db.sets.all().under(bench.id) {
    if row.key().1 == except_set { continue }
    for code in row.value().codes { codes.add(code) }
  }

  codes
}

fn take_code(edit taken: Set<Text>, typed: Str, field: Str) -> Code {
  code = Code.of(typed.trim().upper_ascii())
    else fail calls.invalid("Use up to six letters or digits.", field: field)
  if taken.has(code) {
    fail calls.invalid("{code} is already on another vial.", field: field)
  }

  taken.add(code)
  code
}

pub fn discard_all(edit db: State, id: Text) {
  for number in 1..=db.sets.count_under(id) {
    invariant changes_only_unused(old db, db, id)
    invariant if (old db).is_valid() { db.is_valid() }

    if db.sets.get((id, number))?.times_handed_out != 0 {
      panic("no set is handed out before its contest opens")
    }

    db.sets.remove((id, number))
    db.odd_vials.remove((id, number))
  }
}

// The only sets that differ are this contest's, and hadn't been handed out.
pub spec fn changes_only_unused(before: State, after: State, id: Str) -> Bool {
  every key: (Text, Int) {
    (identical(after.sets.row(key), before.sets.row(key))
        and identical(after.odd_vials.row(key), before.odd_vials.row(key)))
      or (key.0 == id and (before.sets.row(key)?.times_handed_out else 0) == 0)
  }
}
