// How each of a contest's sets was answered, which can point its stewards to a bad one.
import server/backend { User }
import ./access
import ./sets { SetRecord }
import ./state { State }

pub data VialCount { key code: Text, times_chosen: Int }

// The vials are in the order of their codes.
pub data Tally { set: SetRecord, vials: List<VialCount>, is_struck: Bool, needs_check: Bool }

export query list(user: User, db: State, id: Text) -> List<Tally> {
  bench = access.bench(db, user, id)
  counts = count_each(access.choices(db, bench))
  sets.records(db, bench).map(set => tally(set, counts, db.strikes.has((id, set.number))))
}

fn count_each(choices: [(Int, Text)]) -> Map<(Int, Text), Int> {
  var counts = Map<(Int, Text), Int>()
  for choice in choices { counts.get_or_insert(choice, 0) += 1 }
  counts
}

fn tally(set: SetRecord, counts: Map<(Int, Text), Int>, is_struck: Bool) -> Tally {
  recipe = set.recipe
  vials = [recipe.odd, recipe.first_match, recipe.second_match].sorted().map(code => {
    VialCount { code, times_chosen: counts.get((set.number, code)) else 0 }
  })

  Tally { set, vials, is_struck, needs_check: not is_struck and looks_wrong(vials, recipe.odd) }
}

// Chemists who are only guessing seldom agree, so when most do, that vial may be the real odd one.
fn looks_wrong(vials: [VialCount], odd: Str) -> Bool {
  answers = vials.sum(vial => vial.times_chosen)
  vials.any(vial => vial.code != odd and vial.times_chosen >= 3 and 2 * vial.times_chosen > answers)
}
