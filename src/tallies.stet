// How each of a contest's sets was answered, which can point its stewards to a bad one.
import server/backend { User }
import ./access
import ./sets { SetRecord }
import ./state { State }

pub data VialCount { key code: Text, times_chosen: Int }

// The vials are in the order of their codes.
pub data Tally { set: SetRecord, vials: List<VialCount>, is_struck: Bool, needs_check: Bool }

export query list(user: User, db: State, id: Text) -> List<Tally> {
  claim succeeds == (access.bench(db, user, id) succeeds)
  claim if succeeds {
    every it in result { is_true_tally(it, db, id) }
  }

  bench = access.bench(db, user, id)
  counts = count_each(access.choices(db, bench))
  sets.records(db, bench).map(set => tally(set, counts, db.strikes.has((id, set.number))))
}

fn count_each(choices: [(Int, Text)]) -> Map<(Int, Text), Int> {
  claim every vial: (Int, Text) { (result.get(vial) else 0) == choices.count(it => it == vial) }

  var counts = Map<(Int, Text), Int>()
  for done, choice in choices {
    invariant every vial: (Int, Text) {
      (counts.get(vial) else 0) == choices[..done].count(it => it == vial)
    }

    counts.get_or_insert(choice, 0) += 1
  }

  counts
}

fn tally(set: SetRecord, counts: Map<(Int, Text), Int>, is_struck: Bool) -> Tally {
  recipe = set.recipe
  vials = [recipe.odd, recipe.first_match, recipe.second_match].sorted().map(code => {
    VialCount { code, times_chosen: counts.get((set.number, code)) else 0 }
  })

  Tally { set, vials, is_struck, needs_check: not is_struck and looks_wrong(vials, recipe.odd) }
}

// Chemists who are only guessing seldom agree, so when most do, that vial may be the real odd one.
fn looks_wrong(vials: [VialCount], odd: Str) -> Bool {
  answers = vials.sum(vial => vial.times_chosen)
  vials.any(vial => vial.code != odd and vial.times_chosen >= 3 and 2 * vial.times_chosen > answers)
}

// Each count is of the saved answers, and the mark follows from the counts.
spec fn is_true_tally(shown: Tally, db: State, id: Text) -> Bool {
  (number, vials) = (shown.set.number, shown.vials)
  answers = vials.sum(vial => vial.times_chosen)
  has_a_rival = any vial in vials {
    vial.code != shown.set.recipe.odd
      and vial.times_chosen >= 3
      and vial.times_chosen > answers - vial.times_chosen
  }

  shown.needs_check == (has_a_rival and db.strikes.row((id, number)) is none)
    and every vial in vials {
      vial.times_chosen == access.times_chosen(db, id, number, vial.code)
    }
}
