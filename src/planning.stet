// Sets whose codes the app draws at random, for a steward to pour.
import calls { Seen }
import server/backend { After, Tx, User }
import ../share/ladder { Ladder }
import ./access { Bench }
import ./sets { Recipe, SetRecord }
import ./state { State, VialSet }

pub type SetCount = Int where 1 <= it <= 25, "Choose from 1 to 25 sets."

// Plans as many sets as it takes for each level to have `per_level`, and returns how many that was.
export mutation fill(_user: User, id: Text, per_level: SetCount) -> After<Plan, Int> {
  After(Plan { id, per_level, codes: shuffled_codes() })
}

fn shuffled_codes() -> List<Text> {
  var codes = List<Text>()
  for code in 100..=999 { codes.insert(Random.below(codes.size + 1), "{code}") }
  codes
}

data Plan { id: Text, per_level: SetCount, codes: List<Text> }

Plan is backend.Change {
  fn save(self, user: User, edit db: State, edit _tx: Tx) -> Int {
    bench = access.working_bench(db, user, @id)
    levels = missing_levels(db, bench, @per_level)
    if levels.is_empty() {
      fail calls.invalid("Every level already has that many.", field: "per_level")
    }

    taken = sets.codes_in_use(db, bench)
    free = @codes.filter(code => not taken.has(code))
    if free.size < levels.size * 3 {
      fail calls.invalid("Too few three-digit codes are left. Record sets with codes of your own.")
    }

    for i, level in levels {
      invariant sets.changes_only_unused(old db, db, @id)
      invariant if (old db).is_valid() { db.is_valid() }
      invariant every key: (Text, Int) {
        (old db).sets.row(key) is none or identical(db.sets.row(key), (old db).sets.row(key))
      }

      recipe = Recipe {
        level,
        odd: free[3 * i],
        first_match: free[3 * i + 1],
        second_match: free[3 * i + 2],
      }

      _ = sets.add(edit db, bench, recipe, :planned)
    }

    levels.size
  }
}

// A level comes once for each set that it lacks.
fn missing_levels(db: State, bench: Bench, per_level: Int) -> List<Int> {
  usable = db.sets.all().under(bench.id).values().filter(set => set.status != :retired)
  var levels = List<Int>()
  for level in 1..=bench.contest.setup.ladder.levels {
    for _ in usable.count(set => set.level == level)..per_level { levels.push(level) }
  }

  levels
}

// One level of the pouring sheet: its planned sets, what goes in them, and the ladder that gives
// their dilution.
pub data Batch { material: Text, ladder: Ladder, sets: List<SetRecord> }

// `seen` is what the steward was asked about, so that nothing is handed out unpoured, or as
// something that it isn't.
export mutation mark_poured(user: User, edit db: State, id: Text, level: Int, seen: Seen<Batch>) {
  claim if succeeds {
    db.contests.row(id) is some(contest)
      and contest.setup.material == seen.value.material
      and contest.setup.ladder == seen.value.ladder
  }

  claim if succeeds {
    every key: (Text, Int) {
      identical(db.sets.row(key), (old db).sets.row(key))
        or (key.0 == id and any set in seen.value.sets { set.number == key.1 })
    }
  }

  bench = access.working_bench(db, user, id)
  setup = bench.contest.setup
  planned =
    sets.records(db, bench).filter(set => set.status is :planned and set.recipe.level == level)
  seen.check_unchanged(Batch { material: setup.material, ladder: setup.ladder, sets: planned })
  for set in planned {
    invariant every key: (Text, Int) {
      identical(db.sets.row(key), (old db).sets.row(key))
        or (key.0 == id
          and (any marked in planned { marked.number == key.1 })
          and (old db).sets.row(key) is some(was)
          and was.status is :planned
          and db.sets.row(key) == VialSet { ..was, status: :ready })
    }

    sets.set_status(edit db, bench, set.number, :ready)
  }
}
