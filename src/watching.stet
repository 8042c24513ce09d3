// What a contest's stewards see of the chemists' runs.
import calls
import server/backend { Request, User }
import server/members { Members }
import ./access
import ./account
import ./runs { RunReport }
import ./state { database, State }

pub data ChemistRun { key chemist_id: Text, name: Text, run: RunReport }

// `chemists` is how many are on the level now, and `waiting` names those who have no set to take.
// Both leave out anyone who can't compete for now.
pub data LevelStock { key level: Int, sets_ready: Int, chemists: Int, waiting: List<Text> }

pub fn chemist_run(db: State, user: User, id: Str, chemist_id: Str) -> ChemistRun {
  ChemistRun {
    chemist_id,
    name: account.name_of(db, chemist_id),
    run: runs.report(db, user, id, chemist_id),
  }
}

fn all_runs(db: State, user: User, id: Str) -> List<ChemistRun> {
  unsorted_runs(db, user, id).sorted_by(chemist => chemist.name.lower_ascii())
}

pub fn unsorted_runs(db: State, user: User, id: Text) -> List<ChemistRun> {
  claim succeeds == (access.bench(db, user, id) succeeds)

  // This is for src/privacy.stet, which compares two replies row by row.
  claim if succeeds { db.runs.keys_in(:under(id)) returns _ }
  claim if succeeds and db.runs.keys_in(:under(id)) returns keys {
    result.size == keys.size and every i, key in keys {
      chemist_run(db, user, id, key.1) returns _
        and identical(result[i], chemist_run(db, user, id, key.1))
    }
  }

  bench = access.bench(db, user, id)
  db.runs.keys_in(:under(bench.id)).map(key => chemist_run(db, user, id, key.1))
}

export query everyone(user: User, db: State, id: Text) -> List<ChemistRun> {
  claim if succeeds {
    every it in result { runs.is_true_report(it.run, db, (id, it.chemist_id)) }
  }

  claim if succeeds {
    every key in db.runs.keys_in(:under(id)) {
      any it in result { it.chemist_id == key.1 }
    }
  }

  all_runs(db, user, id)
}

export query one(user: User, db: State, id: Text, chemist_id: Text) -> ChemistRun {
  claim if succeeds { runs.is_true_report(result.run, db, (id, chemist_id)) }

  bench = access.bench(db, user, id)
  if not db.runs.has((bench.id, chemist_id)) {
    fail calls.not_found("That chemist isn't in this contest.")
  }

  chemist_run(db, user, id, chemist_id)
}

// A query that takes `db` can't read the accounts. A page follows this one by asking every 2
// seconds.
export query stock(user: User, request: Request, id: Text) -> List<LevelStock> {
  accounts = database.members()
  database.read(request, db => stock_of(db, accounts, user, id))
}

pub fn stock_of(db: State, accounts: Members, user: User, id: Text) -> List<LevelStock> {
  ladder = access.bench(db, user, id).contest.setup.ladder
  ready = db.sets.all().under(id).values().filter(set => set.status is :ready)
  active = all_runs(db, user, id)
    .filter(chemist => not (chemist.run.situation is :finished | :stopped))
    .filter(chemist => access.may_compete(accounts, chemist.chemist_id))
  List.filled_by(ladder.levels, i => {
    level = i + 1
    here = active.filter(chemist => chemist.run.progress.level == level)
    LevelStock {
      level,
      sets_ready: ready.count(set => set.level == level),
      chemists: here.size,
      waiting: here
        .filter(chemist => chemist.run.situation is :waiting)
        .map(chemist => copy chemist.name),
    }
  })
}
