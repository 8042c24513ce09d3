// Striking a bad set, which retires it and gives back the misses that it cost.
import calls { Seen }
import server/backend { User }
import ./access { Bench }
import ./account
import ./sets
import ./state { Run, State, Strike }

pub type Reason = state.StrikeReason

// How many misses a strike would give back, and how many runs it would reopen.
pub data Effect { misses: Int, runs: Int }

export query preview(user: User, db: State, id: Text, number: Int) -> Effect {
  bench = access.bench(db, user, id)
  effect_of(db, bench, access.chemists_owed_a_miss(db, bench, number))
}

fn effect_of(db: State, bench: Bench, owed: [Text]) -> Effect {
  ladder = bench.contest.setup.ladder
  runs = owed.count(chemist_id => {
    progress = db.runs.get((bench.id, chemist_id))?.progress else panic("a listed run is there")
    progress.is_finished(ladder) and not progress.with_a_miss_back().is_finished(ladder)
  })

  Effect { misses: owed.size, runs }
}

export mutation strike(
  user: User,
  edit db: State,
  id: Text,
  number: Int,
  seen: Seen<Effect>,
  reason: Reason,
) {
  bench = access.working_bench(db, user, id)
  if sets.saved_set(db, bench, number).times_handed_out == 0 {
    fail calls.invalid("Set {number} hasn't been handed out, so correct it or retire it.")
  }

  owed = access.chemists_owed_a_miss(db, bench, number)
  seen.check_unchanged(effect_of(db, bench, owed))
  if db.strikes.has((id, number)) { return }

  db.strikes.insert((id, number), Strike { reason, steward_id: user.id })
  sets.set_status(edit db, bench, number, :retired)
  for chemist_id in owed {
    run = db.runs.get((id, chemist_id)) else panic("a listed run is there")
    (progress, new_misses_back) = (run.progress.with_a_miss_back(), run.new_misses_back + 1)
    db.runs.put((id, chemist_id), Run { ..run, progress, new_misses_back })
  }
}

// All that anyone but its stewards learns of a strike. `steward` is a name.
pub data StruckSet { key number: Int, level: Int, reason: Reason, steward: Text }

export query list(user: User, db: State, id: Text) -> List<StruckSet> {
  _ = access.contest(db, user, id)
  db.strikes.all().under(id).to_list().map(((key, made)) => StruckSet {
    number: key.1,
    level: db.sets.get(key)?.level else panic("a struck set is never removed"),
    reason: made.reason,
    steward: account.name_of(db, made.steward_id),
  })
}
