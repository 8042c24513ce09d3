// Striking a bad set, which retires it and gives back the misses that it cost.
part strike_effects

import calls { Seen }
import server/backend { User }
import server/store
import ../share/ladder { Ladder }
import ../share/staircase { Progress }
import ./access
import ./account
import ./sets
import ./state { Run, State, Strike }

pub type Reason = state.StrikeReason

// How many misses a strike would give back, and how many runs it would reopen.
pub data Effect { misses: Int, runs: Int }

export query preview(user: User, db: State, id: Text, number: Int) -> Effect {
  claim succeeds == (access.bench(db, user, id) succeeds)
  claim if succeeds { db.runs.keys_in(:under(id)) returns _ }
  claim if succeeds { is_foreseen(result, db, id, number) }

  bench = access.bench(db, user, id)
  owed = access.runs_owed_a_miss(db, bench, number)
  ladder = bench.contest.setup.ladder
  runs = owed.count(key => {
    progress = db.runs.get(key)?.progress else panic("a listed run is there")
    progress.is_finished(ladder) and not progress.with_a_miss_back().is_finished(ladder)
  })

  Effect { misses: owed.size, runs }
}

export mutation strike(
  user: User,
  edit db: State,
  id: Text,
  number: Int,
  seen: Seen<Effect>,
  reason: Reason,
) {
  claim succeeds
    == (access.working_bench(old db, user, id) succeeds
      and ((old db).sets.row((id, number))?.times_handed_out else 0) > 0
      and preview(user, old db, id, number) returns shown
      and shown == seen.value)
  claim if succeeds {
    db.strikes.row((id, number))
      == ((old db).strikes.row((id, number)) else Strike { reason, steward_id: user.id })
  }

  claim if succeeds { gives_back_what_is_owed(old db, db, id, number) }
  claim if succeeds { is_the_effect(seen.value, old db, db, id) } by {
    strike_has_its_effect(old db, db, id, number, seen.value)
  }

  claim if succeeds { harms_nobody(old db, db) }
  claim if succeeds { leaves_newcomers_alone(old db, db) } by {
    only_answers_are_given_back(old db, db, id, number)
  }

  claim if succeeds and (old db).runs_match_answers() { db.runs_match_answers() }

  bench = access.working_bench(db, user, id)
  if sets.saved_set(db, bench, number).times_handed_out == 0 {
    fail calls.invalid("Set {number} hasn't been handed out, so correct it or retire it.")
  }

  if bench.contest.stage is not :open { panic("no set is handed out before its contest opens") }

  seen.check_unchanged(preview(user, db, id, number))
  if db.strikes.has((id, number)) { return }

  owed = access.runs_owed_a_miss(db, bench, number)
  db.strikes.insert((id, number), Strike { reason, steward_id: user.id })
  sets.set_status(edit db, bench, number, :retired)
  give_back(edit db.runs, owed)

  prove is_a_strike_of(old db, db, id, number)
  prove every key: (Text, Text) {
    if (old db).run_matches_answers(key) { db.run_matches_answers(key) }
  } by {
    strike_keeps_history(old db, db, id, number, key)
  }
}

fn give_back(edit runs: store.Table<(Text, Text), Run>, owed: [(Text, Text)]) {
  proved require owed.strictly_sorted((a, b) => a < b)
  claim every key: (Text, Text) {
    has_miss_back_if(owed.has(key), (old runs).row(key), runs.row(key))
  }

  for done, key in owed {
    invariant every other: (Text, Text) {
      has_miss_back_if(owed[..done].has(other), (old runs).row(other), runs.row(other))
    }

    run = runs.get(key) else panic("a listed run is there")
    (progress, new_misses_back) = (run.progress.with_a_miss_back(), run.new_misses_back + 1)
    runs.put(key, Run { ..run, progress, new_misses_back })
  }
}

// All that anyone but its stewards learns of a strike. `steward` is a name.
pub data StruckSet { key number: Int, level: Int, reason: Reason, steward: Text }

export query list(user: User, db: State, id: Text) -> List<StruckSet> {
  claim succeeds == (access.contest(db, user, id) succeeds)

  _ = access.contest(db, user, id)
  db.strikes.all().under(id).to_list().map(((key, made)) => StruckSet {
    number: key.1,
    level: db.sets.get(key)?.level else panic("a struck set is never removed"),
    reason: made.reason,
    steward: account.name_of(db, made.steward_id),
  })
}
