// Listing contests, and setting them up.
import calls { Edit, Seen }
import server/backend { Staff, Tx, User }
import ../share/ladder { Ladder }
import ../share/staircase { Ending }
import ./access { Bench }
import ./account
import ./sets
import ./standings
import ./state { Contest, State }

pub type Setup = state.Setup
pub type Stage = state.Stage
pub type Seat = access.Seat

// The misses that the user has been given back since their last answer.
pub data GivenBack { misses: Int, is_finished: Bool }

// `stewards` and `leaders` are names, and `seat` is what the user is to this contest.
pub data Overview {
  key id: Text,
  setup: Setup,
  stage: Stage,
  ending: Ending,
  stewards: List<Text>,
  seat: Seat,
  chemists: Int,
  unfinished_runs: Int,
  leaders: List<Text>,
  given_back: GivenBack?,
}

pub fn overview(db: State, user: User, id: Str, contest: Contest) -> Overview {
  stewards = db.stewards.all().under(id).keys().map(key => account.name_of(db, key.1))
  everyone = standings.list(user, db, id)
  Overview {
    id,
    setup: contest.setup,
    stage: contest.stage,
    ending: contest.ending_once_open(),
    stewards: stewards.sorted(),
    seat: access.seat(db, user, id),
    chemists: everyone.size,
    unfinished_runs: everyone.count(standing => not standing.is_finished),
    leaders: everyone.filter(standing => standing.place == 1).map(standing => copy standing.name),
    given_back: given_back(db, user, id, contest),
  }
}

fn given_back(db: State, user: User, id: Str, contest: Contest) -> GivenBack? {
  run = try db.runs.get((id, user.id))
  if run.new_misses_back == 0 or contest.stage is :closed { return none }
  GivenBack {
    misses: run.new_misses_back,
    is_finished: run.progress.is_finished(contest.setup.ladder),
  }
}

export query list(user: User, db: State) -> List<Overview> {
  claim succeeds

  // This is for src/privacy.stet, which compares two replies row by row.
  claim if succeeds and access.contests(db, user) returns found {
    result.size == found.size and every i, (id, contest) in found {
      overview(db, user, id, contest) returns _
        and identical(result[i], overview(db, user, id, contest))
    }
  }

  access.contests(db, user).map(((id, contest)) => overview(db, user, id, contest))
}

export query one(user: User, db: State, id: Text) -> Overview {
  overview(db, user, id, access.contest(db, user, id))
}

// The same, but anyone who couldn't save an edit is told so before they begin it.
export query to_edit(user: User, db: State, id: Text) -> Overview {
  overview(db, user, id, access.working_bench(db, user, id).contest)
}

export mutation create(user: User, edit db: State, edit tx: Tx, setup: Setup) -> Text {
  id = tx.new_id()
  db.contests.insert(id, Contest { setup })
  add_steward(edit db, user, id, tx.now)
  id
}

export mutation join_stewards(user: User, edit db: State, edit tx: Tx, id: Text) {
  add_steward(edit db, user, id, tx.now)
}

fn add_steward(edit db: State, user: User, id: Str, now: Moment) {
  access.check_may_join_stewards(db, user, id)
  if not db.stewards.has((id, user.id)) { db.stewards.insert((id, user.id), now) }
}

export mutation change(user: User, edit db: State, id: Text, edited: Edit<Setup>) -> Setup {
  bench = access.working_bench(db, user, id)
  setup = edited.over(bench.contest.setup)
  check_new_ladder(db, bench, setup.ladder)
  db.contests.put(id, Contest { ..bench.contest, setup })
  setup
}

fn check_new_ladder(db: State, bench: Bench, ladder: Ladder) {
  was = bench.contest.setup.ladder
  if bench.contest.stage is not :preparing and ladder != was {
    fail calls.invalid("The contest has opened, so its levels and misses can't be changed.")
  }

  its_sets = db.sets.all().under(bench.id).values()
  if its_sets.any(set => set.status != :retired and set.level > ladder.levels) {
    fail calls.invalid("Retire the sets beyond level {ladder.levels} first.")
  }

  changes_dilutions = ladder.strongest != was.strongest or ladder.factor != was.factor
  if changes_dilutions and its_sets.any(set => set.status is :ready) {
    fail calls.invalid("Some sets have been poured at the old dilutions. Retire them first.")
  }
}

// What's lost when a contest is discarded.
pub data Contents { setup: Setup, set_count: Int }

export mutation discard(user: User, edit db: State, id: Text, seen: Seen<Contents>) {
  bench = access.bench(db, user, id)
  if bench.contest.stage is not :preparing {
    fail calls.invalid("The contest has opened, so it can't be discarded.")
  }

  seen.check_unchanged(Contents { setup: bench.contest.setup, set_count: db.sets.count_under(id) })
  db.contests.remove(id)
  _ = db.stewards.remove_range(:under(id))
  sets.discard_all(edit db, id)
}
