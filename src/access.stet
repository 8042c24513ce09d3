// Who may see and do what. Queries and mutations get their rows from these functions, and don't
// test the user themselves.
import calls
import server/backend { User }
import server/members { Members }
import server/private_rows { Reader }
import ./ranking { Score }
import ./roles { Role }
import ./state { Answer, Code, Contest, Run, State }

pub fn is_steward(user: User) -> Bool { user.role >= Role.steward.rank() }
pub fn is_admin(user: User) -> Bool { user.role >= Role.admin.rank() }

// Chemists don't see a contest until it opens.
fn may_see(user: User, contest: Contest) -> Bool { is_steward(user) or contest.stage != :preparing }

// The contests that this user may see, by id, with the newest first.
pub fn contests(db: State, user: User) -> List<(Text, Contest)> {
  db.contests.all().reversed().to_list().filter(((_, contest)) => may_see(user, contest))
}

pub fn contest(db: State, user: User, id: Str) -> Contest {
  if db.contests.get(id) is some(found) and may_see(user, found) { return found }
  fail calls.not_found("There's no such contest.")
}

// What someone is to a contest. The former ones have had their role changed since they took part.
pub type Seat = chemist | steward | other_steward | former_chemist | former_steward

pub fn seat(db: State, user: User, id: Str) -> Seat {
  seat_for(is_steward(user), db.stewards.has((id, user.id)), db.runs.has((id, user.id)))
}

table seat_for(has_steward_role: Bool, has_stewarded: Bool, has_run: Bool) -> Seat {
  true  | true  | _     => :steward
  true  | false | false => :other_steward
  true  | false | true  => :former_chemist
  false | true  | _     => :former_steward
  false | false | _     => :chemist
}

// ## Stewarding

// A contest, in the hands of one of its stewards. Only `bench` can make one, so code that's given
// one can't have skipped the check.
pub check Bench { pub readonly id: Text, pub readonly contest: Contest }

pub fn bench(db: State, user: User, id: Str) -> Bench {
  claim if succeeds {
    result.id == id and user.role >= Role.steward.rank() and db.stewards.has((id, user.id))
  }

  found = contest(db, user, id)
  if seat(db, user, id) is not :steward {
    fail calls.forbidden("That's only for this contest's stewards.")
  }

  Bench { id, contest: found }
}

// The same, for a change to the contest or its sets.
pub fn working_bench(db: State, user: User, id: Str) -> Bench {
  found = bench(db, user, id)
  if found.contest.stage is :closed { fail calls.invalid("This contest has closed.") }
  found
}

pub fn check_may_join_stewards(db: State, user: User, id: Str) {
  if not is_steward(user) { fail calls.forbidden("Only a steward can do that.") }
  _ = contest(db, user, id)
  if seat(db, user, id) is :former_chemist {
    fail calls.forbidden("You've competed in this contest, so you can't steward it.")
  }
}

// ## Competing

// Whether someone's account lets them go on with a run that they've started.
pub fn may_compete(accounts: Members, chemist_id: Str) -> Bool {
  accounts.get(chemist_id) is some(it) and not it.disabled and it.role < Role.steward.rank()
}

// Returns the user's own run, if they may take or answer a set now.
pub fn run_to_continue(db: State, user: User, id: Str) -> (Contest, Run) {
  // The rules would all hold if everyone were refused, so this says exactly who isn't.
  claim succeeds
    == (user.role < Role.steward.rank()
      and not db.stewards.has((id, user.id))
      and db.contests.get(id) is some(it)
      and it.stage is :open
      and if db.runs.get((id, user.id)) is some(saved) {
        state.is_going_on(saved.progress, it.setup.ladder)
      })

  found = contest(db, user, id)
  match seat(db, user, id) {
    :chemist => {}
    :former_steward =>
      fail calls.forbidden("You stewarded this contest, so you can't compete in it.")
    else => fail calls.forbidden("Stewards can't compete.")
  }

  if found.stage is not :open { fail calls.invalid("This contest has closed.") }
  run = db.runs.get((id, user.id)) else Run {}
  if run.progress.is_finished(found.setup.ladder) { fail calls.invalid("Your run has ended.") }
  (found, run)
}

// Returns a chemist's run, and their answers by set number.
pub fn run_and_answers(
  db: State,
  user: User,
  id: Str,
  chemist_id: Str,
) -> (Run, List<(Int, Answer)>) {
  claim if succeeds {
    chemist_id == user.id or (user.role >= Role.steward.rank() and db.stewards.has((id, user.id)))
  }

  // These are the saved run, and each of the saved answers once.
  claim if succeeds { result.0 == (db.runs.row((id, chemist_id)) else Run {}) }
  claim if succeeds {
    result.1.size == db.answers.count_in(:under((id, chemist_id)))
  }

  claim if succeeds {
    every j in 0..result.1.size {
      every i in 0..j { result.1[i].0 < result.1[j].0 }
    }
  }

  claim if succeeds {
    every (number, answer) in result.1 {
      state.saved_answer(db.answers, (id, chemist_id), number) == answer
    }
  }

  claim if succeeds {
    result.1.map(it => it.0) == db.answers.keys_in(:under((id, chemist_id))).map(key => key.2)
  }

  if chemist_id != user.id { _ = bench(db, user, id) }
  reader = private_rows.read_as(chemist_id)
  answers =
    db.answers.keys_in(:under((id, chemist_id))).map(key => (key.2, read_answer(db, key, reader)))
  (db.runs.get((id, chemist_id)) else Run {}, answers)
}

// The set's number and the chosen vial, for each of a contest's answers.
pub fn choices(db: State, bench: Bench) -> List<(Int, Text)> {
  // This is for src/privacy.stet, which compares two replies row by row.
  claim db.answers.keys_in(:under(bench.id)) returns _
  claim if db.answers.keys_in(:under(bench.id)) returns keys {
    result.size == keys.size and every i, key in keys {
      result[i].0 == key.2
        and state.saved_answer(db.answers, (key.0, key.1), key.2)?.choice == result[i].1
    }
  }

  claim every vial: (Int, Text) {
    result.count(it => it == vial) == times_chosen(db, bench.id, vial.0, vial.1)
  }

  db.answers.keys_in(:under(bench.id)).map(key => {
    (key.2, copy read_answer(db, key, private_rows.read_as(key.1)).choice)
  })
}

pub spec fn times_chosen(db: State, id: Text, number: Int, code: Text) -> Int {
  db.answers.keys_in(:under(id)).count(key => {
    key.2 == number and state.saved_answer(db.answers, (key.0, key.1), key.2)?.choice == code
  })
}

// The keys of the runs that have a miss in this set which still counts.
pub fn runs_owed_a_miss(db: State, bench: Bench, number: Int) -> List<(Text, Text)> {
  claim db.runs.keys_in(:under(bench.id)) returns _
  claim identical(
    result,
    db.runs.keys_in(:under(bench.id)).filter(key => db.is_owed_a_miss(key, number)),
  )

  claim every key: (Text, Text) {
    result.has(key)
      == (key.0 == bench.id and db.runs.row(key) is not none and db.is_owed_a_miss(key, number))
  }

  db.runs.keys_in(:under(bench.id)).filter(key => has_counted_miss(db, key, number))
}

fn has_counted_miss(db: State, run_key: (Text, Text), number: Int) -> Bool {
  claim result == db.is_owed_a_miss(run_key, number)

  key = (run_key.0, run_key.1, number)
  if db.strikes.has((key.0, number)) or not db.answers.has(key) { return false }
  answer = read_answer(db, key, private_rows.read_as(key.1))
  answer.outcome is :miss and not answer.is_spared
}

fn read_answer(db: State, key: (Text, Text, Int), reader: Reader) -> Answer {
  stored = db.answers.get(key) else panic("a listed answer is there")
  stored.read(reader) else panic("an answer belongs to its chemist")
}

// The part of a run that anyone who can see its contest may know.
pub data Entrant { chemist_id: Text, score: Score, is_finished: Bool }

pub fn entrants(db: State, user: User, id: Text) -> List<Entrant> {
  ladder = contest(db, user, id).setup.ladder
  db.runs.keys_in(:under(id)).map(key => {
    progress = db.runs.get(key)?.progress else panic("a listed run is there")
    Entrant {
      chemist_id: key.1,
      score: Score { passed_twice: progress.passed_twice, passed_once: progress.passed_once },
      is_finished: progress.is_finished(ladder),
    }
  })
}

// ## Odd vials

pub fn odd_vial(db: State, bench: Bench, number: Int) -> Code {
  read_odd_vial(db, bench.id, number)
}

// Other chemists will be given the same set, so a chemist isn't told until the contest has closed.
pub fn revealed_odd_vial(db: State, user: User, id: Str, number: Int) -> Text? {
  spec is_its_steward = user.role >= Role.steward.rank() and db.stewards.has((id, user.id))
  claim (result is not none) == (db.contests.get(id)?.stage == :closed or is_its_steward)
  claim if result is some(code) {
    db.recorded_odd_vial(id, number) is some(odd) and code == odd
  }

  may_know = db.contests.get(id)?.stage == :closed or seat(db, user, id) is :steward
  if may_know { read_odd_vial(db, id, number) } else { none }
}

pub fn is_odd_vial(db: State, id: Str, number: Int, choice: Str) -> Bool {
  read_odd_vial(db, id, number) == choice
}

fn read_odd_vial(db: State, id: Str, number: Int) -> Code {
  stored = db.odd_vials.get((id, number)) else panic("every set has an odd vial")
  stored.read(private_rows.read_as(id)) else panic("it belongs to its contest")
}
