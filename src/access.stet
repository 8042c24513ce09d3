// Who may see and do what. Queries and mutations get their rows from these functions, and don't
// test the user themselves.
import calls
import server/backend { User }
import server/private_rows
import ./roles { Role }
import ./state { Code, Contest, State }

fn is_steward(user: User) -> Bool { user.role >= Role.steward.rank() }

// Chemists don't see a contest until it opens.
fn may_see(user: User, contest: Contest) -> Bool { is_steward(user) or contest.stage != :preparing }

// The contests that this user may see, by id, with the newest first.
pub fn contests(db: State, user: User) -> List<(Text, Contest)> {
  db.contests.all().reversed().to_list().filter(((_, contest)) => may_see(user, contest))
}

pub fn contest(db: State, user: User, id: Str) -> Contest {
  if db.contests.get(id) is some(found) and may_see(user, found) { return found }
  fail calls.not_found("There's no such contest.")
}

// What someone is to a contest. The former ones have had their role changed since they took part.
pub type Seat = chemist | steward | other_steward | former_chemist | former_steward

pub fn seat(db: State, user: User, id: Str) -> Seat {
  seat_for(is_steward(user), db.stewards.has((id, user.id)), has_run: false)
}

table seat_for(has_steward_role: Bool, has_stewarded: Bool, has_run: Bool) -> Seat {
  true  | true  | _     => :steward
  true  | false | false => :other_steward
  true  | false | true  => :former_chemist
  false | true  | _     => :former_steward
  false | false | _     => :chemist
}

// A contest, in the hands of one of its stewards. Only `bench` can make one, so code that's given
// one can't have skipped the check.
pub check Bench { pub readonly id: Text, pub readonly contest: Contest }

pub fn bench(db: State, user: User, id: Str) -> Bench {
  claim if succeeds {
    result.id == id and user.role >= Role.steward.rank() and db.stewards.has((id, user.id))
  }

  found = contest(db, user, id)
  if seat(db, user, id) is not :steward {
    fail calls.forbidden("That's only for this contest's stewards.")
  }

  Bench { id, contest: found }
}

// The same, for a change to the sets.
pub fn working_bench(db: State, user: User, id: Str) -> Bench {
  found = bench(db, user, id)
  if found.contest.stage is :closed { fail calls.invalid("This contest has closed.") }
  found
}

pub fn odd_vial(db: State, bench: Bench, number: Int) -> Code {
  stored = db.odd_vials.get((bench.id, number)) else panic("every set has an odd vial")
  stored.read(private_rows.read_as(bench.id)) else panic("it belongs to its contest")
}

pub fn check_may_join_stewards(db: State, user: User, id: Str) {
  _ = contest(db, user, id)
  match seat(db, user, id) {
    :steward | :other_steward => {}
    :former_chemist =>
      fail calls.forbidden("You've competed in this contest, so you can't steward it.")
    :chemist | :former_steward => fail calls.forbidden("Only a steward can do that.")
  }
}
