// Who may see and do what. Queries and mutations get their rows from these functions, and don't
// test the user themselves.
import server/backend { User }
import ./roles { Role }
import ./state { Contest, State }

fn is_steward(user: User) -> Bool { user.role >= Role.steward.rank() }

// Chemists don't see a contest until it opens.
fn may_see(user: User, contest: Contest) -> Bool { is_steward(user) or contest.stage != :preparing }

// The contests that this user may see, by id, with the newest first.
pub fn contests(db: State, user: User) -> List<(Text, Contest)> {
  db.contests.all().reversed().to_list().filter(((_, contest)) => may_see(user, contest))
}
