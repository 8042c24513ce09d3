// Listing contests, and setting them up.
import server/backend { Staff, Tx, User }
import ./access
import ./state { Contest, State }

pub type Setup = state.Setup
pub type Stage = state.Stage

pub data Overview { key id: Text, setup: Setup, stage: Stage }

export query list(user: User, db: State) -> List<Overview> {
  access.contests(db, user)
    .map(((id, contest)) => Overview { id, setup: contest.setup, stage: contest.stage })
}

export mutation create(_: Staff, edit db: State, edit tx: Tx, setup: Setup) -> Text {
  id = tx.new_id()
  db.contests.insert(id, Contest { setup })
  id
}
