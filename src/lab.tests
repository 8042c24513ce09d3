// Helpers that set the scene for the other tests.
import server/scenarios { TestClient }
import ../share/ladder { Ladder }
import ./contests { Setup }

pub const spring_cup = Setup {
  title: "Spring Cup",
  material: "Linalool",
  ladder: Ladder { levels: 3, strongest: 100, factor: 10, miss_limit: 3 },
}

pub fn new_contest(steward: TestClient) -> Text { steward.send(Server.contests.create(spring_cup)) }
