// Helpers that set the scene for the other tests.
import server/scenarios { TestClient }
import ../share/ladder { Ladder }
import ./contests { Setup }
import ./sets { Recipe }

pub const spring_cup = Setup {
  title: "Spring Cup",
  material: "Linalool",
  ladder: Ladder { levels: 3, strongest: 100, factor: 10, miss_limit: 3 },
}

pub fn new_contest(steward: TestClient) -> Text { steward.send(Server.contests.create(spring_cup)) }

// Level 2's third set has the codes 231, 232 and 233. The odd vial always ends in 2.
pub fn recipe(level: Int, nth: Int) -> Recipe {
  Recipe {
    level,
    odd: "{level}{nth}2",
    first_match: "{level}{nth}1",
    second_match: "{level}{nth}3",
  }
}
