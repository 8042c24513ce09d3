// The places that chemists' scores earn them.

// These are the faintest levels that a chemist has passed twice and once, or 0 if there's none.
pub data Score { passed_twice: Int, passed_once: Int }

// The order that claims go by. It's kept apart from `beats`, to catch a slip there.
pub spec fn is_ahead(one: Score, other: Score) -> Bool {
  one.passed_twice > other.passed_twice
    or (one.passed_twice == other.passed_twice and one.passed_once > other.passed_once)
}

fn Score.beats(self, other: Score) -> Bool {
  (@passed_twice, @passed_once) > (other.passed_twice, other.passed_once)
}

// Equal scores share a place, so two who are first are followed by one who is third.
pub fn place(score: Score, everyone: [Score]) -> Int? {
  claim (result is none) == (score.passed_twice == 0)
  claim if result is some(found) { found == 1 + everyone.count(other => is_ahead(other, score)) }

  if score.passed_twice == 0 { return none }
  1 + everyone.count(other => other.beats(score))
}

pub proof fn fainter_is_placed_higher(everyone: [Score], fainter: Score, stronger: Score) {
  require everyone.has(fainter) and fainter.passed_twice > stronger.passed_twice > 0
  claim place(fainter, everyone) is some(higher)
    and place(stronger, everyone) is some(lower)
    and 1 <= higher < lower
}
