// Contests, sets and runs, by direct calls to the server.
import calls { Edit, ExportCall, Seen }
import server/scenarios { TestClient }
import ../../share/ladder { Ladder, MissLimit }
import ../../share/staircase { Progress }
import ../contests { Setup }
import ../planning { Batch }
import ../runs { HeldSet, RunReport }
import ../sets { Recipe, SetStatus }
import ../stages
import ../striking { Effect, Reason }

pub const spring_cup = Setup {
  title: "Spring Cup",
  material: "Linalool",
  ladder: Ladder { levels: 3, strongest: 100, factor: 10, miss_limit: 3 },
}

pub fn with_miss_limit(miss_limit: MissLimit) -> Setup {
  Setup { ..spring_cup, ladder: Ladder { ..spring_cup.ladder, miss_limit } }
}

pub const short_cup = with_miss_limit(2)

// Level 1 is 1:5,000 here, and not 1:100.
pub const fainter_cup = Setup {
  ..spring_cup,
  ladder: Ladder { ..spring_cup.ladder, strongest: 5_000 },
}

// ## What a steward does

pub fn new_contest(steward: TestClient, setup: Setup = spring_cup) -> Text {
  steward.send(Server.contests.create(setup))
}

// The contest's setup has to be `spring_cup` until now.
pub fn change_setup(steward: TestClient, id: Str, setup: Setup) -> Setup {
  steward.send(Server.contests.change(id, Edit.of(spring_cup, setup)))
}

// Level 2's third set has the codes 231, 232 and 233. The odd vial always ends in 2.
pub fn recipe(level: Int, nth: Int) -> Recipe {
  Recipe {
    level,
    odd: "{level}{nth}2",
    first_match: "{level}{nth}1",
    second_match: "{level}{nth}3",
  }
}

pub fn record_set(
  steward: TestClient,
  id: Str,
  poured: Recipe,
  ladder: Ladder = spring_cup.ladder,
) -> Int {
  steward.send(Server.sets.record(id, Seen.of(ladder), poured))
}

// The sets are numbered from level 1's first to level 3's last.
pub fn stocked_contest(
  steward: TestClient,
  sets_per_level: Int,
  setup: Setup = spring_cup,
) -> Text {
  id = new_contest(steward, setup)
  for level in 1..=3 {
    for nth in 1..=sets_per_level {
      _ = record_set(steward, id, recipe(level, nth), setup.ladder)
    }
  }

  id
}

pub fn open_contest(
  steward: TestClient,
  sets_per_level: Int = 6,
  setup: Setup = spring_cup,
) -> Text {
  id = stocked_contest(steward, sets_per_level, setup)
  steward.send(Server.stages.open(id, Seen.of(setup)))
  id
}

pub fn mark_poured(steward: TestClient, id: Str, level: Int) {
  steward.send(Server.planning.mark_poured(id, level, seen_batch(steward, id, level)))
}

// What the pouring sheet shows of a level now.
pub fn seen_batch(steward: TestClient, id: Str, level: Int) -> Seen<Batch> {
  setup = steward.send(Server.contests.one(id)).setup
  planned = steward.send(Server.sets.list(id))
    .filter(set => set.status is :planned and set.recipe.level == level)
  Seen.of(Batch { material: setup.material, ladder: setup.ladder, sets: planned })
}

// The call that retires a set, from a screen that showed it with this recipe and status. The
// default is the recipe that a set on level 1 has in `stocked_contest`.
pub fn retiring(
  id: Str,
  number: Int,
  shown: Recipe? = none,
  begun_as: SetStatus = :ready,
) -> ExportCall<()> {
  Server.sets.retire(id, number, begun_as, Seen.of(shown else recipe(1, number)))
}

// Retires all of a level's sets but the first, so that everyone there is given that one.
pub fn keep_one_set(steward: TestClient, id: Str, level: Int) {
  for set in steward.send(Server.sets.list(id)).filter(it => it.recipe.level == level)[1..] {
    steward.send(retiring(id, set.number, shown: set.recipe, begun_as: set.status))
  }
}

// Returns what the steward was shown before they confirmed.
pub fn strike_set(
  steward: TestClient,
  id: Str,
  number: Int,
  reason: Reason = :recorded_wrongly,
) -> Effect {
  effect = steward.send(Server.striking.preview(id, number))
  steward.send(Server.striking.strike(id, number, Seen.of(effect), reason))
  effect
}

// ## What a chemist does

pub fn run_of(chemist: TestClient, id: Str) -> RunReport { chemist.send(Server.runs.mine(id)) }

pub fn progress_of(chemist: TestClient, id: Str) -> Progress { run_of(chemist, id).progress }

pub fn has_finished(chemist: TestClient, id: Str) -> Bool {
  run_of(chemist, id).situation is :finished
}

pub fn take_set(chemist: TestClient, id: Str) -> HeldSet {
  chemist.send(Server.runs.take_set(id))
  held_set(chemist, id)
}

pub fn take_warm_up(chemist: TestClient, id: Str) -> HeldSet {
  chemist.send(Server.runs.take_warm_up(id))
  held_set(chemist, id)
}

fn held_set(chemist: TestClient, id: Str) -> HeldSet {
  :sniffing(set) = run_of(chemist, id).situation else panic("no set was left")
  set
}

pub fn odd_code(set: HeldSet) -> Text { set.codes[1] }

// As an answer, + is a right one, - is a miss, and x is a miss by the other wrong vial.
pub table vial_for(answer: u8) -> Int {
  '+'  => 1
  'x'  => 2
  else => 0
}

// Has a chemist answer some sets, and returns the sets that they were given.
pub fn sniff_sets(chemist: TestClient, id: Str, answers: Str) -> List<HeldSet> {
  answers.bytes.map(answer => {
    set = take_set(chemist, id)
    chemist.send(Server.runs.answer(id, set.number, set.codes[vial_for(answer)]))
    set
  })
}

pub fn sniff(chemist: TestClient, id: Str, answers: Str) { _ = sniff_sets(chemist, id, answers) }

// Has a chemist take a warm-up and answer it, and returns its set.
pub fn warm_up(chemist: TestClient, id: Str, answer: u8) -> HeldSet {
  set = take_warm_up(chemist, id)
  chemist.send(Server.runs.answer(id, set.number, set.codes[vial_for(answer)]))
  set
}
