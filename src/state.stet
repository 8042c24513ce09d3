// What the server saves, and the rules that it follows. Rows are held in memory, and each change is
// synced to a log on disk before the reply is sent.
part histories
part invariants
part miss_counts
part rules

import unicode
import server/members
import server/private_rows { Private }
import server/saved_state { Tx }
import server/store
import ../share/ladder { Ladder, Level }
import ../share/staircase { Ending, Mark, Outcome, Progress, replay }
import ./roles { Role }

// A form shows the message that follows each `where`.
pub type UserName = Text
  where not it.is_blank() and it.char_count() <= 100, "Enter a name of up to 100 characters."

// Two names count as the same if their keys are.
pub fn name_key(name: Str) -> Text { unicode.trim(name).lower_ascii() }

pub type Title = Text
  where not it.is_blank() and it.char_count() <= 80, "Enter a name of up to 80 characters."

pub type Material = Text
  where not it.is_blank() and it.char_count() <= 120, "Name the material, in up to 120 characters."

pub type Briefing = Text where it.char_count() <= 1_000, "Keep the briefing to 1,000 characters."

// What a steward chooses about a contest.
pub data Setup { title: Title, material: Material, briefing: Briefing = "", ladder: Ladder }

pub type Stage = preparing | open | closed

// A contest is given its ending as it opens. The default is for those that had opened before any
// miss was spared.
pub data Contest { setup: Setup, stage: Stage = :preparing, ending: Ending = :strict }

pub fn Contest.ending_once_open(self) -> Ending {
  if @stage is :preparing { :sparing } else { @ending }
}

const code_characters = ascii_set("0123456789ABCDEFGHIJKLMNOPQRSTUVWXYZ")

// What's written on a vial.
pub type Code = Text where 1 <= it.size <= 6 and it.bytes.all(byte => code_characters.has(byte))

// A planned set has its codes, but hasn't been poured yet. Only a ready one is handed out.
pub type SetStatus = planned | ready | retired

// The codes are kept sorted, so that their order says nothing about which is the odd one.
pub data VialSet { level: Level, codes: List<Code>, status: SetStatus, times_handed_out: Size = 0 }
  where codes.size == 3 and codes[0] < codes[1] and codes[1] < codes[2]

pub type StrikeReason = recorded_wrongly | poured_wrongly | spoiled

pub data Strike { reason: StrikeReason, steward_id: Text }

// It's `held` while the run's `set_number` is a warm-up. Its answer is kept here, and not among the
// answers that count, so that no path, tally or strike can find it.
pub type WarmUp = unused | held | answered(set_number: Int, is_right: Bool)

pub fn WarmUp.answered_set(self) -> Int? {
  if self is :answered(set_number, _) { set_number } else { none }
}

// `set_number` is the set that the chemist has been given, and hasn't answered yet.
// `new_misses_back` is how many misses they've been given back since their last answer.
pub data Run {
  progress: Progress = Progress {},
  set_number: Int? = none,
  new_misses_back: Int = 0,
  warm_up: WarmUp = :unused,
}

// A chemist's first answer in a contest is turn 1.
pub data Answer { turn: Int, level: Level, choice: Text, outcome: Outcome, is_spared: Bool = false }

pub type State {
  // By user id. Show these to others, and not email addresses.
  pub names: store.Table<Text, UserName> = store.Table(),
  pub contests: store.Table<Text, Contest> = store.Table(),  // by id

  // When each of a contest's stewards joined it, by contest and user.
  pub stewards: store.Table<(Text, Text), Moment> = store.Table(),

  // These are by contest and set number. An odd vial's owner is its contest.
  pub sets: store.Table<(Text, Int), VialSet> = store.Table(),
  pub odd_vials: store.Table<(Text, Int), Private<Code>> = store.Table(),
  pub strikes: store.Table<(Text, Int), Strike> = store.Table(),

  // These are by contest and chemist, and then by set number. An answer's owner is its chemist.
  pub runs: store.Table<(Text, Text), Run> = store.Table(),
  pub answers: store.Table<(Text, Text, Int), Private<Answer>> = store.Table(),
}

pub State is store.Tables

// This is for claims. Code has to ask src/access.stet.
pub spec fn State.recorded_odd_vial(self, id: Str, number: Int) -> Code? {
  opened(@odd_vials.row((id, number)))
}

pub const database = saved_state.Database<State>.new()

// Users sign in with an email address that they've shown is theirs. Their session is in a cookie.
pub const store_options: saved_state.Options = saved_state.Options {
  members: members.Options {
    token_transport: :cookie,
    names: :confirmed_emails,
    // So that an admin who leaves can be removed by another. Any admin can then demote or disable
    // the rest, so say that in your README.
    top_role: Role.admin.rank(),
  },
}

pub State is saved_state.Stored {
  keeps_members = true
  keeps_jobs = true
  staff_role = Role.steward.rank()  // The lowest rank for an export that takes `Staff`.

  // This runs after every change, and nothing is saved if a rule is broken.
  fn rules(before: State, after: State, edit tx: Tx) {
    // A new table won't compile until it's listed here, as a reminder to give it rules.
    State {
      names: _,
      contests: _,
      stewards: _,
      sets: _,
      odd_vials: _,
      strikes: _,
      runs: _,
      answers: _,
    } = after

    // Each of these lists the rules in one section of src/rules.stet. A change that breaks several
    // is reported under the first, so src/state.tests relies on their order, here and in each list.
    name_rules(before, after, edit tx)
    stewarding_rules(before, after, edit tx)
    competing_rules(before, after, edit tx)
    warm_up_rules(before, after, edit tx)
    handing_out_rules(before, after, edit tx)
    striking_rules(before, after, edit tx)
    closing_rules(before, after, edit tx)

    // These never run. They prove that valid rows stay valid, and what follows from that.
    if not tx.skips_proof {
      proved require if before.is_valid() { after.is_valid() }
      proved require if before.runs_match_answers() { after.runs_match_answers() }
      proved require if before.is_valid() { no_set_changes_under_a_chemist(before, after) }
    }
  }

  // This runs after every change too, and on all the rows when a new release starts.
  fn invariants(before: State, after: State, edit checks: saved_state.Checks) {
    checks.guard_rule(
      "a set that's held or answered counts as handed out",
      sets_in_use_are_handed_out(before, after),
    )

    checks.guard_rule(
      "a set's odd vial is one of its three",
      odd_vials_are_in_their_sets(before, after),
    )

    checks.guard_rule(
      "a choice is one of its set's three vials",
      choices_are_in_their_sets(before, after),
    )

    checks.guard_rule(
      "a struck set has been handed out, and is retired",
      struck_sets_are_retired(before, after),
    )

    checks.guard_rule(
      "a chemist who holds a warm-up has no answers",
      warm_ups_are_held_first(before, after),
    )

    checks.guard_rule(
      "a run's misses are those that were neither spared nor struck",
      misses_add_up(before, after),
    )

    // For a start, the prover needs each part of `is_valid` spelled out before the whole.
    proved require if before.is_valid() and checks.have_passed() {
      every key: (Text, Int) { after.has_its_odd_vial(key.0, key.1) }
    }

    proved require if before.is_valid() and checks.have_passed() {
      every key: (Text, Text) { after.run_is_valid(key) }
    }

    proved require if before.is_valid() and checks.have_passed() {
      every key: (Text, Text, Int) { after.answer_is_valid(key) }
    }

    proved require if before.is_valid() and checks.have_passed() {
      every key: (Text, Int) { after.strike_is_valid(key) }
    }

    proved require if before.is_valid() and checks.have_passed() { after.is_valid() }
  }
}
