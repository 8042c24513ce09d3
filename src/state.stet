// What the server saves, and the rules that it follows. Rows are held in memory, and each change is
// synced to a log on disk before the reply is sent.
part histories
part invariants
part miss_counts
part rules

import unicode
import server/members
import server/private_rows { Private }
import server/saved_state { Tx }
import server/store
import ../share/ladder { Ladder, Level }
import ../share/staircase { Ending, Mark, Outcome, Progress, replay }
import ./roles { Role }

// A form shows the message that follows each `where`.
pub type UserName = Text
  where not it.is_blank() and it.char_count() <= 100, "Enter a name of up to 100 characters."

// Two names count as the same if their keys are.
pub fn name_key(name: Str) -> Text { unicode.trim(name).lower_ascii() }

pub type Title = Text
  where not it.is_blank() and it.char_count() <= 80, "Enter a name of up to 80 characters."

pub type Material = Text
  where not it.is_blank() and it.char_count() <= 120, "Name the material, in up to 120 characters."

pub type Briefing = Text where it.char_count() <= 1_000, "Keep the briefing to 1,000 characters."

// What a steward chooses about a contest.
pub data Setup { title: Title, material: Material, briefing: Briefing = "", ladder: Ladder }

pub type Stage = preparing | open | closed

// A contest is given its ending as it opens. The default is for those that had opened before any
// miss was spared.
pub data Contest { setup: Setup, stage: Stage = :preparing, ending: Ending = :strict }

pub fn Contest.ending_once_open(self) -> Ending {
  if @stage is :preparing { :sparing } else { @ending }
}

const code_characters = ascii_set("0123456789ABCDEFGHIJKLMNOPQRSTUVWXYZ")

// What's written on a vial.
pub type Code = Text where 1 <= it.size <= 6 and it.bytes.all(byte => code_characters.has(byte))

// A planned set has its codes, but hasn't been poured yet. Only a ready one is handed out.
pub type SetStatus = planned | ready | retired

// The codes are kept sorted, so that their order says nothing about which is the odd one.
pub data VialSet { level: Level, codes: List<Code>, status: SetStatus, times_handed_out: Size = 0 }
  where codes.size == 3 and codes[0] < codes[1] and codes[1] < codes[2]

pub type StrikeReason = recorded_wrongly | poured_wrongly | spoiled

pub data Strike { reason: StrikeReason, steward_id: Text }

// It's `held` while the run's `set_number` is a warm-up. Its answer is kept here, and not among the
// answers that count, so that no path, tally or strike can find it.
pub type WarmUp = unused | held | answered(set_number: Int, is_right: Bool)

pub fn WarmUp.answered_set(self) -> Int? {
  if self is :answered(set_number, _) { set_number } else { none }
}

// `set_number` is the set that the chemist has been given, and hasn't answered yet.
// `new_misses_back` is how many misses they've been given back since their last answer.
pub data Run {
  progress: Progress = Progress {},
  set_number: Int? = none,
  new_misses_back: Int = 0,
  warm_up: WarmUp = :unused,
}

// A chemist's first answer in a contest is turn 1.
pub data Answer { turn: Int, level: Level, choice: Text, outcome: Outcome, is_spared: Bool = false }

pub type State {
  // By user id. Show these to others, and not email addresses.
  pub names: store.Table<Text, UserName> = store.Table(),
  pub contests: store.Table<Text, Contest> = store.Table(),  // by id

  // When each of a contest's stewards joined it, by contest and user.
  pub stewards: store.Table<(Text, Text), Moment> = store.Table(),

  // These are by contest and set number. An odd vial's owner is its contest.
  pub sets: store.Table<(Text, Int), VialSet> = store.Table(),
  pub odd_vials: store.Table<(Text, Int), Private<Code>> = store.Table(),
  pub strikes: store.Table<(Text, Int), Strike> = store.Table(),

  // These are by contest and chemist, and then by set number. An answer's owner is its chemist.
  pub runs: store.Table<(Text, Text), Run> = store.Table(),
  pub answers: store.Table<(Text, Text, Int), Private<Answer>> = store.Table(),
}

pub State is store.Tables

// This is for claims. Code has to ask src/access.stet.
pub spec fn State.recorded_odd_vial(self, id: Str, number: Int) -> Code? {
  opened(@odd_vials.row((id, number)))
}

pub const database = saved_state.Database<State>.new()

// Users sign in with an email address that they've shown is theirs. Their session is in a cookie.
pub const store_options: saved_state.Options = saved_state.Options {
  members: members.Options {
    token_transport: :cookie,
    names: :confirmed_emails,
    // So that an admin who leaves can be removed by another. Any admin can then demote or disable
    // the rest, so say that in your README.
    top_role: Role.admin.rank(),
  },
}

pub State is saved_state.Stored {
  keeps_members = true
  keeps_jobs = true
  staff_role = Role.steward.rank()  // The lowest rank for an export that takes `Staff`.

  // This runs after every change, and nothing is saved if a rule is broken. `proved require` has
  // `stet prove` show that no mutation can break that rule.
  fn rules(before: State, after: State, edit tx: Tx) {
    // A new table won't compile until it's listed here, as a reminder to give it rules.
    State {
      names,
      contests: _,
      stewards: _,
      sets: _,
      odd_vials: _,
      strikes: _,
      runs: _,
      answers: _,
    } = after

    is_admin = tx.role >= Role.admin.rank()

    only_own_name = names.all_changes(before.names, (member_id, _, _) => member_id == tx.user_id)
    kept_names =
      tx.keeps_rule("only an admin adds, names or removes someone else", only_own_name or is_admin)
    proved require kept_names

    // A sign-up is its newcomer's own change, and so is adding an admin at a start.
    adds_nobody = names.all_changes(before.names, (_, old_name, _) => old_name is not none)
    tx.guard_rule("nobody but an admin adds themselves", adds_nobody or is_admin)

    kept_new_names =
      tx.keeps_rule("a new name isn't another account's", new_names_are_free(before, after, tx))
    proved require kept_new_names

    kept_contests = tx.keeps_rule(
      "only a contest's stewards change it",
      only_stewards_change_contests(before, after, tx),
    )
    proved require kept_contests

    kept_preparing = tx.keeps_rule(
      "only a contest's stewards prepare its sets",
      only_stewards_prepare_sets(before, after, tx),
    )
    proved require kept_preparing

    kept_stewards =
      tx.keeps_rule("a steward joins a contest for good", stewards_only_join(before, after, tx))
    proved require kept_stewards

    kept_stages = tx.keeps_rule(
      "an opened contest keeps its ladder, and can only close",
      contests_only_advance(before, after),
    )
    proved require kept_stages

    kept_endings = tx.keeps_rule(
      "a contest opens with the sparing ending, and an opened one keeps its own",
      contests_keep_their_endings(before, after),
    )
    proved require kept_endings

    kept_dilutions = tx.keeps_rule(
      "a ready set keeps its dilution",
      ready_sets_keep_their_dilutions(before, after),
    )
    proved require kept_dilutions

    kept_sets =
      tx.keeps_rule("a set is fixed once it's been handed out", used_sets_are_fixed(before, after))
    proved require kept_sets

    kept_statuses = tx.keeps_rule("a retired set stays retired", sets_only_advance(before, after))
    proved require kept_statuses

    kept_apart = tx.keeps_rule(
      "only a chemist has a run, and never in a contest that they've stewarded",
      stewards_never_compete(before, after, tx),
    )
    proved require kept_apart

    kept_answers = tx.keeps_rule("a set is answered only once", answers_are_final(before, after))
    proved require kept_answers

    kept_turns = tx.keeps_rule(
      "an answer is to the set that was given",
      answers_are_to_the_given_set(before, after, tx),
    )
    proved require kept_turns

    kept_marking = tx.keeps_rule(
      "an answer is marked by the odd vial, and moves its chemist",
      answers_are_marked_fairly(before, after),
    )
    proved require kept_marking

    kept_order = tx.keeps_rule(
      "an answer takes its chemist's next turn",
      answers_take_the_next_turn(before, after),
    )
    proved require kept_order

    kept_progress =
      tx.keeps_rule("only an answer moves anyone", only_answers_move_anyone(before, after))
    proved require kept_progress

    kept_steps = tx.keeps_rule(
      "nobody moves more than one level at a time",
      moves_are_one_level(before, after),
    )
    proved require kept_steps

    kept_dealing = tx.keeps_rule(
      "a chemist is only given a ready set at their level, which is new to them",
      sets_are_dealt_fairly(before, after),
    )
    proved require kept_dealing

    kept_counts = tx.keeps_rule(
      "a set's count goes up just when a chemist is given it",
      handing_out_is_counted(before, after, tx),
    )
    proved require kept_counts

    kept_kinds = tx.keeps_rule(
      "a set is a warm-up just if it was given as one",
      warm_ups_are_given_as_such(before, after),
    )
    proved require kept_kinds

    kept_warm_ups = tx.keeps_rule(
      "a chemist answers only the warm-up that they hold, and has no other",
      warm_ups_are_answered_once(before, after),
    )
    proved require kept_warm_ups

    kept_strikes = tx.keeps_rule(
      "only an open contest's stewards strike its sets, and for good",
      only_stewards_strike_sets(before, after, tx),
    )
    proved require kept_strikes

    kept_results = tx.keeps_rule(
      "a strike does nothing to a chemist but give back a miss",
      strikes_only_give_back(before, after),
    )
    proved require kept_results

    kept_closed_contests =
      tx.keeps_rule("a closed contest never changes", closed_contests_are_fixed(before, after))
    proved require kept_closed_contests

    kept_closed_sets = tx.keeps_rule(
      "a closed contest's sets stay as they are",
      closed_contests_keep_their_sets(before, after),
    )
    proved require kept_closed_sets

    keeps_sets = chemists_keep_their_sets(before, after)
    tx.guard_rule("a chemist keeps their set until they answer it or it's retired", keeps_sets)

    keeps_runs = warm_ups_count_for_nothing(before, after)
    tx.guard_rule("a warm-up moves nobody, and comes before any answer that counts", keeps_runs)

    // These proofs start from what `invariants` says of the rows.
    if not tx.skips_proof {
      proved require if before.is_valid() { after.is_valid() }
      proved require if before.is_valid() { keeps_sets }
      proved require if before.is_valid() { keeps_runs }
      proved require if before.runs_match_answers() { after.runs_match_answers() }
      proved require if before.is_valid() { no_set_changes_under_a_chemist(before, after) }
    }
  }

  // This runs after every change too, and on all the rows when a new release starts.
  fn invariants(before: State, after: State, edit checks: saved_state.Checks) {
    checks.guard_rule(
      "a set that's held or answered counts as handed out",
      sets_in_use_are_handed_out(before, after),
    )

    checks.guard_rule(
      "a set's odd vial is one of its three",
      odd_vials_are_in_their_sets(before, after),
    )

    checks.guard_rule(
      "a choice is one of its set's three vials",
      choices_are_in_their_sets(before, after),
    )

    checks.guard_rule(
      "a struck set has been handed out, and is retired",
      struck_sets_are_retired(before, after),
    )

    checks.guard_rule(
      "a chemist who holds a warm-up has no answers",
      warm_ups_are_held_first(before, after),
    )

    checks.guard_rule(
      "a run's misses are those that were neither spared nor struck",
      misses_add_up(before, after),
    )

    // For a start, the prover needs each part of `is_valid` spelled out before the whole.
    proved require if before.is_valid() and checks.have_passed() {
      every key: (Text, Int) { after.has_its_odd_vial(key.0, key.1) }
    }

    proved require if before.is_valid() and checks.have_passed() {
      every key: (Text, Text) { after.run_is_valid(key) }
    }

    proved require if before.is_valid() and checks.have_passed() {
      every key: (Text, Text, Int) { after.answer_is_valid(key) }
    }

    proved require if before.is_valid() and checks.have_passed() {
      every key: (Text, Int) { after.strike_is_valid(key) }
    }

    proved require if before.is_valid() and checks.have_passed() { after.is_valid() }
  }
}
