// The rules that `State.rules` holds every change to. Each section starts with the list of its
// rules, and goes on to their tests. A test is given the State before and after the change, and
// reads the rows that differ. A row is none before it's added and after it's removed.
//
// Every rule is checked as it runs. How it's listed says what's also proved of it:
// - Proved outright: `keeps_rule`, and then `proved require kept`. No mutation can break it,
//   whatever rows it starts from. That's so of all the rules but three, which each say so.
// - Proved from the invariants: `guard_rule`, and then `proved require if before.is_valid()`. No
//   mutation can break it, if the rows agree as src/invariants.stet says. One rule on warming up
//   and one on handing out sets are like this.
// - Only checked as it runs: `guard_rule` alone. One rule on names is like this.
part of state

// ## Names

fn name_rules(before: State, after: State, edit tx: Tx) {
  var kept = tx.keeps_rule(
    "only an admin adds, names or removes someone else",
    only_admins_name_others(before, after, tx),
  )
  proved require kept

  // This one is only checked as it runs.
  tx.guard_rule(
    "nobody but an admin adds themselves",
    only_admins_add_themselves(before, after, tx),
  )

  kept = tx.keeps_rule("a new name isn't another account's", new_names_are_free(before, after, tx))
  proved require kept
}

fn only_admins_name_others(before: State, after: State, tx: Tx) -> Bool {
  after.names.all_changes(before.names, (member_id, _, _) => member_id == tx.user_id)
    or tx.role >= Role.admin.rank()
}

// Adding an admin at a start is that admin's own change, as a sign-up would be its newcomer's.
fn only_admins_add_themselves(before: State, after: State, tx: Tx) -> Bool {
  after.names.all_changes(before.names, (_, old_name, _) => old_name is not none)
    or tx.role >= Role.admin.rank()
}

// Only the admin who is added at a start makes their own row, and no name may keep them out.
fn new_names_are_free(before: State, after: State, tx: Tx) -> Bool {
  after.names.all_changes(before.names, (id, old_name, new_name) => {
    name = new_name else return true
    if old_name is none and id == tx.user_id { return true }
    after.names.all()
      .to_list()
      .all(((other_id, other)) => { other_id == id or name_key(other) != name_key(name) })
  })
}

// ## Stewarding

fn stewarding_rules(before: State, after: State, edit tx: Tx) {
  var kept = tx.keeps_rule(
    "only a contest's stewards change it",
    only_stewards_change_contests(before, after, tx),
  )
  proved require kept

  kept = tx.keeps_rule(
    "only a contest's stewards prepare its sets",
    only_stewards_prepare_sets(before, after, tx),
  )
  proved require kept

  kept = tx.keeps_rule("a steward joins a contest for good", stewards_only_join(before, after, tx))
  proved require kept

  kept = tx.keeps_rule(
    "an opened contest keeps its ladder, and can only close",
    contests_only_advance(before, after),
  )
  proved require kept

  kept = tx.keeps_rule(
    "a contest opens with the sparing ending, and an opened one keeps its own",
    contests_keep_their_endings(before, after),
  )
  proved require kept

  kept =
    tx.keeps_rule("a ready set keeps its dilution", ready_sets_keep_their_dilutions(before, after))
  proved require kept

  kept =
    tx.keeps_rule("a set is fixed once it's been handed out", used_sets_are_fixed(before, after))
  proved require kept

  kept = tx.keeps_rule("a retired set stays retired", sets_only_advance(before, after))
  proved require kept
}

fn is_by_steward_of(db: State, tx: Tx, contest_id: Str) -> Bool {
  tx.role >= Role.steward.rank() and db.stewards.has((contest_id, tx.user_id))
}

fn only_stewards_change_contests(before: State, after: State, tx: Tx) -> Bool {
  after.contests.all_changes(before.contests, (id, old_contest, _) => {
    if old_contest is none {
      is_by_steward_of(after, tx, id)
    } else {
      is_by_steward_of(before, tx, id)
    }
  })
}

fn only_stewards_prepare_sets(before: State, after: State, tx: Tx) -> Bool {
  after.odd_vials.all_changes(before.odd_vials, (key, _, _) => is_by_steward_of(before, tx, key.0))
    and after.sets.all_changes(before.sets, (key, old_set, new_set) => {
      is_by_steward_of(before, tx, key.0) or is_only_handed_out(old_set, new_set)
    })
}

fn is_only_handed_out(old_set: VialSet?, new_set: VialSet?) -> Bool {
  (some(was), some(now)) = (old_set, new_set) else return false
  now.level == was.level and now.codes == was.codes and now.status == was.status
}

// A steward stays on record for as long as the contest, since they can't forget its answers.
fn stewards_only_join(before: State, after: State, tx: Tx) -> Bool {
  after.stewards.all_changes(before.stewards, (key, _, joined) => {
    if joined is none { return not after.contests.has(key.0) }
    key.1 == tx.user_id and tx.role >= Role.steward.rank()
  })
}

fn contests_only_advance(before: State, after: State) -> Bool {
  after.contests.all_changes(before.contests, (_, old_contest, new_contest) => {
    was = old_contest else return new_contest?.stage == :preparing
    if was.stage is :preparing { return new_contest?.stage != :closed }
    now = new_contest else return false
    now.setup.ladder == was.setup.ladder and (now.stage == was.stage or now.stage is :closed)
  })
}

fn contests_keep_their_endings(before: State, after: State) -> Bool {
  after.contests.all_changes(before.contests, (_, old_contest, new_contest) => {
    (some(was), some(now)) = (old_contest, new_contest) else return true
    now.stage is :preparing
      or now.ending == if was.stage is :preparing { :sparing } else { was.ending }
  })
}

// A set records only its level, so its dilution is whatever the ladder makes of that.
fn ready_sets_keep_their_dilutions(before: State, after: State) -> Bool {
  after.contests.all_changes(before.contests, (id, old_contest, new_contest) => {
    (some(was), some(now)) = (old_contest?.setup.ladder, new_contest?.setup.ladder) else return true
    (now.strongest == was.strongest and now.factor == was.factor)
      or after.sets.all().under(id).values().all(set => set.status != :ready)
  })
}

fn used_sets_are_fixed(before: State, after: State) -> Bool {
  keeps_vials = after.sets.all_changes(before.sets, (_, old_set, new_set) => {
    was = old_set else return true
    if was.times_handed_out == 0 { return true }
    now = new_set else return false
    now.level == was.level and now.codes == was.codes and now.times_handed_out > 0
  })

  keeps_vials and after.odd_vials.all_changes(before.odd_vials, (key, _, _) => {
    (before.sets.get(key)?.times_handed_out else 0) == 0
  })
}

// A set goes from planned to ready to retired, and never back. It's only removed with its contest,
// so its number can't come back on another set.
fn sets_only_advance(before: State, after: State) -> Bool {
  after.sets.all_changes(before.sets, (key, old_set, new_set) => {
    was = old_set else return true
    now = new_set else return not after.contests.has(key.0)
    now.status == was.status or was.status is :planned or now.status is :retired
  })
}

// ## Competing

fn competing_rules(before: State, after: State, edit tx: Tx) {
  var kept = tx.keeps_rule(
    "only a chemist has a run, and never in a contest that they've stewarded",
    stewards_never_compete(before, after, tx),
  )
  proved require kept

  kept = tx.keeps_rule("a set is answered only once", answers_are_final(before, after))
  proved require kept

  kept = tx.keeps_rule(
    "an answer is to the set that was given",
    answers_are_to_the_given_set(before, after, tx),
  )
  proved require kept

  kept = tx.keeps_rule(
    "an answer is marked by the odd vial, and moves its chemist",
    answers_are_marked_fairly(before, after),
  )
  proved require kept

  kept = tx.keeps_rule(
    "an answer takes its chemist's next turn",
    answers_take_the_next_turn(before, after),
  )
  proved require kept

  kept = tx.keeps_rule("only an answer moves anyone", only_answers_move_anyone(before, after))
  proved require kept

  kept =
    tx.keeps_rule("nobody moves more than one level at a time", moves_are_one_level(before, after))
  proved require kept
}

fn stewards_never_compete(before: State, after: State, tx: Tx) -> Bool {
  only_own_run = after.runs.all_changes(before.runs, (key, old_run, new_run) => {
    (key.1 == tx.user_id and tx.role < Role.steward.rank() and not after.stewards.has(key))
      or (is_a_strike(before, after) and is_given_a_miss_back(old_run, new_run))
  })

  only_own_run and after.stewards.all_changes(before.stewards, (key, _, joined) => {
    joined is none or not after.runs.has(key)
  })
}

// An answer's key is its chemist and its set, so a second one would have to replace the first.
fn answers_are_final(before: State, after: State) -> Bool {
  after.answers.all_old_rows(before.answers, _ => false)
}

fn answers_are_to_the_given_set(before: State, after: State, tx: Tx) -> Bool {
  after.answers.all_changes(before.answers, ((id, chemist_id, number), _, stored) => {
    contest = before.contests.get(id) else return false
    run = before.runs.get((id, chemist_id)) else return false
    set = before.sets.get((id, number)) else return false
    chemist_id == tx.user_id
      and stored?.owner == chemist_id
      and contest.stage is :open
      and is_going_on(run.progress, contest.setup.ladder)
      and run.set_number == number
      and run.warm_up.answered_set() != number
      and set.status is :ready
      and set.level == run.progress.level
  })
}

// The mutations go by `Progress.is_finished`. This is kept apart from it, to catch a slip there.
pub fn is_going_on(progress: Progress, ladder: Ladder) -> Bool {
  progress.misses < ladder.miss_limit and progress.passed_twice < ladder.levels
}

fn answers_are_marked_fairly(before: State, after: State) -> Bool {
  after.answers.all_changes(before.answers, ((id, chemist_id, number), _, stored) => {
    (some(answer), some(odd)) =
      (opened(stored), opened(before.odd_vials.get((id, number)))) else return false
    contest = before.contests.get(id) else return false
    run = before.runs.get((id, chemist_id)) else return false
    is_right = answer.choice == odd
    answer.level == run.progress.level
      and (answer.outcome != :miss) == is_right
      and answer.outcome == run.progress.outcome(is_right)
      and answer.is_spared == run.progress.spares(is_right, contest.setup.ladder, contest.ending)
      and after.runs.get((id, chemist_id))?.progress
        == run.progress.after(is_right, contest.setup.ladder, contest.ending)
  })
}

fn answers_take_the_next_turn(before: State, after: State) -> Bool {
  after.answers.all_changes(before.answers, ((id, chemist_id, _), _, stored) => {
    opened(stored)?.turn == before.answers.count_under((id, chemist_id)) + 1
  })
}

fn opened<T: Copy + Owned>(stored: Private<T>?) -> T? {
  row = try stored
  copy (try row.read(private_rows.read_as(row.owner)))
}

fn only_answers_move_anyone(before: State, after: State) -> Bool {
  after.runs.all_changes(before.runs, ((id, chemist_id), old_run, new_run) => {
    was = old_run else Run {}
    now = new_run else return false
    if now.progress == was.progress { return true }
    if is_a_strike(before, after) and is_given_a_miss_back(old_run, new_run) { return true }
    number = was.set_number else return false
    after.answers.has((id, chemist_id, number)) and not before.answers.has((id, chemist_id, number))
  })
}

fn moves_are_one_level(before: State, after: State) -> Bool {
  after.runs.all_changes(before.runs, (_, old_run, new_run) => {
    (from, to) = (Int(old_run?.progress.level else 1), Int(new_run?.progress.level else 1))
    from - 1 <= to <= from + 1
  })
}

// ## Warming up

fn warm_up_rules(before: State, after: State, edit tx: Tx) {
  var kept = tx.keeps_rule(
    "a set is a warm-up just if it was given as one",
    warm_ups_are_given_as_such(before, after),
  )
  proved require kept

  kept = tx.keeps_rule(
    "a chemist answers only the warm-up that they hold, and has no other",
    warm_ups_are_answered_once(before, after),
  )
  proved require kept

  // This one is proved from the invariants.
  holds = warm_ups_count_for_nothing(before, after)
  tx.guard_rule("a warm-up moves nobody, and comes before any answer that counts", holds)
  if not tx.skips_proof {
    proved require if before.is_valid() { holds }
  }
}

// So a set that counts can't be made a warm-up, nor a warm-up be made to count.
fn warm_ups_are_given_as_such(before: State, after: State) -> Bool {
  after.runs.all_changes(before.runs, (_, old_run, new_run) => {
    (was, now) = (old_run else Run {}, new_run else Run {})
    if now.set_number == was.set_number and now.warm_up == was.warm_up { return true }
    if now.set_number is none { now.warm_up is not :held } else { now.set_number != was.set_number }
  })
}

fn warm_ups_are_answered_once(before: State, after: State) -> Bool {
  after.runs.all_changes(before.runs, ((id, _), old_run, new_run) => {
    (was, now) = (old_run else Run {}, new_run else Run {})
    if was.warm_up is :answered(_, _) { return now.warm_up == was.warm_up }
    number = now.warm_up.answered_set() else return true
    was.warm_up is :held
      and was.set_number == number
      and before.contests.get(id)?.stage == :open
      and before.sets.get((id, number))?.status == :ready
  })
}

// This covers taking a warm-up, answering it, and giving up one that was retired.
fn warm_ups_count_for_nothing(before: State, after: State) -> Bool {
  after.runs.all_changes(before.runs, (key, old_run, new_run) => {
    (was, now) = (old_run else Run {}, new_run else Run {})
    if now.warm_up == was.warm_up and now.warm_up is not :held { return true }
    now.progress == was.progress and after.answers.count_under(key) == 0
  })
}

// ## Handing out sets

fn handing_out_rules(before: State, after: State, edit tx: Tx) {
  var kept = tx.keeps_rule(
    "a chemist is only given a ready set at their level, which is new to them",
    sets_are_dealt_fairly(before, after),
  )
  proved require kept

  kept = tx.keeps_rule(
    "a set's count goes up just when a chemist is given it",
    handing_out_is_counted(before, after, tx),
  )
  proved require kept

  // This one is proved from the invariants.
  holds = chemists_keep_their_sets(before, after)
  tx.guard_rule("a chemist keeps their set until they answer it or it's retired", holds)
  if not tx.skips_proof {
    proved require if before.is_valid() { holds }
  }
}

// The set that this change gave to a chemist, if it gave them one.
fn newly_held(old_run: Run?, new_run: Run?) -> Int? {
  number = try new_run?.set_number
  if old_run?.set_number == number { none } else { number }
}

fn sets_are_dealt_fairly(before: State, after: State) -> Bool {
  after.runs.all_changes(before.runs, ((id, chemist_id), old_run, new_run) => {
    (some(run), some(number)) = (new_run, newly_held(old_run, new_run)) else return true
    contest = before.contests.get(id) else return false
    set = before.sets.get((id, number)) else return false
    contest.stage is :open
      and is_going_on(run.progress, contest.setup.ladder)
      and set.status is :ready
      and set.level == run.progress.level
      and not after.answers.has((id, chemist_id, number))
      and run.warm_up.answered_set() != number
  })
}

fn handing_out_is_counted(before: State, after: State, tx: Tx) -> Bool {
  each_is_counted = after.runs.all_changes(before.runs, ((id, _), old_run, new_run) => {
    number = newly_held(old_run, new_run) else return true
    after.times_handed_out(id, number) == before.times_handed_out(id, number) + 1
  })

  each_is_counted and after.sets.all_changes(before.sets, ((id, number), _, _) => {
    after.times_handed_out(id, number) == before.times_handed_out(id, number)
      or newly_held(before.runs.get((id, tx.user_id)), after.runs.get((id, tx.user_id))) == number
  })
}

// Otherwise they could shop around for an easier one.
fn chemists_keep_their_sets(before: State, after: State) -> Bool {
  after.runs.all_changes(before.runs, ((id, chemist_id), old_run, new_run) => {
    number = old_run?.set_number else return true
    if after.answers.has((id, chemist_id, number)) { return true }
    if new_run?.warm_up.answered_set() == number { return true }
    new_run?.set_number == number or before.sets.get((id, number))?.status == :retired
  })
}

fn State.times_handed_out(self, id: Str, number: Int) -> Int {
  @sets.get((id, number))?.times_handed_out else 0
}

// ## Striking

fn striking_rules(before: State, after: State, edit tx: Tx) {
  var kept = tx.keeps_rule(
    "only an open contest's stewards strike its sets, and for good",
    only_stewards_strike_sets(before, after, tx),
  )
  proved require kept

  kept = tx.keeps_rule(
    "a strike does nothing to a chemist but give back a miss",
    strikes_only_give_back(before, after),
  )
  proved require kept
}

fn only_stewards_strike_sets(before: State, after: State, tx: Tx) -> Bool {
  after.strikes.all_changes(before.strikes, ((id, _), old_strike, new_strike) => {
    old_strike is none
      and new_strike?.steward_id == tx.user_id
      and is_by_steward_of(before, tx, id)
      and before.contests.get(id)?.stage == :open
  })
}

fn is_a_strike(before: State, after: State) -> Bool {
  not after.strikes.all_changes(before.strikes, (_, _, _) => false)
}

// Just who gets one back is settled by `misses_add_up`, in src/invariants.stet.
fn strikes_only_give_back(before: State, after: State) -> Bool {
  if not is_a_strike(before, after) { return true }
  after.answers.all_changes(before.answers, (_, _, _) => false)
    and after.runs.all_changes(
      before.runs,
      (_, old_run, new_run) => is_given_a_miss_back(old_run, new_run),
    )
}

fn is_given_a_miss_back(old_run: Run?, new_run: Run?) -> Bool {
  (some(was), some(now)) = (old_run, new_run) else return false
  now.set_number == was.set_number
    and now.progress == Progress { ..was.progress, misses: was.progress.misses - 1 }
}

// ## Closing

fn closing_rules(before: State, after: State, edit tx: Tx) {
  var kept =
    tx.keeps_rule("a closed contest never changes", closed_contests_are_fixed(before, after))
  proved require kept

  kept = tx.keeps_rule(
    "a closed contest's sets stay as they are",
    closed_contests_keep_their_sets(before, after),
  )
  proved require kept
}

fn closed_contests_are_fixed(before: State, after: State) -> Bool {
  after.contests.all_old_rows(before.contests, contest => contest.stage != :closed)
}

fn closed_contests_keep_their_sets(before: State, after: State) -> Bool {
  after.sets.all_changes(before.sets, (key, _, _) => not before.has_closed(key.0))
    and after.odd_vials.all_changes(before.odd_vials, (key, _, _) => not before.has_closed(key.0))
}

fn State.has_closed(self, id: Str) -> Bool { @contests.get(id)?.stage == :closed }
