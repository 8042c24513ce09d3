// Proves that what a user is sent doesn't depend on anything that's secret from them, so no count,
// order or refusal can give it away. Nothing calls this code. Give each new query a function here.
part privacy_lemmas

import calls { Seen }
import server/backend { User }
import server/members { Members }
import server/store
import ./access
import ./contests
import ./dealing { Draw }
import ./roles { Role }
import ./runs
import ./sets
import ./standings
import ./state { Answer, Contest, Run, State }
import ./striking { Effect, Reason }
import ./tallies
import ./watching

// ## What's secret
// This doesn't call src/access.stet, or a slip there would change the rule along with the code.

// The two States may differ in any way in other people's answers, in all of their runs but the part
// that's in the standings, and in the odd vials that the user may not know yet.
spec fn differ_only_in_secrets(one: State, other: State, user: User) -> Bool {
  known_answers = every key: (Text, Text, Int) {
    if may_know_run(one, user, key.0, key.1) {
      identical(one.answers.row(key), other.answers.row(key))
    }
  }

  known_runs = every key: (Text, Text) {
    public_part(one, key) == public_part(other, key)
      and if may_know_run(one, user, key.0, key.1) {
        identical(one.runs.row(key), other.runs.row(key))
      }
  }

  known_odd_vials = every key: (Text, Int) {
    if is_its_steward(one, user, key.0) or one.contests.row(key.0)?.stage == :closed {
      identical(one.odd_vials.row(key), other.odd_vials.row(key))
    }
  }

  identical(one.names, other.names)
    and identical(one.contests, other.contests)
    and identical(one.stewards, other.stewards)
    and identical(one.sets, other.sets)
    and identical(one.strikes, other.strikes)
    and known_answers
    and known_runs
    and known_odd_vials
}

spec fn is_its_steward(db: State, user: User, id: Str) -> Bool {
  user.role >= Role.steward.rank() and db.stewards.row((id, user.id)) is not none
}

spec fn may_know_run(db: State, user: User, id: Str, chemist_id: Str) -> Bool {
  chemist_id == user.id or is_its_steward(db, user, id)
}

spec fn public_part(db: State, key: (Text, Text)) -> (Int, Int, Bool)? {
  progress = try db.runs.row(key)?.progress
  is_going_on = db.contests.row(key.0) is some(it) and state.is_going_on(progress, it.setup.ladder)
  (progress.passed_twice, progress.passed_once, is_going_on)
}

// ## The replies

type Reply<T, E> = sent(T) | refused(E)

fn reply<T, E>(call: fn() -> T fails E) -> Reply<T, E> {
  :sent(call() catch refusal { return :refused(refusal) })
}

fn replies_agree<T, E>(one: State, other: State, call: fn(State) -> T fails E) -> ProofOnly<Bool> {
  (first, second) = (reply(() => call(one)), reply(() => call(other)))
  proof_only(identical(first, second))
}

pub fn own_run(one: State, other: State, user: User, id: Text) -> ProofOnly<Bool> fails nothing {
  proved require differ_only_in_secrets(one, other, user)
  claim result

  proof same_report(one, other, user, id, user.id)
  first = reply(() => runs.mine(user, one, id))
  second = reply(() => runs.mine(user, other, id))
  proof_only(identical(first, second))
}

pub fn contest_standings(one: State, other: State, user: User, id: Text) -> ProofOnly<Bool>
    fails nothing {
  proved require differ_only_in_secrets(one, other, user)
  claim result

  proof same_standings(one, other, user, id)
  replies_agree(one, other, db => standings.list(user, db, id))
}

pub fn contest_list(one: State, other: State, user: User) -> ProofOnly<Bool> fails nothing {
  proved require differ_only_in_secrets(one, other, user)
  claim result

  proof same_contests(one, other, user)
  replies_agree(one, other, db => contests.list(user, db))
}

pub fn one_contest(one: State, other: State, user: User, id: Text) -> ProofOnly<Bool>
    fails nothing {
  proved require differ_only_in_secrets(one, other, user)
  claim result

  proof same_standings(one, other, user, id)
  replies_agree(one, other, db => contests.one(user, db, id))
}

pub fn contest_to_edit(one: State, other: State, user: User, id: Text) -> ProofOnly<Bool>
    fails nothing {
  proved require differ_only_in_secrets(one, other, user)
  claim result

  proof same_standings(one, other, user, id)
  replies_agree(one, other, db => contests.to_edit(user, db, id))
}

pub fn set_list(one: State, other: State, user: User, id: Text) -> ProofOnly<Bool> fails nothing {
  proved require differ_only_in_secrets(one, other, user)
  claim result

  proof same_sets(one, other, user, id)
  replies_agree(one, other, db => sets.list(user, db, id))
}

pub fn set_tallies(one: State, other: State, user: User, id: Text) -> ProofOnly<Bool>
    fails nothing {
  proved require differ_only_in_secrets(one, other, user)
  claim result

  proof same_tallies(one, other, user, id)
  replies_agree(one, other, db => tallies.list(user, db, id))
}

pub fn strike_preview(
  one: State,
  other: State,
  user: User,
  id: Text,
  number: Int,
) -> ProofOnly<Bool> fails nothing {
  proved require differ_only_in_secrets(one, other, user)
  claim result

  proof same_preview(one, other, user, id, number)
  replies_agree(one, other, db => striking.preview(user, db, id, number))
}

pub fn struck_sets(one: State, other: State, user: User, id: Text) -> ProofOnly<Bool>
    fails nothing {
  proved require differ_only_in_secrets(one, other, user)
  claim result

  replies_agree(one, other, db => striking.list(user, db, id))
}

pub fn one_path(one: State, other: State, user: User, id: Text, chemist_id: Text) -> ProofOnly<Bool>
    fails nothing {
  proved require differ_only_in_secrets(one, other, user)
  claim result

  proof same_chemist_run(one, other, user, id, chemist_id)
  replies_agree(one, other, db => watching.one(user, db, id, chemist_id))
}

pub fn all_paths(one: State, other: State, user: User, id: Text) -> ProofOnly<Bool> fails nothing {
  proved require differ_only_in_secrets(one, other, user)
  claim result

  proof same_runs(one, other, user, id)
  replies_agree(one, other, db => watching.everyone(user, db, id))
}

// `watching.stock` only reads the accounts and the State, and passes them to this.
pub fn stock(one: State, other: State, accounts: Members, user: User, id: Text) -> ProofOnly<Bool>
    fails nothing {
  proved require differ_only_in_secrets(one, other, user)
  claim result

  proof same_runs(one, other, user, id)
  replies_agree(one, other, db => watching.stock_of(db, accounts, user, id))
}

// These three compare just the reply, and not what's saved. Which set a chemist is given does
// depend on the sets that others hold, and how they're marked depends on the odd vial.
pub fn taking_a_set(
  edit one: State,
  edit other: State,
  user: User,
  id: Text,
  draw: Draw,
  is_warm_up: Bool,
) -> ProofOnly<Bool> fails nothing {
  proved require differ_only_in_secrets(one, other, user)
  claim result

  first = reply(() => runs.deal(user, edit one, id, draw, is_warm_up))
  second = reply(() => runs.deal(user, edit other, id, draw, is_warm_up))
  proof_only(identical(first, second))
}

pub fn answering(
  edit one: State,
  edit other: State,
  user: User,
  id: Text,
  number: Int,
  choice: Text,
) -> ProofOnly<Bool> fails nothing {
  proved require differ_only_in_secrets(one, other, user)
  claim result

  first = reply(() => runs.answer(user, edit one, id, number, choice))
  second = reply(() => runs.answer(user, edit other, id, number, choice))
  proof_only(identical(first, second))
}

pub fn striking_a_set(
  edit one: State,
  edit other: State,
  user: User,
  id: Text,
  number: Int,
  seen: Seen<Effect>,
  reason: Reason,
) -> ProofOnly<Bool> fails nothing {
  proved require differ_only_in_secrets(one, other, user)
  claim result

  proof same_preview(one, other, user, id, number)
  first = reply(() => striking.strike(user, edit one, id, number, seen, reason))
  second = reply(() => striking.strike(user, edit other, id, number, seen, reason))
  proof_only(identical(first, second))
}

// ## Dealing

// The two States agree on who holds which set. They may differ in any way in other people's answers
// and progress, and in how often each set has been handed out.
spec fn differ_only_in_past_use(one: State, other: State, user: User) -> Bool {
  own_answers = every key: (Text, Text, Int) {
    if key.1 == user.id { identical(one.answers.row(key), other.answers.row(key)) }
  }

  same_holdings = every key: (Text, Text) {
    (one.runs.row(key) is none) == (other.runs.row(key) is none)
      and one.runs.row(key)?.set_number == other.runs.row(key)?.set_number
      and if key.1 == user.id { identical(one.runs.row(key), other.runs.row(key)) }
  }

  same_stock = every key: (Text, Int) {
    one.sets.row(key)?.level == other.sets.row(key)?.level
      and one.sets.row(key)?.status == other.sets.row(key)?.status
  }

  identical(one.contests, other.contests)
    and identical(one.stewards, other.stewards)
    and own_answers
    and same_holdings
    and same_stock
}

// Which set a chemist is given never depends on which sets others have answered. Each draw gives
// the same set in both States, so each set is as likely in one as in the other.
pub fn given_set(
  edit one: State,
  edit other: State,
  user: User,
  id: Text,
  draw: Draw,
  is_warm_up: Bool,
) -> ProofOnly<Bool> fails nothing {
  proved require differ_only_in_past_use(one, other, user)
  claim result

  proof same_keys(one.answers, other.answers, :under((id, user.id)))
  proof same_picked_set(one, other, user, id, draw)
  runs.deal(user, edit one, id, draw, is_warm_up) catch _ {}
  runs.deal(user, edit other, id, draw, is_warm_up) catch _ {}
  proof_only(identical(one.runs.row((id, user.id)), other.runs.row((id, user.id))))
}
