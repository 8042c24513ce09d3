// These tests break each rule in `State.rules` on purpose. The mutations never do, so nothing else
// would notice if a rule were weakened or removed.

const setup = Setup { title: "Spring Cup", material: "Linalool", ladder: Ladder {} }

// Returns the name of the rule that this edit breaks, or "" if it's allowed.
fn broken_rule(user_id: Str, role: Role, make_edit: fn(edit State)) -> Text {
  before = State {}
  var after = copy before, tx = saved_state.fake_tx(user_id, Moment.epoch(), role.rank())
  make_edit(edit after)
  saved_state.run_rules(before, after, edit tx)
  if tx.broken_rule is some(rule) { "{rule.text()}" } else { "" }
}

test "only a steward can set someone else's name" {
  expect broken_rule("ann", :chemist, db => db.names.put("ann", "Ann")) == ""
  expect broken_rule("sam", :steward, db => db.names.put("ann", "Ann")) == ""
  expect broken_rule("bo", :chemist, db => db.names.put("ann", "Ann")).contains("else's name")
}

test "only a steward sets up a contest" {
  expect broken_rule("sam", :steward, db => db.contests.put("cup", Contest { setup })) == ""
  expect broken_rule("ann", :chemist, db => db.contests.put("cup", Contest { setup }))
    .contains("only a steward sets up")
}
