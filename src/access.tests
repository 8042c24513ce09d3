import calls { Edit, Seen }
import server/access_test { Customer }
import server/scenarios { Reply, TestClient, anonymous }
import server/two_worlds
import ./contests
import ./helpers/lab {
  keep_one_set, new_contest, open_contest, recipe, record_set, retiring, sniff, spring_cup,
  strike_set, take_set, take_warm_up, warm_up,
}
import ./helpers/users { invited, invited_chemist, signed_in }
import ./main { play }
import ./planning
import ./runs
import ./sets { Recipe }
import ./stages
import ./striking { Effect }
import ./watching
import ./people

// This fails if a user can see or change what's another's, or use what's only for staff. It finds
// each export by itself, and what the app is meant to share is listed here.
test "each route keeps users apart" with scenarios {
  set_time_limit(5m)
  access_test.run(play, set_up_users, [
    :shared("/_calls/account/join"),
    :shared("/_calls/reset/*"),
    :shared("/_calls/contests/list /_calls/contests/one /_calls/standings/list"),
    :shared("/_calls/striking/list"),
    :shared_input("/_calls/runs/*", "id"),  // Chemists share contests and sets, but not runs.
    :shared_table("sets"),
  ])
}

// The test above lets a `:shared` route send anything. The next ones play a scene twice, changing
// only a secret, and fail if any route then sends an outsider something different.
test "only staff can tell what a member's email address is" with scenarios {
  set_time_limit(5m)
  two_worlds.run(play, worlds => {
    (admin, (bo, bo_id)) = (signed_in("admin"), invited("bo"))
    _ = worlds.secretly_either(
      owner: admin,
      outsiders: [bo, anonymous()],
      () => admin.post_call(Server.people.invite("Ann", "ann@example.com", :chemist)),
      () => admin.post_call(Server.people.invite("Ann", "amy@example.com", :chemist)),
    )

    id = new_contest(admin)
    for outsider in [copy bo, anonymous()] { pry(outsider, id, bo_id) }
  })
}

test "a chemist can't tell which vial another chose, even after the close" with scenarios {
  set_time_limit(5m)
  is_closed = each(false, true)
  two_worlds.run(play, worlds => {
    (admin, (ann, ann_id), bo) = (signed_in("admin"), invited("ann"), invited_chemist("bo"))
    id = open_contest(admin, 2)
    set = take_set(ann, id)
    _ = worlds.secretly_either(
      owner: ann,
      outsiders: [bo, anonymous()],
      () => ann.post_call(Server.runs.answer(id, set.number, set.codes[0])),
      () => ann.post_call(Server.runs.answer(id, set.number, set.codes[1])),
    )

    _ = warm_up(bo, id, '+')
    _ = record_set(admin, id, recipe(1, 3))
    sniff(bo, id, "++")
    if is_closed { admin.send(Server.stages.close(id, 2)) }
    for outsider in [copy bo, anonymous()] { pry(outsider, id, ann_id) }
  })
}

test "nobody but its stewards can tell a set's odd vial, even by missing it" with scenarios {
  set_time_limit(5m)
  two_worlds.run(play, worlds => {
    (admin, (sam, _), (ann, ann_id), bo) =
      (signed_in("admin"), invited("sam", :steward), invited("ann"), invited_chemist("bo"))
    (id, first) = (open_contest(admin, 2), recipe(1, 1))

    // This leaves only set 1 for Ann to be given.
    admin.send(retiring(id, 2))
    swapped = Recipe { odd: "113", first_match: "111", second_match: "112" }
    outsiders = [copy ann, copy bo, sam, steward_made_chemist(admin, id)]
    _ = worlds.secretly_either(
      owner: admin,
      outsiders: outsiders,
      () => admin.post_call(Server.sets.correct(id, 1, :ready, Edit.of(first, first))),
      () => admin.post_call(Server.sets.correct(id, 1, :ready, Edit.of(first, swapped))),
    )

    sniff(ann, id, "-")
    _ = warm_up(bo, id, '-')
    for outsider in outsiders { pry(outsider, id, ann_id) }
  })
}

// From level 2, Ann's paths differ in her choices, her level and their length, but not in her
// score. Bo then takes one of two sets on level 1, where she has answered more in one world.
test "no outsider can tell later choices, whatever their role is or was" with scenarios {
  set_time_limit(10m)
  (one_path, other_path, is_closed) = each(("+", "--", false), ("-", "x+", true))
  two_worlds.run(play, worlds => {
    (admin, (ann, ann_id), bo) = (signed_in("admin"), invited("ann"), invited_chemist("bo"))
    id = open_contest(admin, 3)
    _ = record_set(admin, id, recipe(1, 4))
    (promoted, demoted) = (chemist_made_steward(admin, id), steward_made_chemist(admin, id))
    rival = steward_of_another_contest(ann)
    sniff(bo, id, "++-")
    sniff(ann, id, "++")

    outsiders = [copy bo, rival, promoted, demoted]
    _ = worlds.secretly_either(
      owner: ann,
      outsiders: outsiders,
      () => sniffed(ann, id, one_path),
      () => sniffed(ann, id, other_path),
    )

    _ = take_set(bo, id)
    if is_closed { admin.send(Server.stages.close(id, 3)) }
    for outsider in outsiders { pry(outsider, id, ann_id) }
  })
}

// In one world Ann misses set 1 and gets that back, and in the other she answers it right.
test "no outsider can tell how a struck set was answered, even after the close" with scenarios {
  set_time_limit(10m)
  is_closed = each(false, true)
  two_worlds.run(play, worlds => {
    (admin, (ann, ann_id), bo) = (signed_in("admin"), invited("ann"), invited_chemist("bo"))
    id = open_contest(admin, 2)
    keep_one_set(admin, id, 1)
    cy = invited_chemist("cy")
    outsiders = [copy bo, copy cy, invited("sam", :steward).0, steward_made_chemist(admin, id)]
    sniff(bo, id, "-")
    _ = warm_up(cy, id, '-')
    _ = worlds.secretly_either(
      owner: ann,
      outsiders: outsiders,
      () => sniffed(ann, id, "-"),
      () => sniffed(ann, id, "+"),
    )

    _ = strike_set(admin, id, 1)
    if is_closed { admin.send(Server.stages.close(id, 3)) }
    for outsider in outsiders { pry(outsider, id, ann_id) }
  })
}

// In one world Ann misses a warm-up, and in the other she answers her first set that counts.
test "no outsider can tell whether a chemist warmed up, or how that went" with scenarios {
  set_time_limit(10m)
  two_worlds.run(play, worlds => {
    (admin, (ann, ann_id), bo) = (signed_in("admin"), invited("ann"), invited_chemist("bo"))
    id = open_contest(admin, 2)
    outsiders = [copy bo, invited("sam", :steward).0]
    _ = worlds.secretly_either(
      owner: ann,
      outsiders: outsiders,
      () => {
        _ = warm_up(ann, id, '-')
        ann.post_call(Server.runs.mine(id))
      },
      () => sniffed(ann, id, "+"),
    )

    _ = warm_up(bo, id, '+')
    for outsider in outsiders { pry(outsider, id, ann_id) }
  })
}

fn sniffed(chemist: TestClient, id: Str, answers: Str) -> Reply {
  sniff(chemist, id, answers)
  chemist.post_call(Server.runs.mine(id))
}

fn chemist_made_steward(admin: TestClient, id: Str) -> TestClient {
  (pat, pat_id) = invited("pat")
  sniff(pat, id, "+")
  admin.send(Server.people.set_role(pat_id, :steward))
  pat
}

fn steward_made_chemist(admin: TestClient, id: Str) -> TestClient {
  (dee, dee_id) = invited("dee", :steward)
  dee.send(Server.contests.join_stewards(id))
  admin.send(Server.people.set_role(dee_id, :chemist))
  dee
}

// This steward may see the chemist's choices, but only in their own contest.
fn steward_of_another_contest(chemist: TestClient) -> TestClient {
  (rex, _) = invited("rex", :steward)
  sniff(chemist, open_contest(rex, 2), "+")
  rex
}

// These calls need several arguments to agree, so two_worlds can't make them up.
fn pry(outsider: TestClient, id: Str, chemist_id: Str) {
  (first, contents) = (recipe(1, 1), contests.Contents { setup: spring_cup, set_count: 6 })
  _ = outsider.post_call(Server.watching.one(id, chemist_id))
  _ = outsider.post_call(Server.contests.change(id, Edit.of(spring_cup, spring_cup)))
  _ = outsider.post_call(Server.contests.discard(id, Seen.of(contents)))
  _ = outsider.post_call(Server.sets.correct(id, 1, :ready, Edit.of(first, first)))
  _ = outsider.post_call(retiring(id, 1, shown: first))
  _ = outsider.post_call(Server.sets.record(id, Seen.of(spring_cup.ladder), first))
  _ = outsider.post_call(Server.striking.preview(id, 1))
  _ = outsider.post_call(
    Server.striking.strike(id, 1, Seen.of(Effect { misses: 1, runs: 0 }), :spoiled)
  )
}

// List what a lower role may use after `except`, so that a route that's added later is refused too.
const only_for_admins = "/_calls/people/* except /_calls/people/list /_calls/people/set_disabled"

// This is called for each of two users, on one server. If the test can't make an export work, it
// prints a line to add here, and a release waits for that.
fn set_up_users(name: Str) -> Customer {
  (user, signed_out, admin) =
    (invited_chemist(name), invited_chemist("old-{name}"), signed_in("admin"))
  expect signed_out.post("/_calls/sign_out", "").status() == 204
  ((clerk, _), (leaver, leaver_id)) =
    (invited("clerk-{name}", :steward), invited("left-{name}", :steward))
  id = open_contest(admin, 2)
  leaver.send(Server.contests.join_stewards(id))

  // The user gets both of level 1's sets, so these codes tell their run from anyone else's.
  tag = name.first_bytes(5)
  own = Recipe { odd: "{tag}2", first_match: "{tag}1", second_match: "{tag}3" }
  _ = admin.send(Server.sets.correct(id, 1, :ready, Edit.of(recipe(1, 1), own)))
  admin.send(retiring(id, 5, shown: recipe(3, 1)))
  _ = admin.send(Server.sets.correct(id, 5, :retired, Edit.of(recipe(3, 1), recipe(3, 4))))
  _ = admin.send(Server.planning.fill(id, 3))
  sniff(user, id, "+")
  _ = take_set(user, id)
  _ = take_warm_up(user, open_contest(admin, 2))
  Customer {
    people: [user],
    staff: [copy admin, copy clerk],  // They may see every user's data.
    staff_only: [
      "/_calls/people/*",
      "/_calls/planning/*",
      "/_calls/sets/*",
      "/_calls/stages/*",
      "/_calls/striking/* except /_calls/striking/list",
      "/_calls/tallies/*",
      "/_calls/watching/*",
      "/_calls/contests/* except /_calls/contests/list /_calls/contests/one",
    ],
    refused: [(signed_out, "/_calls/account/my_name"), (clerk, only_for_admins)],
    leavers: [(leaver, admin.new_call(Server.people.set_disabled(leaver_id, true)))],
  }
}
