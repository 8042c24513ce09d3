// Helpers for scenes that start on test/old_data, which the build at commit db8df77 saved. It has:
// - Open Cup, which is open, and Next Cup, which is being prepared. Each has 3 levels of three sets
//   with the codes of `lab.recipe`, and allows 2 misses.
// - The admin, and ann, whose run in Open Cup was ++++++--.
// - bo, who renamed himself "Ann", and cy, who was invited as "ANN" and hasn't accepted.
import server/scenarios { TestClient, anonymous, checkpoint }
import ./account { mailed_code, signed_in }
import ./contests { Overview }
import ./main { play_with }
import ./reset

const first_log: [u8] = embed "../test/old_data/state.0"
const second_log: [u8] = embed "../test/old_data/state.1"
const log_end: [u8] = embed "../test/old_data/state.end"

pub fn play_on_old_data(scene: fn()) {
  play_with(
    [("data/state.0", first_log), ("data/state.1", second_log), ("data/state.end", log_end)],
    scene,
  )
}

// The build at commit c83d3f6 saved this, before there were warm-ups. Spring Cup is open, has 3
// levels of eight sets, and allows 2 misses. Ann's run was ++-++-, bo's is -+, cy holds his first
// set, and ed hasn't started.
const later_first_log: [u8] = embed "../test/before_warm_ups/state.0"
const later_second_log: [u8] = embed "../test/before_warm_ups/state.1"
const later_log_end: [u8] = embed "../test/before_warm_ups/state.end"

pub fn play_from_before_warm_ups(scene: fn()) {
  play_with(
    [
      ("data/state.0", later_first_log),
      ("data/state.1", later_second_log),
      ("data/state.end", later_log_end),
    ],
    scene,
  )
}

// The build at commit 86333c8 saved this. It has the admin, and cy, who was invited and then
// disabled before he had accepted.
const invitee_first_log: [u8] = embed "../test/disabled_invitee/state.0"
const invitee_second_log: [u8] = embed "../test/disabled_invitee/state.1"
const invitee_log_end: [u8] = embed "../test/disabled_invitee/state.end"

pub fn play_with_a_disabled_invitee(scene: fn()) {
  play_with(
    [
      ("data/state.0", invitee_first_log),
      ("data/state.1", invitee_second_log),
      ("data/state.end", invitee_log_end),
    ],
    scene,
  )
}

// A scene can't check a real password's hash, so they choose a new one.
pub fn returning(name: Str) -> TestClient {
  since = checkpoint()
  anonymous().send(Server.reset.send_link("{name}@example.com"))
  anonymous().send(Server.reset.set_password(mailed_code(name, since), "a-password"))
  signed_in(name)
}

pub fn contest_named(steward: TestClient, title: Str) -> Overview {
  found = steward.send(Server.contests.list())
  copy (found.first_where(it => it.setup.title == title) else panic("there's no such contest"))
}
