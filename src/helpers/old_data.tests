// Data that earlier builds saved, for scenes to start on.
import server/scenarios { TestClient }
import ../contests { Overview }
import ../main { play_with }

// The build at commit db8df77 saved this, before any miss was spared. It has:
// - Open Cup, which is open, and Next Cup, which is being prepared. Each has 3 levels of three sets
//   with the codes of `lab.recipe`, and allows 2 misses.
// - The admin, and ann, whose run in Open Cup was ++++++--.
// - bo, who renamed himself "Ann", and cy, who was invited as "ANN" and hasn't accepted.
pub const before_sparing = embed "../../test/before_sparing/"

// The build at commit c83d3f6 saved this, before there were warm-ups. Spring Cup is open, has 3
// levels of eight sets, and allows 2 misses. Ann's run was ++-++-, bo's is -+, cy holds his first
// set, and ed hasn't started.
pub const before_warm_ups = embed "../../test/before_warm_ups/"

// The build at commit 86333c8 saved this. It has the admin, and cy, who was invited and then
// disabled before he had accepted.
pub const disabled_invitee = embed "../../test/disabled_invitee/"

// Starts the server with one of the folders above as its data, and runs a scene.
pub fn play_from(folder: [(Str, [u8])], scene: fn()) {
  paths = folder.map(((name, _)) => "data/{name}")
  play_with(List.filled_by(folder.size, i => (paths[i][..], folder[i].1)), scene)
}

pub fn contest_named(steward: TestClient, title: Str) -> Overview {
  found = steward.send(Server.contests.list())
  copy (found.first_where(it => it.setup.title == title) else panic("there's no such contest"))
}
