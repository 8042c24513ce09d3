// When a run ends, and which misses are spared. Each contest here has 3 levels and allows 2 misses.
import server/scenarios { TestClient }
import ../share/staircase { Progress }
import ./account { joined, signed_in }
import ./lab { open_contest, sniff, with_miss_limit }
import ./main { play }
import ./runs
import ./standings

const short_cup = with_miss_limit(2)

fn has_finished(chemist: TestClient, id: Str) -> Bool {
  chemist.send(Server.runs.mine(id)).situation is :finished
}

// Each line is a place, a name, and the levels passed twice and once.
fn results(viewer: TestClient, id: Str) -> List<(Int?, Text, Int, Int)> {
  viewer.send(Server.standings.list(id))
    .map(it => (it.place, copy it.name, it.score.passed_twice, it.score.passed_once))
}

test "a chemist who has passed every level isn't put out before they have a place" with scenarios {
  play(() => {
    (id, ann, bo) = (open_contest(signed_in("admin"), 6, short_cup), joined("ann"), joined("bo"))
    sniff(ann, id, "++++++--")
    run = ann.send(Server.runs.mine(id))
    expect run.progress == Progress { level: 1, misses: 1, passed_once: 3 }
    expect run.trials.count(trial => trial.outcome is :miss) == 2

    sniff(ann, id, "++")
    expect ann.send(Server.runs.mine(id)).progress
      == Progress { level: 2, misses: 1, passed_once: 3, passed_twice: 1 }

    sniff(ann, id, "-")
    sniff(bo, id, "++-++-")
    expect has_finished(ann, id) and has_finished(bo, id)
    expect results(bo, id) == [(1, "ann", 1, 3), (2, "bo", 1, 1)]
  })
}

test "misses end a run on level 1, or once it has a place" with scenarios {
  (answers, counted, place) = each(
    ("--", "12", none),
    ("++++---", "0000112", none),
    ("-++-++-", "1111112", some(1)),
    ("-++++---", "11111112", none),
  )
  play(() => {
    (id, ann) = (open_contest(signed_in("admin"), 6, short_cup), joined("ann"))
    for turn in 0..answers.size {
      sniff(ann, id, answers[turn..turn + 1])
      expect "{ann.send(Server.runs.mine(id)).progress.misses}" == counted[turn..turn + 1]
      expect has_finished(ann, id) == (turn == answers.size - 1)
    }

    expect results(ann, id)[0].0 == place
  })
}
