// When a run ends, and which misses are spared. Each contest here has 3 levels and allows 2 misses.
import calls { Seen }
import test_tabs { css }
import server/scenarios { TestClient }
import ../share/staircase { Progress }
import ./helpers/lab { has_finished, open_contest, progress_of, run_of, short_cup, sniff }
import ./helpers/old_data { before_sparing, contest_named, play_from }
import ./helpers/pages { choose }
import ./helpers/users { invited_chemist, returning, signed_in }
import ./main { play }
import ./stages
import ./standings

// Each line is a place, a name, and the levels passed twice and once.
fn results(viewer: TestClient, id: Str) -> List<(Int?, Text, Int, Int)> {
  viewer.send(Server.standings.list(id))
    .map(it => (it.place, copy it.name, it.score.passed_twice, it.score.passed_once))
}

test "a chemist who has passed every level isn't put out before they have a place" with scenarios {
  play(() => {
    (id, ann, bo) = (
      open_contest(signed_in("admin"), 6, short_cup),
      invited_chemist("ann"),
      invited_chemist("bo"),
    )
    sniff(ann, id, "++++++--")
    run = run_of(ann, id)
    expect run.progress == Progress { level: 1, misses: 1, passed_once: 3 }
    expect run.trials.filter(it => it.outcome is :miss).map(it => it.is_spared) == [false, true]

    sniff(ann, id, "++")
    expect progress_of(ann, id) == Progress { level: 2, misses: 1, passed_once: 3, passed_twice: 1 }

    sniff(ann, id, "-")
    sniff(bo, id, "++-++-")
    expect has_finished(ann, id) and has_finished(bo, id)
    expect results(bo, id) == [(1, "ann", 1, 3), (2, "bo", 1, 1)]
  })
}

test "misses end a run on level 1, or once it has a place" with scenarios {
  (answers, counted, place) = each(
    ("--", "12", none),
    ("++++---", "0000112", none),
    ("-++-++-", "1111112", some(1)),
    ("-++++---", "11111112", none),
  )
  play(() => {
    (id, ann) = (open_contest(signed_in("admin"), 6, short_cup), invited_chemist("ann"))
    for turn in 0..answers.size {
      sniff(ann, id, answers[turn..turn + 1])
      expect "{progress_of(ann, id).misses}" == counted[turn..turn + 1]
      expect has_finished(ann, id) == (turn == answers.size - 1)
    }

    expect results(ann, id)[0].0 == place
  })
}

test "a contest that had opened keeps the strict ending, and its results" with scenarios {
  play_from(before_sparing, () => {
    (admin, ann, di) = (returning("admin"), returning("ann"), invited_chemist("di"))
    contest = contest_named(admin, "Open Cup")
    expect has_finished(ann, contest.id)

    // Opening it a second time, as from a screen that's out of date, changes nothing.
    admin.send(Server.stages.open(contest.id, Seen.of(contest.setup)))
    sniff(di, contest.id, "++++++--")
    expect has_finished(di, contest.id)
    expect results(ann, contest.id) == [(none, "ann", 0, 3), (none, "di", 0, 3)]
  })
}

test "a contest that was still being prepared gets the sparing ending" with scenarios {
  play_from(before_sparing, () => {
    (admin, ann) = (returning("admin"), returning("ann"))
    contest = contest_named(admin, "Next Cup")
    expect contest.ending == :sparing
    admin.send(Server.stages.open(contest.id, Seen.of(contest.setup)))
    sniff(ann, contest.id, "++++++--")
    expect not has_finished(ann, contest.id)
  })
}

// ## On the page

test "a chemist is told when a miss was spared, and why" with scenarios, test_tabs {
  play(() => {
    (admin, ann) = (signed_in("admin"), invited_chemist("ann"))
    id = open_contest(admin, 6, short_cup)
    sniff(ann, id, "++++++")
    tab = ann.open_tab("/contests/{id}/run")
    expect choose(tab, "-") == ["You go back to level 2."]
    expect choose(tab, "-") == [
      "You go back to level 1.",
      "That miss would have ended your run. It was spared, since you were above level 1 and haven't yet passed a level twice.",
    ]
    expect tab.texts(css(".misses dd:not(.pips)")) == ["1 of 2", "and 1 spared"]
    expect tab.count(css(".chart .miss")) == 2
    expect tab.texts(css("td .danger")) == ["Miss, spared", "Miss"]
    expect admin.open_tab("/contests/{id}/paths").texts(css(".path small"))
      == ["Level 1 · 8 answers · 2 misses (1 spared)"]

    expect choose(tab, "+") == ["Get the next one right to pass level 1."]
    expect choose(tab, "+-") == ["Your run has ended. You passed level 1 twice, at 1:100."]
  })
}

test "the page gives each contest's own ending" with scenarios, test_tabs {
  (title, is_sparing) = each(("Open Cup", false), ("Next Cup", true))
  play_from(before_sparing, () => {
    admin = returning("admin")
    contest = contest_named(admin, title)
    form = admin.open_tab("/contests/{contest.id}/edit")
    expect form.screen().contains("would end their run is spared") == is_sparing

    admin.send(Server.stages.open(contest.id, Seen.of(contest.setup)))
    rules = returning("ann").open_tab("/contests/{contest.id}/run").texts(css(".how li"))
    expect rules[3].contains("at 2 counted misses, or when you've passed level 3 twice.")
    expect rules.any(rule => rule.contains("A miss in it no longer counts"))
    expect rules.any(rule => rule.contains("spared")) == is_sparing
  })
}
