// Each contest here has 3 levels and allows 2 misses.
import tasks
import test_tabs { css }
import server/scenarios { TestClient, becomes_true, kill, start, wait }
import ../share/staircase { Progress }
import ./helpers/lab {
  has_finished, keep_one_set, odd_code, open_contest, progress_of, recipe, record_set, retiring,
  run_of, short_cup, sniff, sniff_sets, strike_set, take_set, warm_up,
}
import ./helpers/old_data { before_sparing, contest_named, play_from }
import ./helpers/pages { choose, standings_on }
import ./helpers/users { invited, invited_chemist, returning, signed_in }
import ./main { play, restart }
import ./roles { Role }
import ./stages
import ./standings
import ./contests
import ./people
import ./runs

test "a run that a bad set had ended reopens where it stands" with scenarios {
  play(() => {
    ((sam, _), ann) = (invited("sam", :steward), invited_chemist("ann"))
    id = open_contest(sam, 8, short_cup)
    bad = sniff_sets(ann, id, "++-++-")[2].number
    expect has_finished(ann, id)

    expect strike_set(sam, id, bad) == Effect { misses: 1, runs: 1 }
    expect progress_of(ann, id) == Progress { level: 1, misses: 1, passed_once: 1, passed_twice: 1 }
    expect run_of(ann, id).trials.size == 6
    expect not ann.send(Server.standings.list(id))[0].is_finished

    expect sniff_sets(ann, id, "++++-").all(set => set.number != bad)
    expect has_finished(ann, id)
    expect progress_of(ann, id) == Progress { level: 2, misses: 2, passed_once: 2, passed_twice: 1 }
  })
}

test "right answers in a struck set stand, and its holder takes another" with scenarios {
  play(() => {
    (admin, bo, cy, di) =
      (signed_in("admin"), invited_chemist("bo"), invited_chemist("cy"), invited_chemist("di"))
    id = open_contest(admin, 2, short_cup)
    keep_one_set(admin, id, 1)
    for chemist in [copy bo, copy cy, copy di] { sniff(chemist, id, "+") }
    bad = record_set(admin, id, recipe(1, 3), short_cup.ladder)
    sniff(bo, id, "+")
    sniff(di, id, "-")
    held = take_set(cy, id)
    spare = record_set(admin, id, recipe(1, 4), short_cup.ladder)
    sniff(di, id, "+")

    expect strike_set(admin, id, bad) == Effect { misses: 1, runs: 0 }
    expect progress_of(bo, id) == Progress { level: 2, passed_once: 1 }
    expect progress_of(di, id) == Progress { has_one_right: true }
    expect cy.send(Server.runs.answer(id, bad, held.codes[1])) fails e
      and e.message == "A steward has retired that set. Take another."
    expect take_set(cy, id).number == spare
  })
}

test "a spared miss gives nothing back, and later misses go by the new count" with scenarios {
  play(() => {
    (admin, ann) = (signed_in("admin"), invited_chemist("ann"))
    id = open_contest(admin, 6, short_cup)
    given = sniff_sets(ann, id, "++++++--")
    expect strike_set(admin, id, given[7].number) == Effect { misses: 0, runs: 0 }
    expect progress_of(ann, id) == Progress { misses: 1, passed_once: 3 }
    expect strike_set(admin, id, given[6].number) == Effect { misses: 1, runs: 0 }
    expect progress_of(ann, id) == Progress { misses: 0, passed_once: 3 }
    expect run_of(ann, id).trials[7].is_spared

    sniff(ann, id, "-")
    expect progress_of(ann, id).misses == 1 and not has_finished(ann, id)
    sniff(ann, id, "-")
    expect has_finished(ann, id)
  })
}

test "a disabled chemist gets each miss back once, even in a retired set" with scenarios {
  play(() => {
    (admin, (bo, bo_id)) = (signed_in("admin"), invited("bo"))
    id = open_contest(admin, 3, short_cup)
    [first, second] = sniff_sets(bo, id, "--").map(set => set.number) else panic("two were given")
    admin.send(Server.people.set_disabled(bo_id, true))
    admin.send(retiring(id, second))
    expect strike_set(admin, id, first) == Effect { misses: 1, runs: 1 }
    expect strike_set(admin, id, second) == Effect { misses: 1, runs: 0 }
    for number in [first, second] {
      expect strike_set(admin, id, number, :spoiled) == Effect { misses: 0, runs: 0 }
    }

    expect admin.send(Server.striking.list(id)).map(set => set.reason)
      == [:recorded_wrongly, :recorded_wrongly]

    restart()
    admin.send(Server.people.set_disabled(bo_id, false))
    returned = signed_in("bo")
    expect take_set(returned, id).number == 6 - first - second
    expect progress_of(returned, id) == Progress {}
  })
}

test "a run that passed the faintest level twice stays over" with scenarios {
  play(() => {
    (admin, ann) = (signed_in("admin"), invited_chemist("ann"))
    id = open_contest(admin, 6, short_cup)
    missed = sniff_sets(ann, id, "++-++++++++")[2].number
    expect strike_set(admin, id, missed) == Effect { misses: 1, runs: 0 }
    expect has_finished(ann, id) and progress_of(ann, id).misses == 0
    expect ann.send(Server.standings.list(id))[0].place == 1
  })
}

test "a run that was saved with the strict ending reopens, and keeps that ending" with scenarios {
  play_from(before_sparing, () => {
    (admin, ann) = (returning("admin"), returning("ann"))
    contest = contest_named(admin, "Open Cup")
    id = contest.id
    for (level, nth) in [(1, 4), (2, 4)] {
      _ = record_set(admin, id, recipe(level, nth), contest.setup.ladder)
    }

    last = run_of(ann, id).trials[7].set_number
    expect strike_set(admin, id, last) == Effect { misses: 1, runs: 1 }
    expect progress_of(ann, id) == Progress { level: 1, misses: 1, passed_once: 3 }
    sniff(ann, id, "++")
    expect progress_of(ann, id).passed_twice == 1 and not has_finished(ann, id)
    sniff(ann, id, "-")
    expect has_finished(ann, id)
  })
}

test "only its stewards strike a set, once it's been handed out, and before the close"
    with scenarios {
  play(() => {
    (admin, (sam, sam_id), ann) =
      (signed_in("admin"), invited("sam", :steward), invited_chemist("ann"))
    id = open_contest(sam, 2, short_cup)
    missed = sniff_sets(ann, id, "-")[0].number
    striking = Server.striking.strike(id, missed, Seen.of(Effect { misses: 1, runs: 0 }), :spoiled)
    expect strike_set(sam, id, 3 - missed) fails e and e.message.contains("hasn't been handed out")
    expect strike_set(sam, id, 99) fails e and e.kind is :not_found

    admin.send(Server.people.set_role(sam_id, :chemist))
    for outsider in [copy ann, copy admin, copy sam] {
      expect outsider.send(striking) fails e and e.kind is :forbidden
      expect outsider.send(Server.striking.preview(id, missed)) fails e and e.kind is :forbidden
    }

    admin.send(Server.contests.join_stewards(id))
    admin.send(Server.stages.close(id, 1))
    expect admin.send(striking) fails e and e.message == "This contest has closed."
    expect progress_of(ann, id).misses == 1
  })
}

test "of two strikes and a miss that are sent at once, each miss is given back once or counts"
    with scenarios {
  play(() => {
    (admin, (sam, _), ann, bo) =
      (signed_in("admin"), invited("sam", :steward), invited_chemist("ann"), invited_chemist("bo"))
    id = open_contest(admin, 2, short_cup)
    sam.send(Server.contests.join_stewards(id))
    keep_one_set(admin, id, 1)
    sniff(ann, id, "-")
    _ = take_set(bo, id)
    striking = Server.striking.strike(id, 1, Seen.of(Effect { misses: 1, runs: 0 }), :spoiled)
    sent = [
      (copy admin, copy striking),
      (sam, striking),
      (copy bo, Server.runs.answer(id, 1, "111")),
    ]
    accepted = simulate(only: [], () => {
      tasks.map_index(3, i => sent[i].0.post_call(sent[i].1).status() == 200)
    })

    // Whichever comes first changes what the other two depend on.
    expect accepted.count(it => it) == 1
    misses = if accepted[2] { 1 } else { 0 }
    expect progress_of(ann, id).misses == misses and progress_of(bo, id).misses == misses
  })
}

test "a strike is saved whole and once, even if the server crashes or its disk fails"
    with scenarios {
  play(() => {
    (admin, ann, bo) = (signed_in("admin"), invited_chemist("ann"), invited_chemist("bo"))
    id = open_contest(admin, 2, short_cup)
    for chemist in [copy ann, copy bo] { sniff(chemist, id, "--") }
    striking = Server.striking.strike(id, 1, Seen.of(Effect { misses: 2, runs: 2 }), :spoiled)
    same_call = admin.with_header("idempotency-key", "k1")
    _ = simulate(() => same_call.post_call(striking))
    same_call.send(striking)
    expect progress_of(ann, id).misses == 1 and progress_of(bo, id).misses == 1
  })
}

// ## Against a plain model
// It keeps a chemist's answers, and works everything else out afresh from the rules' words.

data Played { set_number: Int, is_right: Bool, is_spared: Bool }

fn counted(played: [Played], struck: [Int]) -> Int {
  played.count(it => not it.is_right and not it.is_spared and not struck.has(it.set_number))
}

fn modeled(played: [Played], struck: [Int]) -> Progress {
  var level = 1, in_a_row = 0, passed = List<Int>()
  for answer in played {
    in_a_row = if answer.is_right { in_a_row + 1 } else { 0 }
    if not answer.is_right { level = max(level - 1, 1) }
    if in_a_row == 2 {
      passed.push(level)
      (in_a_row, level) = (0, min(level + 1, 3))
    }
  }

  Progress {
    level,
    has_one_right: in_a_row == 1,
    misses: counted(played, struck),
    passed_once: passed.max() else 0,
    passed_twice: passed.filter(one => passed.count(other => other == one) >= 2).max() else 0,
  }
}

fn is_over(progress: Progress) -> Bool { progress.misses >= 2 or progress.passed_twice == 3 }

// A strike is of the set that the chemist answered that many answers ago, wrapping round.
type Move = two_right | right | miss | strike(u8)

// The model knows nothing of warm-ups, so they have to make no difference.
test "any answers and strikes go as the rules say, after any warm-ups" (
  warm_ups: [Bool?; 2],
  moves: [(Bool, Move); 24],
) with scenarios {
  set_time_limit(5m)
  play(() => {
    (admin, chemists) = (signed_in("admin"), [invited_chemist("ann"), invited_chemist("bo")])
    id = open_contest(admin, 5, short_cup)
    var paths = List.filled(2, List<Played>()), struck = List<Int>()
    warm_up_sets = [0, 1].map(who => {
      warm_ups[who].map(
        is_right => warm_up(chemists[who], id, if is_right { '+' } else { '-' }).number
      )
    })

    for (is_bo, move) in moves {
      who = if is_bo { 1 } else { 0 }
      if move is :strike(ago) and not paths[who].is_empty() {
        number = paths[who].reversed()[ago % paths[who].size].set_number
        before = paths.map(path => modeled(path, struck))
        struck.push(number)
        after = paths.map(path => modeled(path, struck))
        expect strike_set(admin, id, number) == Effect {
          misses: before.sum(it => it.misses) - after.sum(it => it.misses),
          runs: before.count(is_over) - after.count(is_over),
        }
      }

      answers = match move {
        :two_right => "++"
        :right => "+"
        :miss => "-"
        :strike(_) => ""
      }

      for i in 0..answers.size {
        (now, is_right) = (modeled(paths[who], struck), answers[i] == '+')
        if run_of(chemists[who], id).situation is :finished | :waiting { break }
        set_number = sniff_sets(chemists[who], id, answers[i..i + 1])[0].number
        expect not struck.has(set_number) and warm_up_sets[who] != set_number
        is_spared = not is_right and now.misses == 1 and now.level > 1 and now.passed_twice == 0
        paths[who].push(Played { set_number, is_right, is_spared })
      }

      for i, path in paths {
        run = run_of(chemists[i], id)
        expect run.progress == modeled(path, struck)
        expect (run.situation is :finished) == is_over(modeled(path, struck))
        expect run.trials.map(it => (it.set_number, it.is_spared, it.is_struck))
          == path.map(it => (it.set_number, it.is_spared, struck.has(it.set_number)))
      }
    }
  })
}

// ## On the bench

test "a steward who was shown 1 miss presses again once there are 2" with scenarios, test_tabs {
  is_drawn_first = each(true, false)
  play(() => {
    ((sam, _), ann, bo) = (invited("sam", :steward), invited_chemist("ann"), invited_chemist("bo"))
    id = open_contest(sam, 2, short_cup)
    sniff(ann, id, "--")
    keep_one_set(sam, id, 1)
    tab = sam.open_tab("/contests/{id}/bench")
    for button in ["Strike set 1", "recorded wrongly"] { tab.click(button) }
    expect tab.texts(css(".effect")) == ["This gives back 1 miss and reopens 1 run."]
    if not is_drawn_first {
      tab.set_network(:late_request(10s))
      tab.click("Strike")
    }

    sniff(bo, id, "-")
    wait(20s)
    if is_drawn_first { tab.click("Strike") }
    expect has_finished(ann, id) and not tab.is_visible("Struck")
    expect tab.texts(css(".effect")) == ["This gives back 2 misses and reopens 1 run."]

    tab.click("Strike")
    expect tab.is_visible("Struck") and tab.count(css("dialog")) == 0
    expect not has_finished(ann, id) and progress_of(bo, id).misses == 0
  })
}

test "a strike needs a reason, and isn't offered once another steward has made it"
    with scenarios, test_tabs {
  play(() => {
    admin = signed_in("admin")
    id = open_contest(admin, 2, short_cup)
    keep_one_set(admin, id, 1)
    for name in ["al", "bo", "cy"] { sniff(invited_chemist(name), id, "-") }
    tab = admin.open_tab("/contests/{id}/bench")
    for button in ["1 to check", "Strike set 1", "Strike"] { tab.click(button) }
    expect tab.count(css(".field-error")) == 1

    expect strike_set(admin, id, 1).misses == 3
    expect becomes_true(2s, () => tab.is_visible("Set 1 has been struck"))
    tab.click("Done")
    expect not tab.screen().contains("Plan some sets")
    tab.click("0 to check")
    expect tab.is_visible("Struck") and not tab.is_visible("Check this set")
  })
}

test "the bench offers each set just the actions that it can take" with scenarios, test_tabs {
  play(() => {
    admin = signed_in("admin")
    id = open_contest(admin, 2, short_cup)
    sniff(invited_chemist("ann"), id, "++")
    keep_one_set(admin, id, 2)
    sniff(invited_chemist("bo"), id, "+++")
    keep_one_set(admin, id, 1)
    _ = strike_set(admin, id, 1)

    // Set 1 is struck, 2 is used and retired, 3 is used, 4 is unused and retired, and 5 is unused.
    tab = admin.open_tab("/contests/{id}/bench")
    offered = ["Retire", "Correct", "Strike"].map(action => {
      [1, 2, 3, 4, 5].filter(number => tab.is_visible("{action} set {number}"))
    })

    expect offered == [[3, 5], [5], [2, 3]]
    admin.send(Server.stages.close(id, 2))
    expect becomes_true(2s, () => tab.count(css("td button")) == 0)
  })
}

test "a steward who agreed to cut no run short presses again if one has reopened"
    with scenarios, test_tabs {
  play(() => {
    (admin, (sam, _)) = (signed_in("admin"), invited("sam", :steward))
    id = open_contest(sam, 2, short_cup)
    admin.send(Server.contests.join_stewards(id))
    sniff(invited_chemist("ann"), id, "--")
    tab = admin.open_tab("/contests/{id}")
    tab.click("Close contest")
    expect tab.screen().contains("0 runs are unfinished.")
    _ = strike_set(sam, id, 1)
    tab.click("Close it")
    expect tab.screen()
      .contains("A run has just started or reopened, so the contest is still open.")

    tab.click("Close contest")
    expect tab.screen().contains("1 run is unfinished.")
    tab.click("Close it")
    expect admin.send(Server.contests.one(id)).stage == :closed
  })
}

// ## What a chemist is shown

test "answers in struck sets stay in the path and the list, with no odd vial"
    with scenarios, test_tabs {
  play(() => {
    (admin, ann) = (signed_in("admin"), invited_chemist("ann"))
    id = open_contest(admin, 6, short_cup)
    given = sniff_sets(ann, id, "++++++---")
    for turn in [1, 8, 9] { _ = strike_set(admin, id, given[turn - 1].number) }

    tab = ann.open_tab("/contests/{id}/run")
    expect tab.texts(css(".sniffing h2")) == ["Your last set has been struck"]
    expect tab.texts(css(".misses dd:not(.pips)")) == ["1 of 2", "and 1 spared", "and 1 given back"]
    expect tab.count(css(".chart .mark")) == 9 and tab.count(css(".chart .struck")) == 3
    expect tab.count(css(`[data-tip="Answer 9, level 1: Miss, struck"] .struck`)) == 1
    expect admin.open_tab("/contests/{id}/paths").texts(css(".path small"))
      == ["Level 1 · 9 answers · 3 misses (1 spared, 1 given back)"]

    admin.send(Server.stages.close(id, 1))
    expect becomes_true(2s, () => tab.is_visible("Closed"))
    rows = tab.texts(css("tbody td")).chunks(6).map(cells => "{cells[4]} | {cells[5]}")
    expect rows[..3]
      == ["Struck | Miss, struck", "Struck | Miss, spared, struck", "{odd_code(given[6])} | Miss"]
    expect rows[7..] == ["{odd_code(given[1])} | Right, and passed", "Struck | Right, struck"]
  })
}

test "passing a level again after a struck miss gives a place, and so ends sparing"
    with scenarios, test_tabs {
  play(() => {
    (admin, ann, bo) = (signed_in("admin"), invited_chemist("Ann"), invited_chemist("Bo"))
    id = open_contest(admin, 6, short_cup)
    _ = strike_set(admin, id, sniff_sets(ann, id, "++-")[2].number)
    for chemist in [copy ann, copy bo] { sniff(chemist, id, "++++--") }
    expect not run_of(ann, id).trials.any(trial => trial.is_spared)
    expect run_of(bo, id).trials.filter(trial => trial.is_spared).map(trial => trial.turn) == [6]

    expect standings_on(admin.open_tab("/contests/{id}"))
      == ["1|Ann|1 (1:100)|2 (1:1,000)||Finished", "–|Bo|–|2 (1:1,000)||Still going"]
    expect admin.open_tab("/contests/{id}/paths").texts(css(".path small")) == [
      "Level 1 · 9 answers · 3 misses (1 given back)",
      "Level 1 · 6 answers · 2 misses (1 spared)",
    ]
  })
}

const one_back = "A set that you missed was struck, so that miss was given back."

test "a chemist is told of a miss back on any open page, until their next answer"
    with scenarios, test_tabs {
  play(() => {
    ((sam, _), ann, bo) = (invited("sam", :steward), invited_chemist("ann"), invited_chemist("bo"))
    id = open_contest(sam, 6, short_cup)
    bad = sniff_sets(ann, id, "++-++-")[2].number
    sniff(bo, id, "-")
    tabs = ["/contests/{id}/run", "/contests/{id}", "/"].map(address => ann.open_tab(address))
    (bench, bos_tab) = (sam.open_tab("/contests/{id}/bench"), bo.open_tab("/contests/{id}/run"))
    for button in ["Strike set {bad}", "recorded wrongly"] { bench.click(button) }
    expect bench.texts(css(".effect")) == ["This gives back 1 miss and reopens 1 run."]
    bench.click("Strike")

    wait(2s)
    for tab in tabs {
      expect tab.texts(css(".given-back")) == ["{one_back} You can go on."]
    }

    expect bos_tab.count(css(".given-back")) == 0
    expect tabs[0].texts(css("dt + dd")) == ["1 of 3", "0 of 2", "1 of 2", "Level 1"]
    expect tabs[1].texts(css(`[aria-label="Chemists by place"] td`))[5] == "Still going"

    expect choose(tabs[0], "+") == ["Get the next one right to pass level 1."]
    wait(2s)
    for tab in tabs { expect tab.count(css(".given-back")) == 0 }
  })
}

test "the notice counts just the misses that came back, and says who can't go on"
    with scenarios, test_tabs {
  (answers, turns, role, notice) = each(
    ("++++++--", "28", Role.chemist, ""),
    (
      "--",
      "12",
      Role.chemist,
      "2 sets that you missed were struck, so those misses were given back. You can go on.",
    ),
    ("--", "1", Role.steward, "{one_back} You can't go on while you're a steward."),
    (
      "-++++++++",
      "1",
      Role.chemist,
      "{one_back} Your run stays over, since you passed the faintest level twice.",
    ),
  )
  play(() => {
    (admin, (ann, ann_id)) = (signed_in("admin"), invited("ann"))
    id = open_contest(admin, 6, short_cup)
    given = sniff_sets(ann, id, answers)
    admin.send(Server.people.set_role(ann_id, role))
    for turn in turns.bytes { _ = strike_set(admin, id, given[Int(turn - '1')].number) }
    tab = ann.open_tab("/contests/{id}")
    expect tab.texts(css(".given-back")).join("") == notice

    admin.send(Server.stages.close(id, 1))
    expect becomes_true(2s, () => tab.count(css(".given-back")) == 0)
  })
}

test "everyone sees each strike under the standings, and not who answered the set"
    with scenarios, test_tabs {
  play(() => {
    ((sam, _), ann, bo) = (invited("Sam", :steward), invited_chemist("ann"), invited_chemist("bo"))
    id = open_contest(sam, 8, short_cup)
    given = sniff_sets(ann, id, "++-++-")
    tab = bo.open_tab("/contests/{id}")
    expect not tab.is_visible("Struck sets")

    _ = strike_set(sam, id, given[2].number)
    listed: List<Text> = ["Set {given[2].number}", "2 (1:1,000)", "recorded wrongly", "Sam"]
    expect becomes_true(2s, () => tab.texts(css(".struck-sets td")) == listed)

    last = copy sniff_sets(ann, id, "++++-")[4]
    sam.send(Server.stages.close(id, 0))
    expect becomes_true(2s, () => tab.is_visible("Final standings"))
    expect tab.texts(css(".struck-sets td")) == listed
    expect tab.texts(css(".podium b")) == ["ann"] and tab.texts(css(".plinth")) == ["1"]

    rows = ann.open_tab("/contests/{id}/run")
      .texts(css("tbody td"))
      .chunks(6)
      .map(cells => copy cells[4])
    expect [0, 5, 8].map(row => copy rows[row]) == [odd_code(last), odd_code(given[5]), "Struck"]
  })
}
