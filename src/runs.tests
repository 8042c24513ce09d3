import calls { Edit, Seen }
import tasks
import test_tabs { BrowserTab, css }
import server/scenarios { anonymous, becomes_true, kill, start, wait }
import ./contests
import ./helpers/lab {
  odd_code, open_contest, progress_of, recipe, record_set, retiring, run_of, sniff, sniff_sets,
  take_set,
}
import ./helpers/pages { choose }
import ./helpers/users { invited, invited_chemist, signed_in }
import ./main { play, restart }
import ./sets
import ./stages
import ./standings
import ./people

// ## Calling the server directly, as anyone could

test "a chemist answers only the set that they were given, and only once" with scenarios {
  play(() => {
    (id, ann) = (open_contest(signed_in("admin")), invited_chemist("ann"))
    expect ann.send(Server.runs.answer(id, 1, "112")) fails e and e.message.contains("were given")
    set = take_set(ann, id)
    (n, odd) = (set.number, odd_code(set))
    expect set.codes == ["1{n}1", "1{n}2", "1{n}3"]
    expect take_set(ann, id) == set
    expect ann.send(Server.runs.answer(id, 7, "212")) fails e and e.message.contains("were given")
    expect ann.send(Server.runs.answer(id, n, "212")) fails e and e.message.contains("three vials")
    expect anonymous().send(Server.runs.answer(id, n, odd)) fails e and e.kind is :signed_out

    ann.send(Server.runs.answer(id, n, set.codes[0]))
    expect ann.send(Server.runs.answer(id, n, odd)) fails e
      and e.message.contains("already answered")
    expect progress_of(ann, id) == Progress { misses: 1 }
  })
}

test "of three answers that are sent at once, only one counts" with scenarios {
  play(() => {
    (id, ann) = (open_contest(signed_in("admin"), 2), invited_chemist("ann"))
    set = take_set(ann, id)
    simulate(only: [], () => {
      replies =
        tasks.map_index(3, i => ann.post_call(Server.runs.answer(id, set.number, set.codes[i])))
      expect replies.count(reply => reply.status() == 200) == 1
    })

    expect run_of(ann, id).trials.size == 1
  })
}

test "chemists who start at once are given different sets" with scenarios {
  play(() => {
    (id, chemists) =
      (open_contest(signed_in("admin"), 3), ["ann", "bo", "cy"].map(name => invited_chemist(name)))
    simulate(only: [], () => {
      expect tasks.map_index(3, i => take_set(chemists[i], id).number).sorted() == [1, 2, 3]
    })
  })
}

test "a set that's corrected as it's taken is marked by the codes that were shown" with scenarios {
  play(() => {
    (admin, ann) = (signed_in("admin"), invited_chemist("ann"))
    id = open_contest(admin, 2)

    // This leaves only set 1 for Ann to be given.
    admin.send(retiring(id, 2))
    correcting = Server.sets.correct(id, 1, :ready, Edit.of(recipe(1, 1), recipe(1, 9)))
    (set, reply) = simulate(
      only: [],
      () => tasks.all(() => take_set(ann, id), () => admin.post_call(correcting)),
    )
    expect odd_code(set) == if reply.status() == 200 { "192" } else { "112" }

    ann.send(Server.runs.answer(id, 1, odd_code(set)))
    expect progress_of(ann, id) == Progress { has_one_right: true }
  })
}

test "an answer to a set that's being retired counts just if it's accepted" with scenarios {
  play(() => {
    (admin, ann) = (signed_in("admin"), invited_chemist("ann"))
    id = open_contest(admin, 2)
    set = take_set(ann, id)
    (answered, retired) = simulate(
      only: [],
      () => tasks.all(
        () => ann.post_call(Server.runs.answer(id, set.number, set.codes[0])),
        () => admin.post_call(retiring(id, set.number)),
      ),
    )
    expect retired.status() == 200

    (run, counted) = (run_of(ann, id), if answered.status() == 200 { 1 } else { 0 })
    expect run.trials.size == counted and run.progress.misses == counted
    expect take_set(ann, id).number == 3 - set.number
  })
}

test "a set that's free is handed out before a less used one that someone has" with scenarios {
  play(() => {
    admin = signed_in("admin")
    id = open_contest(admin, 2)
    held = take_set(invited_chemist("ann"), id).number
    for name in ["bo", "cy", "di"] { sniff(invited_chemist(name), id, "+") }
    expect admin.send(Server.sets.list(id)).map(set => set.times_handed_out)
      == if held == 1 { [1, 3, 0, 0, 0, 0] } else { [3, 1, 0, 0, 0, 0] }
  })
}

test "an answer is saved once, even if the server crashes or its disk fails" with scenarios {
  play(() => {
    (id, ann) = (open_contest(signed_in("admin"), 2), invited_chemist("ann"))
    set = take_set(ann, id)
    (same_call, answering) =
      (ann.with_header("idempotency-key", "k1"), Server.runs.answer(id, set.number, odd_code(set)))
    _ = simulate(() => same_call.post_call(answering))
    same_call.send(answering)
    run = run_of(ann, id)
    expect run.trials.size == 1 and run.progress == Progress { has_one_right: true }
  })
}

test "nobody goes on once their run has ended, or the contest has closed" with scenarios {
  whole_run = each("---", "++++++++")
  play(() => {
    (admin, ann, bo) = (signed_in("admin"), invited_chemist("ann"), invited_chemist("bo"))
    id = open_contest(admin)
    sniff(ann, id, whole_run)
    expect run_of(ann, id).situation == :finished
    expect ann.send(Server.runs.take_set(id)) fails e and e.message == "Your run has ended."

    set = take_set(bo, id)
    admin.send(Server.stages.close(id, 1))
    expect bo.send(Server.runs.answer(id, set.number, odd_code(set))) fails e
      and e.message == "This contest has closed."
  })
}

test "a set that's been handed out can't be corrected, but can be retired" with scenarios {
  play(() => {
    (admin, ann) = (signed_in("admin"), invited_chemist("ann"))
    id = open_contest(admin, 2)
    n = take_set(ann, id).number
    held = recipe(1, n)
    expect admin.send(Server.sets.correct(id, n, :ready, Edit.of(held, recipe(1, 9)))) fails e
      and e.message == "Set {n} has been handed out, so it can only be retired or struck."

    admin.send(retiring(id, n, shown: held))
    expect ann.send(Server.runs.answer(id, n, held.odd)) fails e and e.message.contains("retired")
    expect take_set(ann, id).number == 3 - n
  })
}

test "stewards can't compete, and a change of role doesn't get anyone round that" with scenarios {
  play(() => {
    (admin, (sam, sam_id), (ann, ann_id)) =
      (signed_in("admin"), invited("sam", :steward), invited("ann"))
    id = open_contest(sam)
    for steward in [copy sam, copy admin] {
      expect steward.send(Server.runs.take_set(id)) fails e
        and e.message == "Stewards can't compete."
    }

    set = take_set(ann, id)
    admin.send(Server.people.set_role(ann_id, :steward))
    expect ann.send(Server.runs.answer(id, set.number, odd_code(set))) fails e
      and e.kind is :forbidden
    expect ann.send(Server.contests.join_stewards(id)) fails e and e.message.contains("competed")

    admin.send(Server.people.set_role(sam_id, :chemist))
    expect sam.send(Server.runs.take_set(id)) fails e and e.message.contains("stewarded")
    expect sam.send(Server.sets.list(id)) fails e and e.kind is :forbidden
    expect take_set(sam, open_contest(admin, 2)).number is 1 | 2
  })
}

test "any run goes as the brief says" (answers: [Bool; 16], luck: [Bool; 16]) with scenarios {
  set_time_limit(5m)
  play(() => {
    (id, ann) = (open_contest(signed_in("admin"), 8), invited_chemist("ann"))
    var level = 1, in_a_row = 0, misses = 0, passed = List<Int>(), path = List<Int>()
    var spared = List<Bool>()
    for turn in 0..16 {
      if misses == 3 or passed.count(it => it == 3) == 2 { break }

      // Three answers in four are right, so that runs often reach the top.
      is_right = answers[turn] or luck[turn]
      sniff(ann, id, if is_right { "+" } else { "-" })
      path.push(level)
      in_a_row = if is_right { in_a_row + 1 } else { 0 }
      has_a_place = Set.of(passed).size < passed.size
      is_spared = not is_right and misses == 2 and level > 1 and not has_a_place
      spared.push(is_spared)
      if not is_right and not is_spared { misses += 1 }
      if not is_right { level = max(level - 1, 1) }
      if in_a_row == 2 {
        passed.push(level)
        (in_a_row, level) = (0, min(level + 1, 3))
      }
    }

    run = run_of(ann, id)
    trials = run.trials
    expect run.progress.misses == misses and trials.map(trial => trial.is_spared) == spared
    expect trials.map(trial => trial.level) == path
    expect Set.of(trials.map(trial => trial.set_number)).size == path.size

    twice = passed.filter(one => passed.count(other => other == one) >= 2)
    score = ann.send(Server.standings.list(id))[0].score
    expect (score.passed_twice, score.passed_once) == (twice.max() else 0, passed.max() else 0)
  })
}

// ## Through the page

test "a chemist passes, slips back, passes again and runs out of misses" with scenarios, test_tabs {
  play(() => {
    (_, tab) = (open_contest(signed_in("admin")), invited_chemist("ann").open_tab("/"))
    tab.click("Spring Cup")
    expect choose(tab, "-") == ["You stay on level 1."]
    expect choose(tab, "+") == ["Get the next one right to pass level 1."]
    expect tab.texts(css("dt + dd")) == ["1 of 3", "1 of 2", "1 of 3", "None"]
    expect choose(tab, "+") == ["You've passed level 1, and go on to level 2."]
    expect choose(tab, "++x") == ["You go back to level 2."]
    expect choose(tab, "++++")[0].starts_with("You've passed the faintest level.")
    expect tab.texts(css("dt + dd")) == ["3 of 3", "0 of 2", "2 of 3", "Level 2"]
    expect tab.texts(css("dd + dd:not(.pips)")) == ["1:10,000", "1:1,000"]
    expect tab.count(css(".misses .filled")) == 2
    expect choose(tab, "-") == ["Your run has ended. You passed level 2 twice, at 1:1,000."]
  })
}

test "a chemist is shown their set's number, dilution and codes, even after a reload"
    with scenarios, test_tabs {
  play(() => {
    (id, ann) = (open_contest(signed_in("admin"), 2), invited_chemist("ann"))
    sniff(ann, id, "++")
    tab = ann.open_tab("/contests/{id}/run")
    tab.click("Take my next set")
    tab.reload()
    nth = take_set(ann, id).number - 2
    expect tab.is_visible("Set {nth + 2} · Level 2 · 1:1,000")
    expect tab.texts(css(".choices text")) == ["2{nth}1", "2{nth}2", "2{nth}3"]
  })
}

test "a missed set's odd vial is sealed until the contest closes" with scenarios, test_tabs {
  play(() => {
    (admin, ann) = (signed_in("admin"), invited_chemist("ann"))
    id = open_contest(admin)
    given = sniff_sets(ann, id, "++-+")
    (numbers, odd) = (given.map(set => set.number), given.map(set => odd_code(set)))
    tab = ann.open_tab("/contests/{id}/run")
    rows = tab.texts(css("tbody td")).chunks(6).map(cells => cells.join(" | "))
    expect rows == [
      "4 | {numbers[3]} | 1 (1:100) | {odd[3]} | {odd[3]} | Right",
      "3 | {numbers[2]} | 2 (1:1,000) | {given[2].codes[0]} | Sealed until the close | Miss",
      "2 | {numbers[1]} | 1 (1:100) | {odd[1]} | {odd[1]} | Right, and passed",
      "1 | {numbers[0]} | 1 (1:100) | {odd[0]} | {odd[0]} | Right",
    ]

    admin.send(Server.stages.close(id, 1))
    expect becomes_true(2s, () => tab.texts(css(".odd")) == odd.reversed())
    expect tab.is_visible("The contest has closed. You didn't pass a level twice this time.")
  })
}

test "an answer counts once, whatever the network does, and lasts" with scenarios, test_tabs {
  play(() => {
    (id, ann) = (open_contest(signed_in("admin"), 2), invited_chemist("ann"))
    tab = ann.open_tab("/contests/{id}/run")
    for button in ["Take my first set", "Lock in my answer"] { tab.click(button) }
    expect tab.count(css(".field-error")) == 1

    odd = odd_code(take_set(ann, id))
    tab.click("Vial {odd}")
    tab.set_network(each(:lost_request(1), :lost_reply(1), :repeat(5s)))
    tab.click("Lock in my answer")
    wait(45s)
    expect tab.is_visible("That was the odd one")
    restart()
    expect progress_of(ann, id) == Progress { has_one_right: true }
  })
}

test "a late answer from a second device is refused, and says why" with scenarios, test_tabs {
  play(() => {
    (id, ann) = (open_contest(signed_in("admin"), 2), invited_chemist("ann"))
    phone = ann.open_tab("/contests/{id}/run")
    phone.click("Take my first set")
    set = take_set(ann, id)
    phone.click("Vial {odd_code(set)}")
    phone.set_network(:late_request(2s))
    phone.click("Lock in my answer")
    sniff(ann, id, "-")
    expect becomes_true(
      9s,
      () => phone.screen().contains("You've already answered set {set.number}"),
    )
    expect progress_of(ann, id) == Progress { misses: 1 }
  })
}

test "a chemist whose last set is retired waits until there's another" with scenarios, test_tabs {
  play(() => {
    (admin, ann) = (signed_in("admin"), invited_chemist("ann"))
    id = open_contest(admin, 2)
    sniff(ann, id, "+")
    tab = ann.open_tab("/contests/{id}/run")
    tab.click("Take my next set")
    n = take_set(ann, id).number
    admin.send(retiring(id, n))
    expect becomes_true(2s, () => tab.is_visible("A steward has retired set {n}"))
    expect tab.screen().contains("There's no new set for you at level 1.")

    _ = record_set(admin, id, recipe(1, 3))
    wait(2s)
    expect choose(tab, "+") == ["You've passed level 1, and go on to level 2."]
    expect run_of(ann, id).trials[1].choice == "132"
  })
}

// Reads positions in the chart, in whole percents.
fn percents(tab: BrowserTab, selector: Str, attributes: [Str]) -> List<Text> {
  attributes.map(name => {
    position = tab.attribute(css(".chart {selector}"), name) else ""
    Text(position.cut('%').0.cut('.').0)
  })
}

test "the chart has each answer at its turn and its level" with scenarios, test_tabs {
  play(() => {
    (id, ann) = (open_contest(signed_in("admin")), invited_chemist("ann"))
    sniff(ann, id, "++-++++")
    tab = ann.open_tab("/contests/{id}/run")
    expect tab.texts(css(".axis b")) == ["Level 3", "Level 2", "Level 1"]
    expect tab.attribute(css(".plot > svg"), "aria-label")
      == "The levels in this run: 1, 1, 2, 1, 1, 2, 2, 3"
    expect ["first_right", "pass", "miss"].map(mark => tab.count(css(".chart .{mark}")))
      == [3, 3, 1]

    // Of the 12 columns, the third is centered at 20.8%. Levels 1, 2 and 3 are at 83%, 50% and 16%.
    expect percents(tab, `[data-tip="Answer 3, level 2: Miss"]`, ["x", "y"]) == ["20", "50"]
    expect percents(tab, `.step[x1^="20."]`, ["y1", "x2", "y2"]) == ["50", "29", "83"]
    expect percents(tab, ".next", ["cx", "cy"]) == ["62", "16"]
    expect percents(tab, ".score", ["y1", "y2"]) == ["83", "83"]
  })
}
