// A chemist's warm-up. Each contest here has 3 levels and allows 2 misses.
import calls { Edit, Seen }
import tasks
import test_tabs { BrowserTab, css }
import server/scenarios { TestClient, becomes_true, kill, start, wait }
import ../share/staircase { Progress }
import ./helpers/lab {
  keep_one_set, odd_code, open_contest, progress_of, recipe, record_set, retiring, run_of,
  short_cup, sniff, sniff_sets, stocked_contest, strike_set, take_set, take_warm_up, warm_up,
}
import ./helpers/old_data { before_warm_ups, contest_named, play_from }
import ./helpers/pages { choose, lock_in }
import ./helpers/users { invited, invited_chemist, returning, signed_in }
import ./main { play, restart }
import ./runs { RunReport, WarmUpResult }
import ./striking { Effect }
import ./standings
import ./sets
import ./watching
import ./tallies
import ./stages

const had_one = "You've already had your warm-up in this contest."
const too_late = "Your run has started, so it's too late for a warm-up."

// ## Calling the server directly, as anyone could

test "a warm-up is a level 1 set that lasts, and missing it costs nothing" with scenarios {
  play(() => {
    (id, ann) = (open_contest(signed_in("admin"), 8, short_cup), invited_chemist("ann"))
    set = take_warm_up(ann, id)
    expect set.is_warm_up and set.number is 1..=8
    expect ann.send(Server.standings.list(id)).map(it => (copy it.name, it.place))
      == [("ann", none)]

    restart()
    expect take_warm_up(ann, id) == set and take_set(ann, id) == set
    ann.send(Server.runs.answer(id, set.number, set.codes[0]))
    expect run_of(ann, id) == RunReport {
      progress: Progress {},
      situation: :ready,
      trials: [],
      lost_set: none,
      warm_up: WarmUpResult { is_right: false, is_struck: false },
    }

    sniff(ann, id, "-")
    expect run_of(ann, id).situation == :ready
    sniff(ann, id, "-")
    expect run_of(ann, id).situation == :finished
  })
}

test "a chemist has one warm-up in each contest" with scenarios {
  play(() => {
    (admin, ann) = (signed_in("admin"), invited_chemist("ann"))
    id = open_contest(admin, 8, short_cup)
    set = warm_up(ann, id, each('+', '-'))
    expect ann.send(Server.runs.take_warm_up(id)) fails e and e.message == had_one
    restart()
    expect ann.send(Server.runs.take_warm_up(id)) fails e and e.message == had_one
    expect ann.send(Server.runs.answer(id, set.number, odd_code(set))) fails e
      and e.message.contains("already answered")

    // Losing her first set that counts doesn't bring it back.
    first = take_set(ann, id).number
    admin.send(retiring(id, first))
    expect ann.send(Server.runs.take_warm_up(id)) fails e and e.message == had_one
    expect take_warm_up(ann, open_contest(admin, 2)).is_warm_up
  })
}

test "a set that counts can't be made a warm-up, or be followed by one" with scenarios {
  play(() => {
    (admin, cy) = (signed_in("admin"), invited_chemist("cy"))
    id = open_contest(admin, 8, short_cup)
    set = take_set(cy, id)
    expect cy.send(Server.runs.take_warm_up(id)) fails e and e.message == too_late
    expect not set.is_warm_up and run_of(cy, id).situation == :sniffing(set)

    sniff(cy, id, "-")
    expect progress_of(cy, id) == Progress { misses: 1 }
    expect cy.send(Server.runs.take_warm_up(id)) fails e and e.message == too_late

    // The miss comes back, but the answer is still in his path.
    _ = strike_set(admin, id, set.number)
    expect cy.send(Server.runs.take_warm_up(id)) fails e and e.message == too_late
  })
}

test "a chemist who loses their first set, of either kind, can take either kind" with scenarios {
  (was_warm_up, is_struck, is_warm_up) = (each(true, false), each(true, false), each(true, false))
  play(() => {
    ((sam, _), di) = (invited("sam", :steward), invited_chemist("di"))
    id = open_contest(sam, 8, short_cup)
    lost = if was_warm_up { take_warm_up(di, id) } else { take_set(di, id) }
    if is_struck {
      _ = strike_set(sam, id, lost.number)
    } else {
      sam.send(retiring(id, lost.number))
    }

    expect di.send(Server.runs.answer(id, lost.number, odd_code(lost))) fails e
      and e.message == "A steward has retired that set. Take another."

    set = if is_warm_up { take_warm_up(di, id) } else { take_set(di, id) }
    di.send(Server.runs.answer(id, set.number, set.codes[0]))
    expect set.is_warm_up == is_warm_up
    expect progress_of(di, id) == Progress { misses: if is_warm_up { 0 } else { 1 } }
  })
}

test "a warm-up's set is fixed, and isn't given to that chemist again" with scenarios {
  play(() => {
    (admin, ann) = (signed_in("admin"), invited_chemist("ann"))
    id = open_contest(admin, 2, short_cup)
    n = warm_up(ann, id, '+').number
    expect admin.send(
      Server.sets.correct(id, n, :ready, Edit.of(recipe(1, n), recipe(1, 9)))
    ) fails e and e.message.contains("has been handed out")

    expect sniff_sets(ann, id, "+")[0].number == 3 - n
    ann.send(Server.runs.take_set(id))
    expect run_of(ann, id).situation == :waiting
    expect admin.send(Server.watching.stock(id))[0].waiting == ["ann"]
  })
}

test "the bench doesn't count warm-ups, and a strike gives nothing back for them" with scenarios {
  play(() => {
    (admin, ann) = (signed_in("admin"), invited_chemist("ann"))
    id = open_contest(admin, 2, short_cup)
    keep_one_set(admin, id, 1)
    for chemist in [copy ann, invited_chemist("bo"), invited_chemist("cy")] {
      _ = warm_up(chemist, id, '-')
    }

    sniff(invited_chemist("di"), id, "x")
    tally = copy admin.send(Server.tallies.list(id))[0]
    expect tally.vials.map(vial => vial.times_chosen) == [0, 0, 1] and not tally.needs_check
    expect tally.set.times_handed_out == 4

    expect strike_set(admin, id, 1) == Effect { misses: 1, runs: 0 }
    expect progress_of(ann, id) == Progress {}
  })
}

test "a warm-up is refused from a steward, before the opening and after the close" with scenarios {
  play(() => {
    ((sam, _), ann, bo) = (invited("sam", :steward), invited_chemist("ann"), invited_chemist("bo"))
    id = stocked_contest(sam, 8, short_cup)
    expect ann.send(Server.runs.take_warm_up(id)) fails e and e.kind is :not_found

    sam.send(Server.stages.open(id, Seen.of(short_cup)))
    for steward in [copy sam, signed_in("admin")] {
      expect steward.send(Server.runs.take_warm_up(id)) fails e
        and e.message == "Stewards can't compete."
    }

    set = take_warm_up(bo, id)
    sam.send(Server.stages.close(id, 1))
    expect ann.send(Server.runs.take_warm_up(id)) fails e
      and e.message == "This contest has closed."
    expect bo.send(Server.runs.answer(id, set.number, odd_code(set))) fails e
      and e.message == "This contest has closed."
  })
}

test "a chemist who asks for both kinds of set at once gets one, which stays what it is"
    with scenarios {
  play(() => {
    (admin, ann) = (signed_in("admin"), invited_chemist("ann"))
    id = open_contest(admin, 2, short_cup)
    (warming, starting) = simulate(
      only: [],
      () => tasks.all(
        () => ann.post_call(Server.runs.take_warm_up(id)),
        () => ann.post_call(Server.runs.take_set(id)),
      ),
    )
    expect starting.status() == 200
    expect admin.send(Server.sets.list(id)).sum(set => set.times_handed_out) == 1

    is_warm_up = warming.status() == 200
    expect sniff_sets(ann, id, "-")[0].is_warm_up == is_warm_up
    expect progress_of(ann, id) == Progress { misses: if is_warm_up { 0 } else { 1 } }
  })
}

test "of three answers to a warm-up that are sent at once, one is taken and none counts"
    with scenarios {
  play(() => {
    (id, ann) = (open_contest(signed_in("admin"), 2, short_cup), invited_chemist("ann"))
    set = take_warm_up(ann, id)
    accepted = simulate(only: [], () => {
      tasks.map_index(3, i => {
        ann.post_call(Server.runs.answer(id, set.number, set.codes[i])).status() == 200
      })
    })

    run = run_of(ann, id)
    expect accepted.count(it => it) == 1 and run.warm_up?.is_right == accepted[1]
    expect run.progress == Progress {} and run.trials.is_empty()
  })
}

// ## Through the page

const label = "Warm-up: this one doesn't count"
const both: List<Text> = ["Take my first set", "Warm up first"]
const just_the_run: List<Text> = ["Take my first set"]

fn offers(tab: BrowserTab) -> List<Text> { tab.texts(css(".sniffing button")) }

fn headline(tab: BrowserTab) -> Text { tab.texts(css(".sniffing h2")).join("") }

// The level, the right answers in a row, the misses and the score.
fn figures(tab: BrowserTab) -> List<Text> { tab.texts(css("dt + dd")) }

const at_the_start: List<Text> = ["1 of 3", "0 of 2", "0 of 2", "None"]

test "a chemist warms up, misses, and still has both of her misses" with scenarios, test_tabs {
  play(() => {
    (id, ann) = (open_contest(signed_in("admin"), 8, short_cup), invited_chemist("ann"))
    tab = ann.open_tab("/contests/{id}/run")
    expect offers(tab) == both
    expect tab.texts(css(".how li")).any(rule => rule.starts_with("A warm-up"))
    tab.click("Warm up first")
    shown = tab.texts(css(".sniffing"))
    expect tab.is_visible(label) and shown[0].contains("· Level 1 · 1:100")
    line = ann.open_tab("/contests/{id}").texts(css("tbody td"))
    expect line[..2] == ["–", "ann You"]

    tab.reload()
    expect tab.texts(css(".sniffing")) == shown
    restart()
    tab.reload()
    expect tab.texts(css(".sniffing")) == shown

    _ = lock_in(tab, '-')
    expect headline(tab) == "That wasn't the odd one" and offers(tab) == just_the_run
    expect tab.screen().contains("That was your warm-up, so it doesn't count.")
    expect figures(tab) == at_the_start and tab.count(css(".chart, table")) == 0
    restart()
    tab.reload()
    expect offers(tab) == just_the_run

    expect choose(tab, "-") == ["You stay on level 1."]
    expect choose(tab, "-") == ["Your run has ended. You didn't pass a level twice this time."]
    other_id = open_contest(signed_in("admin"), 2)
    expect offers(ann.open_tab("/contests/{other_id}/run")) == both
  })
}

test "a right warm-up is no part of a pass, or of a path on any screen" with scenarios, test_tabs {
  play(() => {
    (admin, (bo, bo_id)) = (signed_in("admin"), invited("bo"))
    id = open_contest(admin, 8, short_cup)
    tab = bo.open_tab("/contests/{id}/run")
    tab.click("Warm up first")
    _ = lock_in(tab, '+')
    expect headline(tab) == "That was the odd one" and figures(tab) == at_the_start

    expect choose(tab, "+") == ["Get the next one right to pass level 1."]
    expect figures(tab) == ["1 of 3", "1 of 2", "0 of 2", "None"]
    expect choose(tab, "+") == ["You've passed level 1, and go on to level 2."]
    for screen in [tab, admin.open_tab("/contests/{id}/paths/{bo_id}")] {
      expect screen.texts(css("tbody td")).chunks(6).map(cells => "{cells[0]} {cells[5]}")
        == ["2 Right, and passed", "1 Right"]
      expect screen.count(css(".chart .mark")) == 2
    }

    expect admin.open_tab("/contests/{id}/paths").texts(css(".path small"))
      == ["Level 2 · 2 answers · 0 misses"]
  })
}

test "a chemist who starts their run isn't offered a warm-up again" with scenarios, test_tabs {
  play(() => {
    (id, cy) = (open_contest(signed_in("admin"), 8, short_cup), invited_chemist("cy"))
    tab = cy.open_tab("/contests/{id}/run")
    tab.click("Take my first set")
    expect offers(tab) == ["Lock in my answer"] and not tab.is_visible(label)
    _ = lock_in(tab, '-')
    expect offers(tab) == ["Take my next set"] and figures(tab)[2] == "1 of 2"
  })
}

test "a chemist whose warm-up is retired is offered both buttons again" with scenarios, test_tabs {
  play(() => {
    ((sam, _), di) = (invited("sam", :steward), invited_chemist("di"))
    id = open_contest(sam, 8, short_cup)
    n = take_warm_up(di, id).number
    tab = di.open_tab("/contests/{id}/run")
    sam.send(retiring(id, n))
    expect becomes_true(2s, () => headline(tab) == "A steward has retired set {n}")
    expect offers(tab) == both

    tab.click("Take my first set")
    expect not tab.is_visible(label)
    _ = lock_in(tab, '-')
    expect figures(tab)[2] == "1 of 2"
  })
}

test "a chemist who has to wait for a set can still warm up" with scenarios, test_tabs {
  play(() => {
    (admin, ann) = (signed_in("admin"), invited_chemist("ann"))
    id = open_contest(admin, 2, short_cup)
    for n in [1, 2] { admin.send(retiring(id, n)) }

    tab = ann.open_tab("/contests/{id}/run")
    tab.click(both[each(0, 1)])
    expect tab.screen().contains("There's no new set for you at level 1.")
    expect offers(tab).is_empty()
    expect admin.send(Server.watching.stock(id))[0].waiting == ["ann"]

    _ = record_set(admin, id, recipe(1, 3), short_cup.ladder)
    expect becomes_true(2s, () => offers(tab) == both)
    is_warm_up = each(true, false)
    tab.click(if is_warm_up { "Warm up first" } else { "Take my first set" })
    expect tab.is_visible(label) == is_warm_up
  })
}

test "striking a missed warm-up's set gives back no miss, and no warm-up"
    with scenarios, test_tabs {
  play(() => {
    ((sam, _), ann) = (invited("sam", :steward), invited_chemist("ann"))
    id = open_contest(sam, 8, short_cup)
    n = warm_up(ann, id, '-').number
    (tab, bench) = (ann.open_tab("/contests/{id}/run"), sam.open_tab("/contests/{id}/bench"))
    expect bench.texts(css(".chosen"))[n - 1] == "1{n}1 0 1{n}2 0 1{n}3 0"
    for button in ["Strike set {n}", "recorded wrongly"] { bench.click(button) }
    expect bench.texts(css(".effect")) == ["This gives back 0 misses and reopens 0 runs."]
    bench.click("Strike")

    wait(2s)
    expect headline(tab) == "Your last set has been struck" and offers(tab) == just_the_run
    expect not tab.screen().contains("given back") and figures(tab) == at_the_start
    expect ann.send(Server.runs.take_warm_up(id)) fails e and e.message == had_one

    sam.send(Server.stages.close(id, 1))
    expect becomes_true(
      2s,
      () => tab.is_visible("The contest has closed. You didn't pass a level twice this time."),
    )
    expect headline(tab) == "" and offers(tab).is_empty()
  })
}

test "a contest that was saved before warm-ups offers one to just those who haven't started"
    with scenarios, test_tabs {
  play_from(before_warm_ups, () => {
    (bo, cy, ed) = (returning("bo"), returning("cy"), returning("ed"))
    id = contest_named(bo, "Spring Cup").id
    expect bo.send(Server.standings.list(id)).map(it => (copy it.name, it.place, it.is_finished))
      == [("ann", 1, true), ("bo", none, false), ("cy", none, false)]

    bos_tab = bo.open_tab("/contests/{id}/run")
    expect offers(bos_tab) == ["Take my next set"]
    expect figures(bos_tab) == ["1 of 3", "1 of 2", "1 of 2", "None"]
    for chemist in [copy bo, copy cy] {
      expect chemist.send(Server.runs.take_warm_up(id)) fails e and e.message == too_late
    }

    sniff(cy, id, "-")
    expect progress_of(cy, id) == Progress { misses: 1 }

    eds_tab = ed.open_tab("/contests/{id}/run")
    expect offers(eds_tab) == both
    eds_tab.click("Warm up first")
    _ = lock_in(eds_tab, '-')
    expect figures(eds_tab) == at_the_start
  })
}
