import calls { Edit }
import test_tabs
import server/scenarios
import ../share/ladder { Ladder }
import ./helpers/lab {
  change_setup, new_contest, open_contest, recipe, record_set, sniff, spring_cup,
}
import ./helpers/users { invited_chemist, signed_in }
import ./main { play }
import ./sets { Recipe }
import ./planning
import ./contests

test "a contest opens once each level has two sets ready, and then closes"
    with scenarios, test_tabs {
  play(() => {
    admin = signed_in("admin")
    id = new_contest(admin)
    for (level, nth) in [(1, 1), (1, 2), (2, 1), (3, 1), (3, 2)] {
      _ = record_set(admin, id, recipe(level, nth))
    }

    _ = admin.send(Server.planning.fill(id, 2))  // A planned set doesn't count.
    (tab, anns_tab) = (admin.open_tab("/contests/{id}/bench"), invited_chemist("ann").open_tab("/"))
    tab.click("Open contest")
    tab.click("Open it")
    expect tab.screen().contains("Level 2 needs two sets ready before the contest can open.")

    _ = record_set(admin, id, Recipe { level: 2, odd: "A", first_match: "B", second_match: "C" })

    tab.click("Open contest")
    tab.click("Open it")
    expect scenarios.becomes_true(2s, () => anns_tab.is_visible("Open"))

    tab.click("Close contest")
    tab.click("Close it")
    expect scenarios.becomes_true(2s, () => anns_tab.is_visible("Closed"))
  })
}

test "an opened contest keeps its ladder, and a closed one stays as it is" with scenarios {
  play(() => {
    admin = signed_in("admin")
    expect admin.send(Server.stages.close(new_contest(admin), 0)) fails e and e.kind is :invalid

    id = open_contest(admin)
    kinder = Setup { ..spring_cup, ladder: Ladder { ..spring_cup.ladder, miss_limit: 9 } }
    expect change_setup(admin, id, kinder) fails e and e.kind is :invalid
    contents = contests.Contents { setup: spring_cup, set_count: 18 }
    expect admin.send(Server.contests.discard(id, Seen.of(contents))) fails e and e.kind is :invalid
    expect invited_chemist("ann").send(Server.stages.close(id, 0)) fails e and e.kind is :forbidden

    admin.send(Server.stages.close(id, 0))
    expect admin.send(Server.stages.open(id, Seen.of(spring_cup))) fails e
      and e.message == "This contest has closed."
    expect record_set(admin, id, recipe(1, 9)) fails e and e.message == "This contest has closed."
  })
}

test "closing doesn't end more runs than the steward was told it would" with scenarios, test_tabs {
  play(() => {
    (admin, ann) = (signed_in("admin"), invited_chemist("ann"))
    id = open_contest(admin)
    tab = admin.open_tab("/contests/{id}")
    tab.click("Close contest")
    expect tab.screen().contains("0 runs are unfinished.")
    sniff(ann, id, "+")
    tab.click("Close it")
    expect admin.send(Server.contests.one(id)).stage == :open
    expect tab.screen()
      .contains("A run has just started or reopened, so the contest is still open.")

    // A run that ends meanwhile is no reason to ask again.
    tab.click("Close contest")
    expect tab.screen().contains("1 run is unfinished.")
    sniff(ann, id, "---")
    tab.click("Close it")
    expect admin.send(Server.contests.one(id)).stage == :closed
  })
}
