import test_tabs { css }
import server/scenarios { becomes_true }
import ./helpers/lab { open_contest, short_cup, sniff }
import ./helpers/pages { standings_on }
import ./helpers/users { invited_chemist, rename, signed_in }
import ./main { play }
import ./stages

test "chemists are ranked by the faintest level that they've passed twice"
    with scenarios, test_tabs {
  play(() => {
    (id, ed) = (open_contest(signed_in("admin")), invited_chemist("ed"))
    sniff(invited_chemist("al"), id, "---")

    // Bo has gone furthest, but has passed nothing twice.
    sniff(invited_chemist("bo"), id, "++++++")
    sniff(invited_chemist("cy"), id, "++-++")

    // Di has Cy's score, and has also passed level 2 once.
    sniff(invited_chemist("di"), id, "++-++++")
    sniff(ed, id, "++++-++")
    sniff(invited_chemist("flo"), id, "-++++-++-")  // Flo ties with Ed, since misses don't count.

    tab = ed.open_tab("/contests/{id}/run")
    tab.click("Standings")
    expect standings_on(tab) == [
      "1|ed You|2 (1:1,000)|2 (1:1,000)||Still going",
      "1|flo|2 (1:1,000)|2 (1:1,000)||Finished",
      "3|di|1 (1:100)|2 (1:1,000)||Still going",
      "4|cy|1 (1:100)|1 (1:100)||Still going",
      "–|bo|–|3 (1:10,000)||Still going",
      "–|al|–|–||Finished",
    ]
    expect tab.count(css("td .twice")) == 6 and tab.count(css("td .once")) == 4
    expect tab.texts(css(".podium b")) == ["ed, flo", "di"]
    expect tab.texts(css(".podium small")) == ["Level 2 · 1:1,000", "Level 1 · 1:100"]
    expect tab.texts(css(".plinth")) == ["1", "3"]  // After a tie for first, nobody is second.
  })
}

test "the standings start empty, and follow the contest as it goes" with scenarios, test_tabs {
  play(() => {
    admin = signed_in("admin")
    id = open_contest(admin)
    tab = invited_chemist("ann").open_tab("/contests/{id}")
    expect tab.screen().contains("Nobody has taken a set yet.") and tab.count(css(".podium")) == 0
    sniff(invited_chemist("bo"), id, "++-++")
    expect becomes_true(2s, () => tab.texts(css(".podium b")) == ["bo"])
    expect tab.texts(css(".plinth")) == ["1"]
    admin.send(Server.stages.close(id, 1))
    expect becomes_true(
      2s,
      () => tab.is_visible("Final standings") and tab.is_visible("Unfinished"),
    )
  })
}

test "a contest's card has its turnout and its winners" with scenarios, test_tabs {
  play(() => {
    admin = signed_in("admin")
    (id, _) = (open_contest(admin), open_contest(admin, 2))
    for (name, answers) in [("al", "++-++--"), ("bo", "++"), ("cy", "++-++")] {
      sniff(invited_chemist(name), id, answers)
    }

    tab = admin.open_tab("/")
    expect tab.texts(css(".turnout span")) == ["0 chemists", "3 chemists", "Led by al, cy"]
    tab.visit("/contests/{id}")
    tab.click("Close contest")
    expect tab.screen().contains("2 runs are unfinished.")
    for button in ["Close it", "Contests"] { tab.click(button) }
    expect tab.is_visible("Won by al, cy")
  })
}

test "a chemist who never missed can lose at the close, to a winner who is then renamed"
    with scenarios, test_tabs {
  play(() => {
    (admin, ann, bo) = (signed_in("admin"), invited_chemist("Ann"), invited_chemist("Bo"))
    id = open_contest(admin, 6, short_cup)
    sniff(ann, id, "+++++++")
    sniff(bo, id, "++-++")
    admin.send(Server.stages.close(id, 2))
    (tab, home) = (admin.open_tab("/contests/{id}"), admin.open_tab("/"))
    anns_line = "–|Ann|–|3 (1:10,000)||Unfinished"
    expect standings_on(tab) == ["1|Bo|1 (1:100)|1 (1:100)||Unfinished", anns_line]
    expect home.is_visible("Won by Bo")

    _ = rename(bo, "Bo Lee")
    expect becomes_true(2s, () => home.is_visible("Won by Bo Lee"))
    expect tab.is_visible("Final standings")
    expect standings_on(tab) == ["1|Bo Lee|1 (1:100)|1 (1:100)||Unfinished", anns_line]
  })
}
