import test_tabs { css }
import server/scenarios
import ../share/ladder { Ladder }
import ./contests { Setup }
import ./helpers/lab {
  change_setup, fainter_cup, new_contest, recipe, record_set, retiring, seen_batch, spring_cup,
  with_miss_limit,
}
import ./helpers/users { signed_in }
import ./main { play }

test "a steward plans the missing sets, and pours one level" with scenarios, test_tabs {
  play(() => {
    admin = signed_in("admin")
    id = new_contest(admin)
    _ = record_set(admin, id, recipe(1, 1))
    tab = admin.open_tab("/contests/{id}/bench")
    tab.click("Plan sets")
    tab.type("Sets at each level", "2")
    tab.click("Draw codes")

    planned = admin.send(Server.sets.list(id)).filter(set => set.status is :planned)
    expect planned.map(set => Int(set.recipe.level)) == [1, 2, 2, 3, 3]
    expect tab.texts(css("li.odd .tag")) == planned.map(set => copy set.recipe.odd)
    expect Set.of(tab.texts(css(".tag"))).size == 15

    for button in ["Mark level 2 as poured", "Mark as poured"] { tab.click(button) }
    expect admin.send(Server.sets.list(id)).map(set => set.status)
      == [:ready, :planned, :ready, :ready, :planned, :planned]
  })
}

test "the plan suggests more sets where few misses are allowed" with scenarios, test_tabs {
  (miss_limit, suggested) = each((2, "6"), (3, "8"), (4, "8"), (5, "10"), (10, "20"))
  play(() => {
    admin = signed_in("admin")
    tab = admin.open_tab("/contests/{new_contest(admin, with_miss_limit(miss_limit))}/bench")
    tab.click("Plan sets")
    expect tab.value("Sets at each level") == suggested
  })
}

test "the sheet says what to pour at each level, and its labels don't" with scenarios, test_tabs {
  play(() => {
    admin = signed_in("admin")
    id = new_contest(admin)
    _ = admin.send(Server.planning.fill(id, 1))
    tab = admin.open_tab("/contests/{id}/pouring")
    expect tab.texts(css(".pour")) == ["1:100", "1:1,000", "1:10,000"].map(dilution => {
      "The odd vial gets Linalool at {dilution}. The other two get solvent alone."
    })

    expect tab.texts(css(".tag")).map(label => label.size) == List.filled(9, 3)
  })
}

test "a set that was planned after the sheet was read isn't marked as poured" with scenarios {
  play(() => {
    admin = signed_in("admin")
    id = new_contest(admin)
    expect admin.send(Server.planning.fill(id, 1)) == 3
    batch = seen_batch(admin, id, 1)
    expect admin.send(Server.planning.fill(id, 1)) fails e and e.field == "per_level"
    expect admin.send(Server.planning.fill(id, 2)) == 3
    expect admin.send(Server.planning.mark_poured(id, 1, batch)) fails e
      and e.code == "changed_elsewhere"
  })
}

test "a level that was poured at 1:100 isn't marked as poured at 1:5,000"
    with scenarios, test_tabs {
  play(() => {
    admin = signed_in("admin")
    id = new_contest(admin)
    _ = admin.send(Server.planning.fill(id, 1))
    tab = admin.open_tab("/contests/{id}/pouring")
    _ = change_setup(admin, id, fainter_cup)
    for button in ["Mark level 1 as poured", "Mark as poured"] { tab.click(button) }
    expect admin.send(Server.sets.list(id))[0].status == :planned
  })
}

test "a planned set that's been retired stays so, whether it's poured or corrected" with scenarios {
  play(() => {
    admin = signed_in("admin")
    id = new_contest(admin)
    _ = admin.send(Server.planning.fill(id, 2))
    batch = seen_batch(admin, id, 1)
    first = copy batch.value.sets[0].recipe
    admin.send(retiring(id, 1, shown: first, begun_as: :planned))

    expect admin.send(Server.planning.mark_poured(id, 1, batch)) fails e
      and e.code == "changed_elsewhere"
    what_is_left = Batch { ..batch.value, sets: batch.value.sets.filter(set => set.number == 2) }
    admin.send(Server.planning.mark_poured(id, 1, Seen.of(what_is_left)))
    _ = admin.send(Server.sets.correct(id, 1, :retired, calls.Edit.of(first, first)))
    expect admin.send(Server.sets.list(id))[..2].map(set => set.status) == [:retired, :ready]
  })
}

test "the largest plan uses every code, and the odd vial comes in any position" with scenarios {
  play(() => {
    admin = signed_in("admin")
    id = admin.send(Server.contests.create(Setup { ..spring_cup, ladder: Ladder { levels: 12 } }))
    expect admin.send(Server.planning.fill(id, 25)) == 300

    recipes = admin.send(Server.sets.list(id)).map(set => copy set.recipe)
    expect 50 < recipes.count(it => it.odd < it.first_match) < 150
    expect 50 < recipes.count(it => it.odd > it.second_match) < 150

    one_more = Recipe { odd: "A", first_match: "B", second_match: "C" }
    expect record_set(admin, id, one_more, Ladder { levels: 12 }) fails e
      and e.message == "A contest can't have more than 300 sets."
  })
}

test "a spilled set can be replaced in the largest plan" with scenarios {
  play(() => {
    (admin, ladder) = (signed_in("admin"), Ladder { levels: 12 })
    id = admin.send(Server.contests.create(Setup { ..spring_cup, ladder }))
    _ = admin.send(Server.planning.fill(id, 25))
    admin.send(
      retiring(id, 1, shown: admin.send(Server.sets.list(id))[0].recipe, begun_as: :planned)
    )

    expect admin.send(Server.planning.fill(id, 25)) fails e
      and e.message == "Too few three-digit codes are left. Record sets with codes of your own."

    replacement = Recipe { odd: "A", first_match: "B", second_match: "C" }
    expect record_set(admin, id, replacement, ladder) == 301
  })
}

type Restocking = retire_planned | retire_newest | record

test "a set is refused for lack of room just while 300 aren't retired" (steps: [Restocking; 12])
    with scenarios {
  set_time_limit(5m)
  play(() => {
    (admin, ladder) = (signed_in("admin"), Ladder { levels: 12 })
    id = admin.send(Server.contests.create(Setup { ..spring_cup, ladder }))
    _ = admin.send(Server.planning.fill(id, 25))
    var in_use =
      admin.send(Server.sets.list(id)).map(set => (set.number, set.status, copy set.recipe))
    for i, step in steps {
      fresh = Recipe { level: 1 + i % 12, odd: "A{i}", first_match: "B{i}", second_match: "C{i}" }
      if step is not :record {
        (number, status, seen) =
          in_use.remove(if step is :retire_planned { 0 } else { in_use.size - 1 })
        admin.send(retiring(id, number, shown: seen, begun_as: status))
      } else if in_use.size < 300 {
        in_use.push((record_set(admin, id, fresh, ladder), :ready, fresh))
      } else {
        expect record_set(admin, id, fresh, ladder) fails e and e.message.contains("300 sets")
      }
    }
  })
}

test "sets sort by level as numbers do, with 12 after 9" with scenarios, test_tabs {
  play(() => {
    admin = signed_in("admin")
    id = admin.send(Server.contests.create(Setup { ..spring_cup, ladder: Ladder { levels: 12 } }))
    _ = admin.send(Server.planning.fill(id, 1))
    tab = admin.open_tab("/contests/{id}/bench")
    tab.click(css("th button", text: "Level"))
    expect tab.texts(css("td b")) == List.filled_by(12, i => "Set {i + 1}")
  })
}
