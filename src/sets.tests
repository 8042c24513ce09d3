import test_tabs { BrowserTab, css }
import server/scenarios { becomes_true, wait }
import ./contests { Setup }
import ./helpers/lab {
  change_setup, fainter_cup, keep_one_set, new_contest, open_contest, recipe, record_set, retiring,
  short_cup, spring_cup, take_set,
}
import ./helpers/pages { pick_level, type_codes }
import ./helpers/users { invited, invited_chemist, signed_in }
import ./main { play }
import ./planning
import ../share/ladder { Ladder }

test "a set needs one of the contest's levels, and three codes of its own" with scenarios {
  play(() => {
    admin = signed_in("admin")
    id = new_contest(admin)
    first = Recipe { odd: " k7 ", first_match: "z9", second_match: "204" }
    expect record_set(admin, id, first) == 1

    mistakes = [
      (Recipe { ..recipe(1, 1), odd: "Z9" }, "Z9 is already on another vial."),
      (
        Recipe { odd: "a1", first_match: "A1", second_match: "A2" },
        "A1 is already on another vial.",
      ),
      (Recipe { ..recipe(1, 1), first_match: "" }, "Use up to six letters or digits."),
      (Recipe { ..recipe(1, 1), second_match: "1 2" }, "Use up to six letters or digits."),
      (recipe(4, 1), "This contest has 3 levels."),
    ]

    for (mistake, message) in mistakes {
      expect record_set(admin, id, mistake) fails e and e.message == message
    }

    expect admin.send(Server.sets.list(id)).map(set => set.recipe)
      == [Recipe { odd: "K7", first_match: "204", second_match: "Z9" }]
  })
}

test "a code has up to six characters, and stays taken once its set is retired" with scenarios {
  play(() => {
    admin = signed_in("admin")
    id = open_contest(admin, 6, short_cup)
    typed = Recipe { odd: "abc123", first_match: "X1", second_match: "X2" }
    number = record_set(admin, id, typed, short_cup.ladder)
    saved = copy admin.send(Server.sets.list(id))[number - 1].recipe
    expect saved == Recipe { ..typed, odd: "ABC123" }

    too_long = Recipe { odd: "ABC1234", first_match: "Y1", second_match: "Y2" }
    expect record_set(admin, id, too_long, short_cup.ladder) fails e
      and e.message == "Use up to six letters or digits."

    admin.send(retiring(id, number, shown: saved))
    expect record_set(admin, id, Recipe { ..too_long, odd: "abc123" }, short_cup.ladder) fails e
      and e.message == "ABC123 is already on another vial."
  })
}

test "a steward who hasn't joined a contest can't see or touch its sets" with scenarios {
  play(() => {
    ((sam, _), admin) = (invited("sam", :steward), signed_in("admin"))
    (id, first) = (new_contest(sam), recipe(1, 1))
    _ = record_set(sam, id, first)
    expect admin.send(Server.sets.list(id)) fails e and e.kind is :forbidden
    expect record_set(admin, id, recipe(1, 2)) fails e and e.kind is :forbidden
    expect admin.send(Server.sets.correct(id, 1, :ready, Edit.of(first, first))) fails e
      and e.kind is :forbidden
    expect admin.send(retiring(id, 1, shown: first)) fails e and e.kind is :forbidden
  })
}

test "a level can't be dropped while it has sets" with scenarios {
  play(() => {
    admin = signed_in("admin")
    id = new_contest(admin)
    _ = record_set(admin, id, recipe(3, 1))
    shortening = Edit.of(spring_cup, Setup { ..spring_cup, ladder: Ladder { levels: 2 } })
    expect admin.send(Server.contests.change(id, shortening)) fails e
      and e.message == "Retire the sets beyond level 2 first."
    admin.send(retiring(id, 1, shown: recipe(3, 1)))
    expect admin.send(Server.contests.change(id, shortening)).ladder.levels == 2
  })
}

test "a set that was poured at 1:100 doesn't become 1:5,000" with scenarios {
  play(() => {
    admin = signed_in("admin")
    id = new_contest(admin)
    _ = record_set(admin, id, recipe(1, 1))
    _ = admin.send(Server.planning.fill(id, 1))
    expect change_setup(admin, id, fainter_cup) fails e
      and e.message == "Some sets have been poured at the old dilutions. Retire them first."

    // The sets that are only planned don't stand in the way.
    admin.send(retiring(id, 1))
    expect change_setup(admin, id, fainter_cup) == fainter_cup
  })
}

test "a steward records two sets, corrects one and retires the other" with scenarios, test_tabs {
  play(() => {
    admin = signed_in("admin")
    tab = admin.open_tab("/contests/{new_contest(admin)}/bench")
    tab.click("Record a set")
    tab.type("Dilution level", "Level 2 (1:1,000)")
    type_codes(tab, "517", "902", "133")
    tab.click("Record set")
    type_codes(tab, "640", "517", "288")
    tab.click("Record set")
    expect tab.texts(css(".field-error")) == ["517 is already on another vial."]
    type_codes(tab, "640", "518", "288")
    for button in ["Record set", "Done", "Retire set 1", "Retire", "Correct set 2"] {
      tab.click(button)
    }

    type_codes(tab, "288", "518", "640")
    tab.click("Save")
    expect tab.texts(css("tbody td")) == [
      "Set 1", "2 (1:1,000)", "517", "133 902", "133 0 517 0 902 0", "Retired", "0", "",
      "Set 2", "2 (1:1,000)", "288", "518 640", "288 0 518 0 640 0", "Ready", "0", "",
    ]
  })
}

test "a correction is refused if its set is handed out meanwhile" with scenarios, test_tabs {
  play(() => {
    admin = signed_in("admin")
    id = open_contest(admin, 6, short_cup)
    keep_one_set(admin, id, 1)
    tab = admin.open_tab("/contests/{id}/bench")
    tab.click("Correct set 1")
    pick_level(tab, 3)
    expect take_set(invited_chemist("ann"), id).number == 1
    wait(each(0s, 3s))
    tab.click("Save")
    expect tab.texts(css("dialog .form-error"))
      == ["Set 1 has been handed out, so it can only be retired or struck."]
    expect admin.send(Server.sets.list(id))[0].recipe == recipe(1, 1)
  })
}

test "a correction's dialog closes if someone else retires its set" with scenarios, test_tabs {
  play(() => {
    (admin, (sam, _)) = (signed_in("admin"), invited("sam", :steward))
    id = open_contest(sam, 6, short_cup)
    admin.send(Server.contests.join_stewards(id))
    tab = sam.open_tab("/contests/{id}/bench")
    tab.click("Correct set 1")
    pick_level(tab, 3)
    expect tab.count(css("dialog")) == 1
    admin.send(retiring(id, 1))
    expect becomes_true(2s, () => tab.count(css("dialog")) == 0)
  })
}
