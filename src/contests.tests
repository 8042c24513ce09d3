import test_tabs { css }
import server/scenarios
import ./helpers/lab { change_setup, new_contest, open_contest, recipe, record_set, spring_cup }
import ./helpers/users { invited, invited_chemist, signed_in }
import ./main { play }
import ./stages

test "a steward sets up a contest, which chemists don't see yet" with scenarios, test_tabs {
  play(() => {
    tab = signed_in("admin").open_tab("/")
    tab.click("New contest")
    tab.type("Name", "Spring Cup")
    tab.type("Material", "Linalool")
    tab.type("Levels", "40")
    tab.click("Create contest")
    expect tab.is_visible("Choose from 2 to 12 levels.")

    tab.type("Levels", "3")
    tab.type("Dilution factor", "10")
    expect tab.texts(css(".dilutions small")) == ["1:100", "1:1,000", "1:10,000"]
    tab.click("Create contest")
    tab.visit("/")
    expect tab.texts(css(".contest h2")) == ["Spring Cup"]
    expect tab.is_visible("3 levels, from 1:100 to 1:10,000")
    expect invited_chemist("ann").open_tab("/").is_visible("No contest has opened yet.")
  })
}

test "the page can show the faintest ladder that a steward can choose" with scenarios, test_tabs {
  play(() => {
    tab = signed_in("admin").open_tab("/new-contest")
    tab.type("Levels", "12")
    tab.type("Level 1 is one part in", "1000000")
    tab.type("Dilution factor", "10")
    expect tab.is_visible("1:100 quadrillion")
  })
}

test "another steward can edit a contest once they've joined it" with scenarios, test_tabs {
  play(() => {
    (id, (sam, _)) = (new_contest(signed_in("admin")), invited("Sam", :steward))
    expect change_setup(sam, id, spring_cup) fails e
      and e.message == "That's only for this contest's stewards."

    tab = sam.open_tab("/")
    for button in ["Spring Cup", "Help steward", "Join", "Edit"] { tab.click(button) }
    tab.type("Material", "Vanillin")
    tab.click("Save")
    expect tab.is_visible("Vanillin · Stewarded by Admin, Sam")
  })
}

test "a steward discards a contest that hasn't opened" with scenarios, test_tabs {
  play(() => {
    admin = signed_in("admin")
    tab = admin.open_tab("/contests/{new_contest(admin)}/edit")
    tab.click("Discard contest")
    tab.click("Discard")
    expect tab.address() == "/" and admin.send(Server.contests.list()).is_empty()
  })
}

test "discarding a contest doesn't lose a set that has just been recorded"
    with scenarios, test_tabs {
  play(() => {
    admin = signed_in("admin")
    id = new_contest(admin)
    tab = admin.open_tab("/contests/{id}/edit")
    tab.click("Discard contest")
    _ = record_set(admin, id, recipe(1, 1))
    tab.click("Discard")
    expect admin.send(Server.contests.list()).size == 1

    tab.click("Discard contest")
    expect tab.is_visible("Discard Spring Cup and its 1 set?")
  })
}

test "a chemist can't create a contest, or find one that's being prepared" with scenarios {
  play(() => {
    (id, ann) = (new_contest(signed_in("admin")), invited_chemist("ann"))
    expect ann.send(Server.contests.create(spring_cup)) fails e and e.kind is :forbidden
    expect ann.send(Server.contests.one(id)) fails e and e.kind is :not_found
    expect ann.send(Server.contests.join_stewards(id)) fails e and e.kind is :forbidden
  })
}

test "an open contest's material can be mended, but not once it has closed"
    with scenarios, test_tabs {
  play(() => {
    (admin, (sam, _)) = (signed_in("admin"), invited("sam", :steward))
    id = open_contest(admin, 2, Setup { ..spring_cup, material: "Linalol" })
    sam.send(Server.contests.join_stewards(id))
    tab = admin.open_tab("/contests/{id}/edit")
    tab.type("Material", "Linalool")
    tab.click("Save")
    expect admin.send(Server.contests.one(id)).setup == spring_cup

    // The save arrives just after the other steward has closed the contest.
    tab.click("Edit")
    tab.type("Material", "Geraniol")
    tab.set_network(:late_request(1s))
    tab.click("Save")
    sam.send(Server.stages.close(id, 0))
    scenarios.wait(5s)
    expect admin.send(Server.contests.one(id)).setup == spring_cup
    expect tab.screen().contains("This contest has closed.")
  })
}

test "a closed contest's description is neither changed nor offered for editing"
    with scenarios, test_tabs {
  play(() => {
    admin = signed_in("admin")
    id = open_contest(admin, 2)
    admin.send(Server.stages.close(id, 0))
    for relabeled in [
      Setup { ..spring_cup, title: "Summer Cup" },
      Setup { ..spring_cup, material: "Geraniol" },
      Setup { ..spring_cup, briefing: "Blindfolded" },
    ] {
      expect change_setup(admin, id, relabeled) fails e and e.message == "This contest has closed."
    }

    tab = admin.open_tab("/contests/{id}/bench")
    expect not tab.is_visible("Edit")
    tab.visit("/contests/{id}/edit")
    expect tab.is_visible("This contest has closed.") and not tab.is_visible("Save")
  })
}
