// This follows "Try a small contest" in README.md, step by step, so change the two together.
import test_tabs { css, open_tab }
import server/scenarios { checkpoint }
import ./helpers/pages { choose, pick_level, sign_in_by_form, standings_on, type_codes }
import ./helpers/users { mailed_code }
import ./main { play }

test "the contest in README.md ends with the standings that it shows" with scenarios, test_tabs {
  play(() => {
    (steward, since) = (open_tab("/"), checkpoint())
    sign_in_by_form(steward, "admin", "a-password")

    steward.click("People")
    steward.type("Their name", "Ann")
    steward.type("Their email", "ann@example.com")
    steward.click("Invite")

    for button in ["Contests", "New contest"] { steward.click(button) }
    steward.type("Name", "Spring Cup")
    steward.type("Material", "Linalool")
    steward.type("Levels", "2")
    steward.type("Dilution factor", "10")
    steward.type("Misses that end a run", "2")
    steward.click("Create contest")

    steward.click("Record a set")
    for (level, nth) in [(1, 1), (1, 2), (1, 3), (1, 4), (2, 1), (2, 2)] {
      pick_level(steward, level)
      type_codes(steward, "{level}{nth}2", "{level}{nth}1", "{level}{nth}3")
      steward.click("Record set")
    }

    for button in ["Done", "Open contest", "Open it"] { steward.click(button) }

    ann = open_tab("/reset#{mailed_code("ann", since)}", browser: "private")
    ann.type("Password", "8-letter")
    for button in ["Set password", "Sign in with it"] { ann.click(button) }
    sign_in_by_form(ann, "ann", "8-letter")
    ann.click("Spring Cup")

    expect choose(ann, "++") == ["You've passed level 1, and go on to level 2."]
    expect choose(ann, "-") == ["You go back to level 1."]
    expect choose(ann, "++") == ["You've passed level 1, and go on to level 2."]

    for (tab, name) in [(copy ann, "Ann You"), (copy steward, "Ann")] {
      tab.click("Standings")
      expect tab.texts(css(".podium b")) == ["Ann"]
      expect standings_on(tab) == ["1|{name}|1 (1:100)|1 (1:100)||Still going"]
    }

    steward.click("Paths")
    expect steward.texts(css(".path small")) == ["Level 2 · 5 answers · 1 miss"]
    for button in ["Close contest", "Close it", "Standings"] { steward.click(button) }
    expect steward.is_visible("Final standings")
  })
}
