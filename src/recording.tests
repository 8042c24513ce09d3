// "Record a set" on a slow network, where a steward goes on while a set is being saved.
import test_tabs { BrowserTab }
import server/scenarios { TestClient, wait }
import ./account { signed_in }
import ./lab { new_contest, spring_cup }
import ./main { play }
import ./sets { Recipe, type_codes }

fn open_dialog(steward: TestClient, id: Str) -> BrowserTab {
  tab = steward.open_tab("/contests/{id}/bench")
  tab.click("Record a set")
  tab
}

pub fn pick_level(tab: BrowserTab, level: Int) {
  tab.type("Dilution level", "Level {level} ({spring_cup.ladder.dilution(level)})")
}

// Records A1, A2 and A3, if the letter is A. The request takes a second.
fn record_slowly(tab: BrowserTab, letter: Str) {
  type_codes(tab, "{letter}1", "{letter}2", "{letter}3")
  tab.set_network(:late_request(1s))
  tab.click("Record set")
}

fn in_words(recipe: Recipe) -> Text {
  "{recipe.level}: {recipe.odd} {recipe.first_match} {recipe.second_match}"
}

fn saved_sets(steward: TestClient, id: Str) -> List<Text> {
  steward.send(Server.sets.list(id)).map(set => in_words(set.recipe))
}

test "the level stays if the next set is begun before the reply" with scenarios, test_tabs {
  pause = each(5s, 0s)
  play(() => {
    admin = signed_in("admin")
    id = new_contest(admin)
    tab = open_dialog(admin, id)
    pick_level(tab, 3)
    record_slowly(tab, "A")
    tab.type("Odd vial's code", "B1")
    wait(pause)
    record_slowly(tab, "B")
    wait(5s)
    record_slowly(tab, "C")
    wait(5s)
    expect saved_sets(admin, id) == ["3: A1 A2 A3", "3: B1 B2 B3", "3: C1 C2 C3"]
    expect tab.value("Dilution level") == "3"
  })
}

test "a level that's picked before the reply is for the next set" with scenarios, test_tabs {
  play(() => {
    admin = signed_in("admin")
    id = new_contest(admin)
    tab = open_dialog(admin, id)
    pick_level(tab, 3)
    record_slowly(tab, "A")
    pick_level(tab, 2)
    wait(5s)
    record_slowly(tab, "B")
    wait(5s)
    expect saved_sets(admin, id) == ["3: A1 A2 A3", "2: B1 B2 B3"]
  })
}
