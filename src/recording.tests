// "Record a set" on a slow network, where a steward goes on while a set is being saved.
import calls { Edit }
import test_server { NetworkMode }
import test_tabs { BrowserTab, css }
import server/scenarios { TestClient, wait }
import ./helpers/lab { change_setup, fainter_cup, new_contest, open_contest, record_set, short_cup }
import ./helpers/pages { pick_level, type_codes }
import ./helpers/users { signed_in }
import ./main { play }
import ./sets { Recipe }
import ./stages

fn open_dialog(steward: TestClient, id: Str) -> BrowserTab {
  tab = steward.open_tab("/contests/{id}/bench")
  tab.click("Record a set")
  tab
}

// Records A1, A2 and A3, if the letter is A.
fn record(tab: BrowserTab, letter: Str) {
  type_codes(tab, "{letter}1", "{letter}2", "{letter}3")
  tab.click("Record set")
}

fn record_slowly(tab: BrowserTab, letter: Str) {
  tab.set_network(:late_request(1s))
  record(tab, letter)
}

fn in_words(recipe: Recipe) -> Text {
  "{recipe.level}: {recipe.odd} {recipe.first_match} {recipe.second_match}"
}

fn saved_sets(steward: TestClient, id: Str) -> List<Text> {
  steward.send(Server.sets.list(id)).map(set => in_words(set.recipe))
}

test "the level stays if the next set is begun before the reply" with scenarios, test_tabs {
  pause = each(5s, 0s)
  play(() => {
    admin = signed_in("admin")
    id = new_contest(admin)
    tab = open_dialog(admin, id)
    pick_level(tab, 3)
    record_slowly(tab, "A")
    tab.type("Odd vial's code", "B1")
    wait(pause)
    record_slowly(tab, "B")
    wait(5s)
    record_slowly(tab, "C")
    wait(5s)
    expect saved_sets(admin, id) == ["3: A1 A2 A3", "3: B1 B2 B3", "3: C1 C2 C3"]
    expect tab.value("Dilution level") == "3"
  })
}

test "a level that's picked before the reply is for the next set" with scenarios, test_tabs {
  play(() => {
    admin = signed_in("admin")
    id = new_contest(admin)
    tab = open_dialog(admin, id)
    pick_level(tab, 3)
    record_slowly(tab, "A")
    pick_level(tab, 2)
    wait(5s)
    record_slowly(tab, "B")
    wait(5s)
    expect saved_sets(admin, id) == ["3: A1 A2 A3", "2: B1 B2 B3"]
  })
}

const code_fields: [Str] = ["Odd vial's code", "First matching vial", "Second matching vial"]

fn on_screen(tab: BrowserTab) -> List<Text> {
  [tab.value("Dilution level")] + code_fields.map(field => tab.value(field))
}

type Step = next_level | type_a_code | finish_the_set | pause

// A level 3 set is on its way. The steward takes any two steps, and then finishes another set.
test "the dialog shows and saves just what its steward entered, whenever the replies come"
    with scenarios, test_tabs {
  set_time_limit(5m)
  lag: NetworkMode = each(:late_request(1s), :late_reply(1s), :lost_request(1), :lost_reply(1))
  (first, second) = (Step.all[each(0..Step.all.size)], Step.all[each(0..Step.all.size)])
  steps: [Step] = [:next_level, :next_level, :finish_the_set, first, second, :finish_the_set]
  play(() => {
    admin = signed_in("admin")
    id = new_contest(admin)
    tab = open_dialog(admin, id)
    var level = 1, codes = List<Text>(), pressed = List<Text>()
    for step in steps {
      match step {
        :next_level => {
          level = level % 3 + 1
          pick_level(tab, level)
        }
        :type_a_code => type_next_code(tab, edit codes, pressed.size)
        :finish_the_set => {
          while codes.size < 3 { type_next_code(tab, edit codes, pressed.size) }
          tab.set_network(lag, optional: true)
          tab.click("Record set")
          pressed.push("{level}: {codes.join(" ")}")
          codes.clear()
        }
        :pause => wait(3s)
      }

      expect on_screen(tab)[..1 + codes.size] == ["{level}"] + codes
    }

    wait(10s)
    expect saved_sets(admin, id) == pressed
    expect on_screen(tab) == ["{level}", "", "", ""]
  })
}

fn type_next_code(tab: BrowserTab, edit codes: List<Text>, sets_so_far: Int) {
  code: Text = "{sets_so_far}{codes.size}"
  tab.type(code_fields[codes.size], code)
  codes.push(code)
}

test "a refused set is put back in the form, and can be mended" with scenarios, test_tabs {
  play(() => {
    admin = signed_in("admin")
    id = new_contest(admin)
    _ = record_set(admin, id, Recipe { odd: "A2", first_match: "X", second_match: "Y" })
    tab = open_dialog(admin, id)
    pick_level(tab, 3)
    record_slowly(tab, "A")
    wait(5s)
    expect on_screen(tab) == ["3", "A1", "A2", "A3"] and tab.is_focused("First matching vial")
    expect tab.texts(css(".field-error")) == ["A2 is already on another vial."]

    tab.type("First matching vial", "A4")
    tab.click("Record set")
    expect saved_sets(admin, id) == ["1: A2 X Y", "3: A1 A3 A4"]
    expect on_screen(tab) == ["3", "", "", ""] and tab.count(css(".field-error")) == 0
  })
}

test "a set is put back in the form if the contest closes while it's on its way"
    with scenarios, test_tabs {
  play(() => {
    admin = signed_in("admin")
    id = open_contest(admin, 6, short_cup)
    (tab, before) = (open_dialog(admin, id), saved_sets(admin, id))
    pick_level(tab, 2)
    record_slowly(tab, "A")
    admin.send(Server.stages.close(id, 0))
    wait(5s)
    expect saved_sets(admin, id) == before
    expect on_screen(tab) == ["2", "A1", "A2", "A3"]
    expect tab.texts(css("dialog .form-error")) == ["This contest has closed."]
  })
}

test "a refused set is named if its steward has gone on, and what they entered stays"
    with scenarios, test_tabs {
  (level, odd) = each((3, "B1"), (2, ""))
  play(() => {
    admin = signed_in("admin")
    id = new_contest(admin)
    _ = record_set(admin, id, Recipe { odd: "A2", first_match: "X", second_match: "Y" })
    tab = open_dialog(admin, id)
    pick_level(tab, 3)
    record_slowly(tab, "A")
    pick_level(tab, level)
    tab.type("Odd vial's code", odd)
    wait(5s)
    expect on_screen(tab) == ["{level}", odd, "", ""]

    record_slowly(tab, "B")
    wait(20s)
    expect saved_sets(admin, id) == ["1: A2 X Y", "{level}: B1 B2 B3"]
    expect tab.is_visible(
      "A1, A2 and A3, at level 3, weren't recorded. A2 is already on another vial."
    )
  })
}

test "sets that are on their way are saved after Done, or else named" with scenarios, test_tabs {
  play(() => {
    admin = signed_in("admin")
    id = new_contest(admin)
    tab = open_dialog(admin, id)
    record_slowly(tab, "A")
    for letter in ["B", "A"] { record(tab, letter) }
    tab.click("Done")
    wait(20s)
    expect saved_sets(admin, id) == ["1: A1 A2 A3", "1: B1 B2 B3"]
    expect tab.screen().contains("A1, A2 and A3, at level 1, weren't recorded. A1 is already")
  })
}

test "sets that an outage stops are all accounted for" with scenarios, test_tabs {
  play(() => {
    admin = signed_in("admin")
    id = new_contest(admin)
    tab = open_dialog(admin, id)
    tab.set_network(:offline)
    for letter in ["A", "B"] { record(tab, letter) }
    wait(2m)
    tab.set_network(:ok)
    wait(10s)
    expect on_screen(tab) == ["1", "A1", "A2", "A3"]
    expect tab.screen().contains("B1, B2 and B3, at level 1, weren't recorded.")
    tab.click("Record set")
    expect saved_sets(admin, id) == ["1: A1 A2 A3"]
  })
}

test "a set that's stopped by a new dilution is saved at the next press" with scenarios, test_tabs {
  pause = each(0s, 5s)
  play(() => {
    admin = signed_in("admin")
    id = new_contest(admin)
    tab = open_dialog(admin, id)
    _ = change_setup(admin, id, fainter_cup)
    wait(pause)
    record(tab, "A")
    expect saved_sets(admin, id).is_empty() and tab.has_text(css(".form-error"), "has changed")
    wait(1s)
    tab.click("Record set")
    expect saved_sets(admin, id) == ["1: A1 A2 A3"]
  })
}
