// Two stewards at work on one plan.
import calls { Edit, Seen }
import test_tabs { BrowserTab, css }
import server/scenarios { TestClient, wait }
import ./helpers/lab { change_setup, fainter_cup, mark_poured, new_contest, retiring, spring_cup }
import ./helpers/pages { pick_level, type_codes }
import ./helpers/users { invited }
import ./main { play }
import ./planning
import ./sets { Recipe, SetStatus }
import ./contests { Setup }

// Returns Sam, Sue and their contest, whose sets 1, 2 and 3 are planned at levels 1, 2 and 3.
fn planned_contest() -> (TestClient, TestClient, Text) {
  ((sam, _), (sue, _)) = (invited("sam", :steward), invited("sue", :steward))
  id = new_contest(sam)
  sue.send(Server.contests.join_stewards(id))
  _ = sam.send(Server.planning.fill(id, 1))
  (sam, sue, id)
}

fn saved(steward: TestClient, id: Str, number: Int) -> (SetStatus, Recipe) {
  set = copy steward.send(Server.sets.list(id))[number - 1]
  (set.status, set.recipe)
}

// How far Sam has got when Sue marks the level as poured.
type Timing = screen_catches_up | screen_is_behind | request_on_its_way

fn press_as_sue_pours(tab: BrowserTab, button: Str, timing: Timing, sue: TestClient, id: Str) {
  if timing is :request_on_its_way {
    tab.set_network(:late_request(1s))
    tab.click(button)
  }

  mark_poured(sue, id, 1)
  if timing is :screen_is_behind {
    expect tab.texts(css("td .status"))[0] == "Planned"
  } else {
    wait(3s)
  }

  if timing is not :request_on_its_way { tab.click(button) }
}

const was_poured = "Set 1 has been poured since you began, so nothing was saved."

test "a change to a plan isn't saved once the set has been poured" with scenarios, test_tabs {
  (timing, swaps_vials) = (Timing.all[each(0..Timing.all.size)], each(false, true))
  play(() => {
    (sam, sue, id) = planned_contest()
    (tab, plan) = (sam.open_tab("/contests/{id}/bench"), saved(sam, id, 1).1)
    tab.click("Correct set 1")
    if swaps_vials {
      type_codes(tab, plan.first_match, plan.odd, plan.second_match)
    } else {
      pick_level(tab, 3)
    }

    press_as_sue_pours(tab, "Save", timing, sue, id)
    expect saved(sam, id, 1) == (:ready, plan)
    expect tab.screen().contains(was_poured)

    // He now knows that it's ready, and may correct it, whether or not he starts afresh.
    wait(1s)
    if swaps_vials {
      for button in ["Cancel", "Correct set 1"] { tab.click(button) }
      pick_level(tab, 3)
    }

    tab.click("Save")
    expect saved(sam, id, 1) == (:ready, Recipe { ..plan, level: 3 })
  })
}

test "a change to a plan is saved if just another level has been poured" with scenarios, test_tabs {
  timing = Timing.all[each(0..Timing.all.size)]
  play(() => {
    (sam, sue, id) = planned_contest()
    (tab, plan) = (sam.open_tab("/contests/{id}/bench"), saved(sam, id, 2).1)
    tab.click("Correct set 2")
    pick_level(tab, 3)
    press_as_sue_pours(tab, "Save", timing, sue, id)
    expect saved(sam, id, 2) == (:planned, Recipe { ..plan, level: 3 })
  })
}

test "a correction stays open when pouring takes its set out of the list"
    with scenarios, test_tabs {
  play(() => {
    (sam, sue, id) = planned_contest()
    tab = sam.open_tab("/contests/{id}/bench")
    tab.type("Search", "planned")
    wait(1s)
    tab.click("Correct set 1")
    pick_level(tab, 3)
    press_as_sue_pours(tab, "Save", :screen_catches_up, sue, id)
    expect tab.texts(css("td b")) == ["Set 2", "Set 3"]
    expect tab.texts(css(".form-error")) == [was_poured]
  })
}

test "a plan isn't retired once the set has been poured, until the next press"
    with scenarios, test_tabs {
  timing = Timing.all[each(0..Timing.all.size)]
  play(() => {
    (sam, sue, id) = planned_contest()
    tab = sam.open_tab("/contests/{id}/bench")
    tab.click("Retire set 1")
    press_as_sue_pours(tab, "Retire", timing, sue, id)
    expect saved(sam, id, 1).0 == :ready and tab.screen().contains(was_poured)

    wait(1s)
    for button in ["Retire set 1", "Retire"] { tab.click(button) }
    expect saved(sam, id, 1).0 == :retired
  })
}

test "a change to a plan isn't saved to a set that was poured and then retired" with scenarios {
  play(() => {
    (sam, sue, id) = planned_contest()
    plan = saved(sam, id, 1).1
    mark_poured(sue, id, 1)
    sue.send(retiring(id, 1, shown: plan))

    edited = Edit.of(plan, Recipe { ..plan, level: 3 })
    expect sam.send(Server.sets.correct(id, 1, :planned, edited)) fails e
      and e.message == "Set 1 has been retired since you began, so nothing was saved."
    sam.send(retiring(id, 1, shown: plan, begun_as: :planned))
    expect saved(sam, id, 1) == (:retired, plan)
  })
}

const mark_level_1 = "Mark level 1 as poured"

fn ready_sets(steward: TestClient, id: Str) -> List<Int> {
  steward.send(Server.sets.list(id)).filter(set => set.status is :ready).map(set => set.number)
}

fn question(tab: BrowserTab) -> List<Text> { tab.texts(css("dialog h2, dialog p")) }

test "marking a level as poured asks first, and names what it will mark" with scenarios, test_tabs {
  play(() => {
    (sam, sue, id) = planned_contest()
    _ = change_setup(sue, id, fainter_cup)
    _ = sue.send(Server.planning.fill(id, 2))
    tab = sam.open_tab("/contests/{id}/pouring")
    tab.click(mark_level_1)
    expect ready_sets(sam, id).is_empty()
    expect question(tab) == [
      "Mark level 1 as poured?",
      "This makes sets 1 and 4 ready, as Linalool at 1:5,000. Check the level, material, dilution and set numbers against the sheet that you poured from. It can't be undone.",
    ]

    tab.click("Cancel")
    expect sam.send(Server.sets.list(id)).map(set => set.status)
      == List.filled(6, SetStatus.planned)
    for button in [mark_level_1, "Mark as poured"] { tab.click(button) }
    expect ready_sets(sam, id) == [1, 4]
  })
}

test "a change of material stops a level being marked, and one of name doesn't"
    with scenarios, test_tabs {
  (is_material, pause) = (each(true, false), each(0s, 3s))
  play(() => {
    (sam, sue, id) = planned_contest()
    tab = sam.open_tab("/contests/{id}/pouring")
    tab.click(mark_level_1)
    _ = change_setup(
      sue,
      id,
      if is_material {
        Setup { ..spring_cup, material: "Geraniol" }
      } else {
        Setup { ..spring_cup, title: "Summer Cup" }
      },
    )
    wait(pause)
    tab.click("Mark as poured")
    if is_material {
      expect ready_sets(sam, id).is_empty() and tab.screen().contains("has changed")
      wait(1s)
      tab.click(mark_level_1)
      expect question(tab)[1].starts_with("This makes set 1 ready, as Geraniol at 1:100.")
      tab.click("Mark as poured")
    }

    expect ready_sets(sam, id) == [1]
  })
}

type SetChange = new_match | new_odd | swap_vials | move_away | move_here | retire | elsewhere

test "any change to a level's sets stops it being marked, and one to another's doesn't"
    with scenarios, test_tabs {
  (change, pause) = (SetChange.all[each(0..SetChange.all.size)], each(0s, 3s))
  play(() => {
    (sam, sue, id) = planned_contest()
    _ = sue.send(Server.planning.fill(id, 2))
    tab = sam.open_tab("/contests/{id}/pouring")
    tab.click(mark_level_1)
    change_a_set(sue, id, change)
    wait(pause)
    tab.click("Mark as poured")
    expect ready_sets(sam, id).is_empty() == (change != :elsewhere)
    expect tab.screen().contains("has changed") == (change != :elsewhere)
  })
}

test "the question goes if its level has nothing left to pour" with scenarios, test_tabs {
  play(() => {
    (sam, sue, id) = planned_contest()
    tab = sam.open_tab("/contests/{id}/pouring")
    tab.click(mark_level_1)
    change_a_set(sue, id, :move_away)
    wait(3s)
    expect question(tab).is_empty() and ready_sets(sam, id).is_empty()
  })
}

fn change_a_set(steward: TestClient, id: Str, change: SetChange) {
  number = if change is :move_here | :elsewhere { 2 } else { 1 }
  plan = saved(steward, id, number).1
  changed = match change {
    :new_match => Recipe { ..plan, second_match: "X" }
    :new_odd => Recipe { ..plan, odd: "X" }
    :swap_vials => Recipe { ..plan, odd: plan.first_match, first_match: plan.odd }
    :move_away | :elsewhere => Recipe { ..plan, level: 3 }
    :move_here => Recipe { ..plan, level: 1 }
    :retire => return steward.send(retiring(id, number, shown: plan, begun_as: :planned))
  }

  _ = steward.send(Server.sets.correct(id, number, :planned, Edit.of(plan, changed)))
}
