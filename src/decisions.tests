// A steward's screen can be out of date by the time that they press a button. This tries each
// decision against each change that someone else could have made meanwhile.
import calls { Edit }
import test_tabs { BrowserTab }
import server/scenarios { TestClient, wait }
import ./contests { Setup }
import ./helpers/lab {
  fainter_cup, keep_one_set, new_contest, open_contest, seen_batch, sniff, spring_cup,
  stocked_contest,
}
import ./helpers/pages { type_codes }
import ./helpers/users { invited_chemist, signed_in }
import ./main { play }
import ./planning
import ./runs
import ./sets { Recipe, SetRecord }
import ./tallies
import ./watching

type Decision = record | correct | pour | retire | strike | discard | open | close
type Change = retitle | new_material | redilute | plan_more | correct_set | pour | start_run | miss

test "a decision is saved just if what it depends on is as the steward saw it"
    with scenarios, test_tabs {
  set_time_limit(5m)
  (decision, change) =
    (Decision.all[each(0..Decision.all.size)], Change.all[each(0..Change.all.size)])
  is_drawn_first = each(true, false)

  // The sets would be ready whoever had marked them.
  if decision is :pour and change is :pour { return }
  play(() => {
    admin = signed_in("admin")
    id = contest_for(decision, admin)
    (tab, button) = begin(decision, admin, id)
    seen = grounds(decision, admin, id)
    if not is_drawn_first {
      tab.set_network(:late_request(10s))
      tab.click(button)
    }

    try_change(change, admin, id)
    still_holds = grounds(decision, admin, id) == seen
    wait(20s)
    if is_drawn_first { tab.click(button) }
    expect is_saved(decision, admin, id) == still_holds
  })
}

// What a steward would want to know about before they decided.
fn grounds(decision: Decision, steward: TestClient, id: Str) -> Text {
  contest = steward.send(Server.contests.one(id))
  records = steward.send(Server.sets.list(id))
  odd_vials = records.map(set => copy set.recipe.odd)
  (title, material) = (contest.setup.title, contest.setup.material)
  dilution = contest.setup.ladder.dilution(1)
  match decision {
    :record => dilution
    :pour => "{material} {dilution} {odd_vials.join(" ")}"
    :correct | :retire => "{odd_vials[0]} {records[0].status.name}"
    :strike => "{steward.send(Server.watching.everyone(id)).sum(it => it.run.progress.misses)}"
    :discard => "{title} {material} {dilution} {odd_vials.size}"
    :open => "{title} {material} {dilution}"
    :close => "{contest.unfinished_runs}"
  }
}

fn contest_for(decision: Decision, steward: TestClient) -> Text {
  if decision is :close { return open_contest(steward, 2) }
  if decision is :strike {
    opened = open_contest(steward, 2)
    keep_one_set(steward, opened, 1)
    sniff(invited_chemist("bo"), opened, "-")
    return opened
  }

  if decision is :open { return stocked_contest(steward, 2) }
  id = new_contest(steward)
  _ = steward.send(Server.planning.fill(id, 1))
  id
}

// Takes every step but the last, and returns the button that's left to press.
fn begin(decision: Decision, steward: TestClient, id: Str) -> (BrowserTab, Text) {
  (screen, first_button, last_button) = match decision {
    :record => ("bench", "Record a set", "Record set")
    :correct => ("bench", "Correct set 1", "Save")
    :pour => ("pouring", "Mark level 1 as poured", "Mark as poured")
    :retire => ("bench", "Retire set 1", "Retire")
    :strike => ("bench", "Strike set 1", "Strike")
    :discard => ("edit", "Discard contest", "Discard")
    :open => ("bench", "Open contest", "Open it")
    :close => ("bench", "Close contest", "Close it")
  }

  tab = steward.open_tab("/contests/{id}/{screen}")
  tab.click(first_button)
  if decision is :record | :correct { type_codes(tab, "A", "B", "C") }
  if decision is :strike { tab.click("spoiled") }
  (tab, last_button)
}

// The server refuses some of these at some stages, which then leaves the grounds as they were.
fn try_change(change: Change, steward: TestClient, id: Str) {
  retitled = Setup { ..spring_cup, title: "Summer Cup" }
  geraniol = Setup { ..spring_cup, material: "Geraniol" }
  SetRecord { status, recipe: first, .. } = copy steward.send(Server.sets.list(id))[0]
  _ = match change {
    :retitle => steward.post_call(Server.contests.change(id, Edit.of(spring_cup, retitled)))
    :new_material => steward.post_call(Server.contests.change(id, Edit.of(spring_cup, geraniol)))
    :redilute => steward.post_call(Server.contests.change(id, Edit.of(spring_cup, fainter_cup)))
    :plan_more => steward.post_call(Server.planning.fill(id, 3))
    :correct_set => steward.post_call(Server.sets.correct(id, 1, status, Edit.of(first, Recipe {
      ..first,
      odd: "X",
    })))
    :pour => steward.post_call(Server.planning.mark_poured(id, 1, seen_batch(steward, id, 1)))
    :start_run => invited_chemist("ann").post_call(Server.runs.take_set(id))
    :miss => {
      ann = invited_chemist("ann")
      _ = ann.post_call(Server.runs.take_set(id))
      ann.post_call(Server.runs.answer(id, 1, "111"))
    }
  }
}

fn is_saved(decision: Decision, steward: TestClient, id: Str) -> Bool {
  stage = steward.send(Server.contests.list()).first()?.stage
  match decision {
    :record | :correct => steward.send(Server.sets.list(id)).any(set => set.recipe.odd == "A")
    :pour => steward.send(Server.sets.list(id)).any(set => set.status is :ready)
    :retire => steward.send(Server.sets.list(id))[0].status is :retired
    :strike => steward.send(Server.tallies.list(id))[0].is_struck
    :discard => stage is none
    :open => stage == :open
    :close => stage == :closed
  }
}
