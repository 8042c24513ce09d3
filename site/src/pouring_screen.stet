// The sheet that a steward prints, and works from while pouring the planned sets.
import browser { window }
import calls
import icons { Icon }
import widgets/dialog
import ../../src/contests { Overview }
import ../../src/planning { Batch }
import ../../src/sets { SetRecord }
import ./contest_layout { ContestLayout }

view PouringScreen(id: Text) at "/contests/{id}/pouring" in ContestLayout {
  live contest = await Server.contests.one(id)
  live records = await Server.sets.list(id)
  live planned = @records.filter(set => set.status is :planned)

  <header>
    <hgroup>
      <h2>"Pouring sheet for {@contest.setup.title}"</h2>
      <p>"Cut each label out along its dashes, so that only the code goes on the vial."</p>
    </hgroup>
    if not @planned.is_empty() {
      <button class="screen-only" on.click={window.print()}>
        <Icon name={icons.printer}/>"Print"
      </button>
    }
  </header>
  if @planned.is_empty() {
    <p class="empty">
      "There's nothing left to pour."
      <a href="/contests/{id}/bench">"Back to the bench"</a>
    </p>
  }
  for level in 1..=@contest.setup.ladder.levels {
    to_pour = @planned.filter(set => set.recipe.level == level)
    if not to_pour.is_empty() {
      <BatchSection contest={@contest} level={level} to_pour={to_pour}/>
    }
  }
}

view BatchSection(contest: Overview, level: Int, to_pour: List<SetRecord>) {
  live batch = Batch {
    material: contest.setup.material,
    ladder: contest.setup.ladder,
    sets: to_pour,
  }

  live decision = calls.deciding_on(@batch)

  // The screen follows other stewards' changes, so it may not be what was printed.
  fn mark_poured() {
    contents: Text = "{@batch.material} at {@batch.ladder.dilution(level)}"
    detail: Text = "This makes {sets_in_words(to_pour)} ready, as {contents}. Check the level, material, dilution and set numbers against the sheet that you poured from. It can't be undone."
    if await dialog.confirm(
      "Mark level {level} as poured?",
      detail: detail,
      accept: "Mark as poured",
    ) {
      await Server.planning.mark_poured(contest.id, level, @decision.seen)
    }
  }

  <section>
    <header>
      <h3>"Level {level} · {contest.setup.ladder.dilution(level)}"</h3>
      <button class="screen-only" on.click={await mark_poured()}>
        <Icon name={icons.check}/>
        "Mark level {level} as poured"
      </button>
    </header>
    <p class="pour">
      "The odd vial gets {contest.setup.material} at {contest.setup.ladder.dilution(level)}. The other two get solvent alone."
    </p>
    <div class="trays">
      for set in to_pour { <Tray set={set}/> }
    </div>
  </section>
}

// Such as "set 1" or "sets 1, 4 and 7".
fn sets_in_words(to_pour: [SetRecord]) -> Text {
  numbers = to_pour.map(set => "{set.number}")
  last = numbers.last() else panic("a level is only on the sheet if it has a planned set")
  if numbers.size == 1 { return "set {last}" }
  "sets {numbers[..numbers.size - 1].join(", ")} and {last}"
}

// The labels are in the order of their codes, so the odd vial isn't always poured in one place.
view Tray(set: SetRecord) {
  live recipe = set.recipe

  <div class="tray">
    <b>"Set {set.number}"</b>
    <ul>
      for code in [@recipe.odd, @recipe.first_match, @recipe.second_match].sorted() {
        <li class.odd={code == @recipe.odd}>
          <span class="tag">{code}</span>
          <small>
            if code == @recipe.odd { "Odd one" } else { "Matching" }
          </small>
        </li>
      }
    </ul>
  </div>
}
