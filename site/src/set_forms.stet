// The dialogs in which a steward plans sets, records one and corrects one.
import calls
import editing { Draft }
import router
import widgets/dialog
import widgets/toasts
import ../../share/ladder { Ladder, Level, MissLimit }
import ../../src/contests { Overview }
import ../../src/planning
import ../../src/sets { Recipe, SetRecord }
import ./layout { Field }

// Spared misses bring a chemist back to a level more often than a low limit alone would.
table suggested_sets(miss_limit: MissLimit) -> Int {
  2    => 6
  3    => 8
  else => 2 * miss_limit
}

pub view PlanDialog(contest: Overview, on.close) {
  <dialog.Dialog aria-label="Plan sets" on.close={on.close()}>
    // allow(unchecked-edit): The count is only a suggestion, and replaces nothing.
    <form
      on.submit={
        _ = await Server.planning.fill(contest.id, form)
        router.push("/contests/{contest.id}/pouring")
      }
    >
      <h2>"Plan sets"</h2>
      <p class="muted">
        "The codes and the odd vials are drawn at random, and you get a sheet of labels to pour from. Chemists share the sets, and each uses up to two whenever they come to a level, or four at the faintest."
      </p>
      <Field
        label="Sets at each level"
        name="per_level"
        type="number"
        value="{suggested_sets(contest.setup.ladder.miss_limit)}"
        required
      />
      <footer>
        <button type="button" on.click={on.close()}>"Cancel"</button>
        <button class="primary">"Draw codes"</button>
      </footer>
    </form>
  </dialog.Dialog>
}

// This stays open and keeps its level, since sets are usually recorded several at a time.
pub view RecordDialog(contest: Overview, on.close) {
  live decision = calls.deciding_on(contest.setup.ladder)
  var level: Level = 1
  var draft = Draft<Recipe>.blank().preset((edit blank) => blank.level.set(@level))

  <dialog.Dialog aria-label="Record a set" on.close={on.close()}>
    <form
      edits={edit @draft}
      key={contest.id}
      data-never-store=""
      on.submit={
        number = await Server.sets.record(contest.id, @decision.seen, form)
        toasts.show("Set {number} is ready.", kind: :success)
        @level = @draft.level.value() else 1
        form.reset()
        Window.focus("odd-vial")
      }
    >
      <h2>"Record a set"</h2>
      <RecipeFields recipe={edit @draft} ladder={contest.setup.ladder}/>
      <footer>
        <button type="button" on.click={on.close()}>"Done"</button>
        <button class="primary">"Record set"</button>
      </footer>
    </form>
  </dialog.Dialog>
}

pub view CorrectDialog(contest: Overview, set: SetRecord, on.close) {
  var draft = Draft.of(set.recipe)

  <dialog.Dialog aria-label="Correct a set" on.close={on.close()}>
    <form
      edits={edit @draft}
      key={set.number}
      data-never-store=""
      on.submit={
        await Server.sets.correct(contest.id, set.number, form)
        on.close()
      }
    >
      <h2>"Correct set {set.number}"</h2>
      <RecipeFields recipe={edit @draft} ladder={contest.setup.ladder}/>
      <footer>
        <button type="button" on.click={on.close()}>"Cancel"</button>
        <button class="primary">"Save"</button>
      </footer>
    </form>
  </dialog.Dialog>
}

// The codes are kept off the device and out of its suggestions, since chemists may share it.
view RecipeFields(edit recipe: Draft<Recipe>, ladder: Ladder) {
  <label>
    "Dilution level"
    <select value={edit @recipe.level}>
      for level in 1..=ladder.levels {
        <option value="{level}">"Level {level} ({ladder.dilution(level)})"</option>
      }
    </select>
  </label>
  <Field
    label="Odd vial's code"
    id="odd-vial"
    value={edit @recipe.odd}
    required
    autocomplete="off"
  />
  <div class="fields">
    <Field
      label="First matching vial"
      value={edit @recipe.first_match}
      required
      autocomplete="off"
    />
    <Field
      label="Second matching vial"
      value={edit @recipe.second_match}
      required
      autocomplete="off"
    />
  </div>
}
