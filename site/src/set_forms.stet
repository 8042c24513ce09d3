// The dialogs in which a steward plans sets, records one and corrects one.
import calls { CallError, Seen }
import editing { Draft }
import router
import widgets/dialog
import widgets/toasts
import ../../share/ladder { Ladder, MissLimit }
import ../../share/refusal_codes { no_longer_planned }
import ../../src/contests { Overview }
import ../../src/planning
import ../../src/sets { Recipe, SetRecord }
import ./layout { Field }

// Spared misses bring a chemist back to a level more often than a low limit alone would.
table suggested_sets(miss_limit: MissLimit) -> Int {
  2    => 6
  3    => 8
  else => 2 * miss_limit
}

pub view PlanDialog(contest: Overview, on.close) {
  <dialog.Dialog aria-label="Plan sets" on.close={on.close()}>
    // allow(unchecked-edit): The count is only a suggestion, and replaces nothing.
    <form
      on.submit={
        _ = await Server.planning.fill(contest.id, form)
        router.push("/contests/{contest.id}/pouring")
      }
    >
      <h2>"Plan sets"</h2>
      <p class="muted">
        "The codes and the odd vials are drawn at random, and you get a sheet of labels to pour from. Chemists share the sets, and each uses up to two whenever they come to a level, or four at the faintest."
      </p>
      <Field
        label="Sets at each level"
        name="per_level"
        type="number"
        value="{suggested_sets(contest.setup.ladder.miss_limit)}"
        required
      />
      <footer>
        <button type="button" on.click={on.close()}>"Cancel"</button>
        <button class="primary">"Draw codes"</button>
      </footer>
    </form>
  </dialog.Dialog>
}

// This stays open and keeps its level, since sets are usually recorded several at a time. The form
// doesn't wait for a save, because a waiting form drops keys, and with them a change of level.
pub view RecordDialog(contest: Overview, on.close) {
  live decision = calls.deciding_on(contest.setup.ladder)
  var draft = Draft<Recipe>.blank()
  var refusal: CallError? = none  // of the set that has been put back in the form
  var is_closed = false

  action save(seen: Seen<Ladder>, recipe: Recipe) {
    queue if running

    number = await Server.sets.record(contest.id, seen, recipe) catch error {
      report(recipe, error)
      return
    }

    toasts.show("Set {number} is ready.", kind: :success)
  }

  // A refused set goes back in the form, unless the steward has gone on to something else.
  fn report(recipe: Recipe, error: CallError) {
    cleared = Recipe { level: recipe.level, odd: "", first_match: "", second_match: "" }
    if @draft.value() == cleared and not @is_closed {
      @draft.set(recipe)
      @refusal = error
      Window.focus(error.field else "odd")
      return
    }

    codes: Text = "{recipe.odd}, {recipe.first_match} and {recipe.second_match}"
    fate = if error.kind is :uncertain { "may not have been" } else { "weren't" }
    news: Text = "{codes}, at level {recipe.level}, {fate} recorded. {error.message}"
    toasts.show(news, kind: :error, duration: 0s)
  }

  // The form would wait for an action that was given `form`, so this takes the recipe out of it.
  fn read_recipe(recipe: Recipe) -> Recipe { recipe }

  fn close() {
    @is_closed = true
    on.close()
  }

  <dialog.Dialog aria-label="Record a set" on.close={close()}>
    <form
      edits={edit @draft}
      key={contest.id}
      data-never-store=""
      on.submit={
        recipe = read_recipe(form)
        form.reset()
        @draft.level.set(recipe.level)
        @refusal = none
        Window.focus("odd")
        save(@decision.seen, recipe)
      }
    >
      <h2>"Record a set"</h2>
      <RecipeFields recipe={edit @draft} ladder={contest.setup.ladder} refusal={@refusal}/>
      <footer>
        <button type="button" on.click={close()}>"Done"</button>
        <button class="primary">"Record set"</button>
      </footer>
    </form>
  </dialog.Dialog>
}

pub view CorrectDialog(contest: Overview, set: SetRecord, on.close) {
  var draft = Draft.of(set.recipe)

  // This doesn't follow the set. It changes only once the steward has been told that it was poured.
  var begun_as = set.status

  <dialog.Dialog aria-label="Correct a set" on.close={on.close()}>
    <form
      edits={edit @draft}
      key={set.number}
      data-never-store=""
      on.submit={
        await Server.sets.correct(contest.id, set.number, @begun_as, form) catch error {
          if error.code == no_longer_planned { @begun_as = :ready }
          fail error
        }

        on.close()
      }
    >
      <h2>"Correct set {set.number}"</h2>
      <RecipeFields recipe={edit @draft} ladder={contest.setup.ladder}/>
      <footer>
        <button type="button" on.click={on.close()}>"Cancel"</button>
        <button class="primary">"Save"</button>
      </footer>
    </form>
  </dialog.Dialog>
}

// The codes are kept off the device and out of its suggestions, since chemists may share it. Each
// field's id is the name that a refusal gives it. `refusal` is for a form that doesn't await its
// save, since Stet then can't show that.
view RecipeFields(edit recipe: Draft<Recipe>, ladder: Ladder, refusal: CallError? = none) {
  <label>
    "Dilution level"
    <select id="level" value={edit @recipe.level}>
      for level in 1..=ladder.levels {
        <option value="{level}">"Level {level} ({ladder.dilution(level)})"</option>
      }
    </select>
  </label>
  <CodeField label="Odd vial's code" id="odd" code={edit @recipe.odd} refusal={refusal}/>
  <div class="fields">
    <CodeField
      label="First matching vial"
      id="first_match"
      code={edit @recipe.first_match}
      refusal={refusal}
    />
    <CodeField
      label="Second matching vial"
      id="second_match"
      code={edit @recipe.second_match}
      refusal={refusal}
    />
  </div>
  if refusal is some(error) and (error.field else "level") == "level" {
    <p class="form-error" role="alert">{error.message}</p>
  }
}

view CodeField(label: Str, id: HtmlName, edit code: Draft<Text>, refusal: CallError?) {
  <div>
    <label>{label} <input id={id} value={edit @code} required autocomplete="off"/></label>
    if refusal is some(error) and error.field == id {
      <small class="field-error" role="alert">{error.message}</small>
    }
  </div>
}
