// Where a steward sets up a contest.
import calls
import editing { Draft }
import router
import widgets/dialog
import ../../share/ladder { Ladder }
import ../../share/staircase { Ending }
import ../../src/contests { Contents, Setup }
import ../../src/sets
import ./layout { Field, Shell }
import ./vial { Vial, tint }

view NewContest() at "/new-contest" in Shell {
  var draft = Draft<Setup>.blank()

  <title>"New contest"</title>
  <h1>"New contest"</h1>
  <form
    class="card"
    edits={edit @draft}
    key={1}
    on.submit={
      id = await Server.contests.create(form)
      router.push("/contests/{id}/bench")
    }
  >
    <SetupFields setup={edit @draft}/>
    <footer>
      <button type="button" on.click={router.push("/")}>"Cancel"</button>
      <button class="primary">"Create contest"</button>
    </footer>
  </form>
}

view EditContest(id: Text) at "/contests/{id}/edit" in Shell {
  live contest = await Server.contests.to_edit(id)
  live records = await Server.sets.list(id)
  live decision = calls.deciding_on(Contents { setup: @contest.setup, set_count: @records.size })
  var draft = Draft.of(@contest.setup)

  fn discard() {
    question: Text =
      "Discard {@contest.setup.title} and its {@records.size.with_noun("set", "sets")}?"
    if await dialog.confirm(question, accept: "Discard", is_destructive: true) {
      await Server.contests.discard(id, @decision.seen)
      router.push("/")
    }
  }

  <title>"Edit contest"</title>
  <h1>"Edit contest"</h1>
  <form
    class="card"
    edits={edit @draft}
    key={id}
    on.submit={
      await Server.contests.change(id, form)
      router.push("/contests/{id}/bench")
    }
  >
    <SetupFields
      setup={edit @draft}
      has_opened={@contest.stage != :preparing}
      ending={@contest.ending}
    />
    <footer>
      if @contest.stage is :preparing {
        <button type="button" class="ghost danger" on.click={await discard()}>
          "Discard contest"
        </button>
      }
      <button type="button" class="end" on.click={router.push("/contests/{id}/bench")}>
        "Cancel"
      </button>
      <button class="primary">"Save"</button>
    </footer>
  </form>
}

view SetupFields(edit setup: Draft<Setup>, has_opened: Bool = false, ending: Ending = :sparing) {
  <div class="fields">
    <Field label="Name" value={edit @setup.title} placeholder="Spring Cup" required/>
    <Field label="Material" value={edit @setup.material} placeholder="Linalool in DPG" required/>
  </div>
  <label>
    "Briefing for chemists"
    <textarea
      value={edit @setup.briefing}
      placeholder="Where to find the vials, and any house rules"
    ></textarea>
  </label>
  if has_opened {
    <p class="muted">"The contest has opened, so its levels and misses are fixed."</p>
  }
  <LadderFields ladder={edit @setup.ladder} is_fixed={has_opened}/>
  if ending is :sparing {
    <p class="muted">
      "Until a chemist has passed a level twice, a miss above level 1 that would end their run is spared."
    </p>
  }
  if @setup.ladder.value() is some(ladder) { <Dilutions ladder={ladder}/> }
}

view LadderFields(edit ladder: Draft<Ladder>, is_fixed: Bool) {
  <fieldset class="fields" aria-label="Ladder" disabled={is_fixed}>
    <Field label="Levels" type="number" value={edit @ladder.levels} required/>
    <Field label="Level 1 is one part in" type="number" value={edit @ladder.strongest} required/>
    <Field label="Dilution factor" type="number" value={edit @ladder.factor} required/>
    <Field label="Misses that end a run" type="number" value={edit @ladder.miss_limit} required/>
  </fieldset>
}

view Dilutions(ladder: Ladder) {
  <ol class="dilutions" aria-label="Dilutions">
    for level in 1..=ladder.levels {
      <li>
        <Vial strength={tint(level, ladder.levels)}/>
        <b>"Level {level}"</b>
        <small class="muted">{ladder.dilution(level)}</small>
      </li>
    }
  </ol>
}
