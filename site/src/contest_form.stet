// Where a steward sets up a contest.
import editing { Draft }
import router
import ../../share/ladder { Ladder }
import ../../src/contests { Setup }
import ./layout { Field, Shell }
import ./vial { Vial, tint }

view NewContest() at "/new-contest" in Shell {
  var draft = Draft<Setup>.blank()

  <title>"New contest"</title>
  <h1>"New contest"</h1>
  <form
    class="card"
    edits={edit @draft}
    key={1}
    on.submit={
      _ = await Server.contests.create(form)
      router.push("/")
    }
  >
    <SetupFields setup={edit @draft}/>
    <footer>
      <button class="primary">"Create contest"</button>
      <button type="button" on.click={router.push("/")}>"Cancel"</button>
    </footer>
  </form>
}

view SetupFields(edit setup: Draft<Setup>) {
  <div class="fields">
    <Field label="Name" value={edit @setup.title} placeholder="Spring Cup" required/>
    <Field label="Material" value={edit @setup.material} placeholder="Linalool in DPG" required/>
  </div>
  <label>
    "Briefing for chemists"
    <textarea
      value={edit @setup.briefing}
      placeholder="Where to find the vials, and any house rules"
    ></textarea>
  </label>
  <LadderFields ladder={edit @setup.ladder}/>
  if @setup.ladder.value() is some(ladder) { <Dilutions ladder={ladder}/> }
}

view LadderFields(edit ladder: Draft<Ladder>) {
  <div class="fields">
    <Field label="Levels" type="number" value={edit @ladder.levels} required/>
    <Field label="Level 1 is one part in" type="number" value={edit @ladder.strongest} required/>
    <Field label="Dilution factor" type="number" value={edit @ladder.factor} required/>
    <Field label="Misses that end a run" type="number" value={edit @ladder.miss_limit} required/>
  </div>
}

view Dilutions(ladder: Ladder) {
  <ol class="dilutions" aria-label="Dilutions">
    for level in 1..=ladder.levels {
      <li>
        <Vial strength={tint(level, ladder.levels)}/>
        <b>"Level {level}"</b>
        <small class="muted">{ladder.dilution(level)}</small>
      </li>
    }
  </ol>
}
