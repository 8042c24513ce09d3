// The panel that tells a chemist what to do next, and takes their answer.
import icons { Icon }
import ../../share/ladder { Ladder }
import ../../src/contests { Overview }
import ../../src/runs { HeldSet, RunReport, Trial, WarmUpResult }
import ./vial { Vial, tint }

pub view Sniffing(contest: Overview, run: RunReport) {
  // When a button in the panel goes, its tabindex keeps the focus nearby.
  <div class="sniffing" tabindex="-1">
    if run.situation is :sniffing(set) {
      <ChoiceForm key={set.number} contest={contest} set={set} level={run.progress.level}/>
    } else {
      <div role="status">
        if run.lost_set is some(number) {
          <h2>"A steward has retired set {number}"</h2>
          <p>"Put its vials aside. It doesn't count for you or against you."</p>
        } else if run.trials.last() is some(trial) {
          <Verdict trial={trial} run={run}/>
        } else if run.situation is :ready | :waiting {
          <BeforeTheRun warm_up={run.warm_up}/>
        }
      </div>
      <NextStep contest={contest} run={run}/>
    }
    if not contest.setup.briefing.is_blank() and run.situation is :ready | :sniffing(_) {
      <p class="briefing muted">{contest.setup.briefing}</p>
    }
  </div>
}

view ChoiceForm(contest: Overview, set: HeldSet, level: Int) {
  live ladder = contest.setup.ladder

  // A choice is kept off the device, since the next chemist may use the same one.
  <form data-never-store="" on.submit={await Server.runs.answer(contest.id, set.number, form)}>
    if set.is_warm_up {
      <p class="badge warning warm-up">"Warm-up: this one doesn't count"</p>
    }
    <hgroup>
      <h2>"Which vial is the odd one?"</h2>
      <p><b>"Set {set.number}"</b> " · Level {level} · {@ladder.dilution(level)}"</p>
    </hgroup>
    <fieldset name="choice" aria-label="Vials">
      <div class="choices">
        for code in set.codes {
          <label>
            <Vial code={code} strength={tint(level, @ladder.levels)}/>
            <input type="radio" name="choice" value={code} aria-label="Vial {code}" required/>
          </label>
        }
      </div>
    </fieldset>
    <button class="primary">"Lock in my answer"</button>
  </form>
}

view BeforeTheRun(warm_up: WarmUpResult?) {
  if warm_up is some(went) {
    <Headline is_right={went.is_right} is_struck={went.is_struck}/>
    <p>"That was your warm-up, so it doesn't count. Your run starts with the next set."</p>
  } else {
    <div class="trio">
      for _ in 0..3 { <Vial code="?"/> }
    </div>
    <h2>"Ready when your nose is"</h2>
  }
}

view Headline(is_right: Bool, is_struck: Bool) {
  <span class="seal" class.missed={not is_right}>
    <Icon name={if is_right { icons.check } else { icons.x }}/>
  </span>

  // A neighbor can read this, so it names no vial.
  <h2>
    if is_struck {
      "Your last set has been struck"
    } else if is_right {
      "That was the odd one"
    } else {
      "That wasn't the odd one"
    }
  </h2>
}

view Verdict(trial: Trial, run: RunReport) {
  <Headline is_right={trial.outcome != :miss} is_struck={trial.is_struck}/>
  if run.situation is :ready | :waiting {
    <p>{consequence(trial, run)}</p>
    if trial.is_spared {
      <p class="spared">
        "That miss would have ended your run. It was spared, since you were above level 1 and haven't yet passed a level twice."
      </p>
    }
  }
}

fn consequence(trial: Trial, run: RunReport) -> Text {
  level = run.progress.level
  match trial.outcome {
    :miss if level == trial.level => "You stay on level {level}."
    :miss => "You go back to level {level}."
    :first_right => "Get the next one right to pass level {level}."
    :pass if level == trial.level =>
      "You've passed the faintest level. Pass it again to make it count."
    :pass => "You've passed level {trial.level}, and go on to level {level}."
  }
}

view NextStep(contest: Overview, run: RunReport) {
  match run.situation {
    :ready => <div class="row offers">
      <button class="primary" on.click={await Server.runs.take_set(contest.id)}>
        if run.trials.is_empty() { "Take my first set" } else { "Take my next set" }
      </button>
      if run.trials.is_empty() and run.warm_up is none {
        <button on.click={await Server.runs.take_warm_up(contest.id)}>"Warm up first"</button>
      }
    </div>
    :waiting => <p class="alert warning">
      "There's no new set for you at level {run.progress.level}. Rest your nose while a steward pours one."
    </p>
    :finished => <ClosingMessage
      reason="Your run has ended."
      score={run.progress.passed_twice}
      contest={contest}
    />
    :absent => <p>"This contest has closed, and you didn't take part."</p>
    :stopped => <ClosingMessage
      reason="The contest has closed."
      score={run.progress.passed_twice}
      contest={contest}
    />
    :sniffing(_) => {}
  }
}

view ClosingMessage(reason: Str, score: Int, contest: Overview) {
  <p class="ending">"{reason} {score_in_words(score, contest.setup.ladder)}"</p>
  <a class="button primary" href="/contests/{contest.id}">"See the standings"</a>
}

fn score_in_words(score: Int, ladder: Ladder) -> Text {
  if score == 0 { return "You didn't pass a level twice this time." }
  "You passed level {score} twice, at {ladder.dilution(score)}."
}
