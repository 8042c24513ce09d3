// The figures and the answers of one run, which its chemist and the stewards see.
import fields
import extra/data_table
import ../../share/ladder { Ladder }
import ../../share/staircase { Outcome }
import ../../src/runs { RunReport, Trial }

pub view RunStats(run: RunReport, ladder: Ladder) {
  progress = run.progress

  <dl class="figures">
    <div>
      <dt>"Level"</dt>
      <dd>"{progress.level} of {ladder.levels}"</dd>
      <dd>{ladder.dilution(progress.level)}</dd>
    </div>
    <PipCount label="Right in a row" count={if progress.has_one_right { 1 } else { 0 }} limit={2}/>
    <PipCount
      label="Misses"
      count={progress.misses}
      limit={ladder.miss_limit}
      notes={uncounted_misses(run)}
      class="misses"
    />
    <div>
      <dt>"Faintest passed twice"</dt>
      if progress.passed_twice == 0 {
        <dd>"None"</dd>
      } else {
        <dd>"Level {progress.passed_twice}"</dd>
        <dd>{ladder.dilution(progress.passed_twice)}</dd>
      }
    </div>
  </dl>
}

// Such as "1 spared" and "2 given back".
pub fn uncounted_misses(run: RunReport) -> List<Text> {
  spared = run.trials.count(trial => trial.is_spared)
  given_back =
    run.trials.count(trial => trial.outcome is :miss and trial.is_struck and not trial.is_spared)
  var notes = List<Text>()
  if spared > 0 { notes.push("{spared} spared") }
  if given_back > 0 { notes.push("{given_back} given back") }
  notes
}

view PipCount(label: Str, count: Int, limit: Int, notes: List<Text> = [], ...div) {
  <div ...>
    <dt>{label}</dt>
    <dd>"{count} of {limit}"</dd>
    <dd class="pips" aria-hidden="true">
      for pip in 1..=limit { <span class.filled={pip <= count}></span> }
    </dd>
    for note in notes { <dd>"and {note}"</dd> }
  </div>
}

// The level is text so that its column is aligned as words are.
data Row { trial: Trial, level: Text }

Row is fields.Fields

pub view TrialLog(trials: List<Trial>, ladder: Ladder) {
  live columns = [
    data_table.column("trial.turn", "Answer"),
    data_table.column("trial.set_number", "Set"),
    data_table.column("level", "Level"),
    data_table.column("trial.choice", "Chose"),
    data_table.column("odd", "Odd vial", has_data: false),
    data_table.column("trial.outcome", "Result", cell_class: "card-top"),
  ]
  live rows = trials.map(trial => Row { trial, level: "{trial.level}" })
  live table =
    data_table.table(@rows, row => "{row.trial.turn}", @columns, default_sort: "-trial.turn")

  <data_table.Table table={@table} label="Answers">
    view cell(row, field) {
      match field {
        "level" => <LevelText level={row.trial.level} ladder={ladder}/>
        "trial.choice" => <span class="code">{row.trial.choice}</span>
        "odd" => <OddVial trial={row.trial}/>
        "trial.outcome" => <span
          class="status"
          class.danger={row.trial.outcome is :miss}
          class.success={row.trial.outcome != :miss}
        >
          {outcome_name(row.trial.outcome)}
          if row.trial.is_spared { ", spared" }
          if row.trial.is_struck { ", struck" }
        </span>
        else => "{@table.cell_text(row, field)}"
      }
    }
  </data_table.Table>
  if @table.page_count > 1 { <data_table.Footer table={@table}/> }
}

view OddVial(trial: Trial) {
  odd = if trial.outcome is :miss { trial.odd } else { some(trial.choice) }

  if trial.is_struck {
    <span class="badge">"Struck"</span>
  } else if odd is some(code) {
    <span class="code odd">{code}</span>
  } else {
    <small class="muted">"Sealed until the close"</small>
  }
}

// Level 0 stands for none.
pub view LevelText(level: Int, ladder: Ladder) {
  <span>
    if level == 0 {
      "–"
    } else {
      "{level} " <span class="muted">"({ladder.dilution(level)})"</span>
    }
  </span>
}

pub table outcome_name(outcome: Outcome) -> Str {
  :miss        => "Miss"
  :first_right => "Right"
  :pass        => "Right, and passed"
}
