// The chart of a run. Answers go from left to right, and fainter levels are higher up. Positions
// are percentages, so the chart fills any width while its marks and labels keep their size.
import ../../share/ladder { Ladder }
import ../../share/staircase { Outcome }
import ../../src/runs { RunReport }
import ./run_details { outcome_name }
import ./vial { tint }

// A short run is drawn with room to grow.
const least_columns = 12

fn x_of(turn: Int, columns: Int) -> F64 { 100.0 * (F64(turn) - 0.5) / F64(columns) }
fn y_of(level: Int, levels: Int) -> F64 { 100.0 * (F64(levels - level) + 0.5) / F64(levels) }

fn is_going_on(run: RunReport) -> Bool { run.situation is :ready | :sniffing(_) | :waiting }

// The level of each answer, and then that of the next one if there will be one.
fn levels_visited(run: RunReport) -> List<Int> {
  var levels = run.trials.map(trial => trial.level)
  if is_going_on(run) { levels.push(run.progress.level) }
  levels
}

pub view PathChart(run: RunReport, ladder: Ladder, is_compact: Bool = false) {
  live path = levels_visited(run)
  live columns = max(@path.size, least_columns)

  <div class="chart" class.compact={is_compact}>
    <div class="axis" aria-hidden="true">
      for level in reverse 1..=ladder.levels {
        <div>
          if is_compact {
            "{level}"
          } else {
            <b>"Level {level}"</b><small>{ladder.dilution(level)}</small>
          }
        </div>
      }
    </div>
    <div class="plot">
      <svg
        role="img"
        aria-label="The levels in this run: {@path.map(level => "{level}").join(", ")}"
        style.min-width="{@columns * (if is_compact { 8 } else { 14 })}px"
      >
        <Bands levels={ladder.levels} score={run.progress.passed_twice}/>
        for turn in 1..@path.size {
          <line
            class="step"
            x1="{x_of(turn, @columns)}%"
            y1="{y_of(@path[turn - 1], ladder.levels)}%"
            x2="{x_of(turn + 1, @columns)}%"
            y2="{y_of(@path[turn], ladder.levels)}%"
          />
        }
        for trial in run.trials {
          struck = if trial.is_struck { ", struck" } else { "" }
          <svg
            class="point"
            x="{x_of(trial.turn, @columns)}%"
            y="{y_of(trial.level, ladder.levels)}%"
            data-tip="Answer {trial.turn}, level {trial.level}: {outcome_name(trial.outcome)}{struck}"
          >
            if trial.is_struck { <StruckMark/> }
            <Mark outcome={trial.outcome}/>
          </svg>
        }
        if is_going_on(run) {
          <circle
            class="next"
            r="5"
            cx="{x_of(@path.size, @columns)}%"
            cy="{y_of(run.progress.level, ladder.levels)}%"
          />
        }
      </svg>
    </div>
  </div>
}

view Bands(levels: Int, score: Int) {
  live height = 100.0 / F64(levels)

  for level in 1..=levels {
    <rect
      class="band"
      y="{@height * F64(levels - level)}%"
      width="100%"
      height="{@height}%"
      fill-opacity="{0.3 * tint(level, levels)}"
    />
  }
  if score > 0 {
    <line class="score" x1="0" x2="100%" y1="{y_of(score, levels)}%" y2="{y_of(score, levels)}%"/>
  }
}

// The marks differ in shape as well as in color.
view Mark(outcome: Outcome) {
  <g class="mark {outcome.name}">
    match outcome {
      :miss => <path d="M-5-5l10 10M5-5l-10 10"/>
      :first_right => <circle r="5"/>
      :pass => { <circle r="9"/><path d="M-4 0l3 3 5-6"/> }
    }
  </g>
}

// This goes round an answer's own mark.
view StruckMark() {
  <rect class="struck" x="-11" y="-11" width="22" height="22" rx="4"/>
}

pub view Legend() {
  <ul class="legend">
    for outcome in [Outcome.first_right, Outcome.pass, Outcome.miss] key outcome {
      <li>
        <svg viewBox="-10 -10 20 20" aria-hidden="true"><Mark outcome={outcome}/></svg>
        {outcome_name(outcome)}
      </li>
    }
    <li><svg viewBox="-13 -13 26 26" aria-hidden="true"><StruckMark/></svg>"Struck set"</li>
    <li>
      <svg viewBox="-10 -10 20 20" aria-hidden="true"><circle class="next" r="5"/></svg>"Up next"
    </li>
    <li>
      <svg viewBox="-10 -10 20 20" aria-hidden="true"><path class="score" d="M-10 0h20"/></svg>
      "Faintest passed twice"
    </li>
  </ul>
}
