// A contest's podium and its standings, which everyone sees.
import fields
import extra/data_table
import ../../share/ladder { Ladder }
import ../../src/contests { Overview }
import ../../src/standings { Score, Standing }
import ./contest_layout { ContestLayout }
import ./run_details { LevelText }
import ./strikes { StruckSets }
import ../../src/striking

view StandingsScreen(id: Text) at "/contests/{id}" in ContestLayout {
  live contest = await Server.contests.one(id)
  live everyone = await Server.standings.list(id)
  live struck = await Server.striking.list(id)

  <hgroup>
    <h2>
      if @contest.stage is :closed { "Final standings" } else { "Standings so far" }
    </h2>
    <p>
      "Chemists are ranked by the faintest level that they've passed twice. The faintest passed once breaks a tie."
    </p>
  </hgroup>
  if @everyone.any(standing => standing.place is not none) {
    <div class="podium">
      for place in 1..=3 {
        holders = @everyone.filter(it => it.place == place)
        level = holders.first()?.score.passed_twice else continue
        <Plinth place={place} holders={holders} level={level} ladder={@contest.setup.ladder}/>
      }
    </div>
  }
  <StandingsTable contest={@contest} everyone={@everyone}/>
  if not @struck.is_empty() {
    <StruckSets struck={@struck} ladder={@contest.setup.ladder}/>
  }
}

view Plinth(place: Int, holders: List<Standing>, level: Int, ladder: Ladder) {
  <div class="place-{place}">
    <b>{holders.map(holder => copy holder.name).join(", ")}</b>
    <small class="muted">"Level {level} · {ladder.dilution(level)}"</small>
    <div class="plinth">"{place}"</div>
  </div>
}

// The levels are text so that their columns are aligned as words are.
data Row { position: Int, standing: Standing, twice: Text, once: Text }

Row is fields.Fields

fn Row.new(position: Int, standing: Standing) -> Row {
  Row {
    position,
    standing,
    twice: "{standing.score.passed_twice}",
    once: "{standing.score.passed_once}",
  }
}

view StandingsTable(contest: Overview, everyone: List<Standing>) {
  live ladder = contest.setup.ladder
  live columns = [
    data_table.column("standing.place", "Place"),
    data_table.column("standing.name", "Chemist", cell_class: "card-top"),
    data_table.column("twice", "Passed twice"),
    data_table.column("once", "Passed once"),
    data_table.column("rungs", "Ladder", cell_class: "wide-only", has_data: false),
    data_table.column("standing.is_finished", "Run"),
  ]
  live rows = List.filled_by(everyone.size, position => Row(position, everyone[position]))
  live table = data_table.table(@rows, row => "{row.position}", @columns)

  <data_table.Table table={@table} label="Chemists by place" empty="Nobody has taken a set yet.">
    view cell(row, field) {
      standing = row.standing
      match field {
        "standing.place" => <b>
          if standing.place is some(place) { "{place}" } else { "–" }
        </b>
        "standing.name" => <span>
          <b>{standing.name}</b> if standing.is_you {
            " " <span class="badge primary you">"You"</span>
          }
        </span>
        "twice" => <LevelText level={standing.score.passed_twice} ladder={@ladder}/>
        "once" => <LevelText level={standing.score.passed_once} ladder={@ladder}/>
        "rungs" => <Rungs score={standing.score} levels={@ladder.levels}/>
        else => "{run_in_words(standing.is_finished, is_closed: contest.stage is :closed)}"
      }
    }
  </data_table.Table>
  if @table.page_count > 1 { <data_table.Footer table={@table}/> }
}

table run_in_words(is_finished: Bool, is_closed: Bool) -> Str {
  true  | _     => "Finished"
  false | false => "Still going"
  false | true  => "Unfinished"
}

view Rungs(score: Score, levels: Int) {
  <span class="rungs" aria-hidden="true">
    for level in 1..=levels {
      <span
        class.twice={level <= score.passed_twice}
        class.once={score.passed_twice < level <= score.passed_once}
      ></span>
    }
  </span>
}
