// The stewards' table of a contest's sets.
import calls
import fields
import icons { Icon }
import extra/data_table { DataTable, Query }
import widgets/dialog
import ../../src/contests { Overview }
import ../../src/sets { SetRecord, SetStatus }
import ../../src/tallies { Tally, VialCount }
import ./run_details { LevelText }
import ./set_forms { CorrectDialog }
import ./strikes { StrikeDialog }

// The level is text so that its column is aligned as words are.
data Row { set: SetRecord, level: Text, vials: List<VialCount>, is_struck: Bool, needs_check: Bool }

Row is fields.Fields

fn Row.new(tally: Tally) -> Row {
  Tally { set, vials, is_struck, needs_check } = tally
  Row { set, level: "{set.recipe.level}", vials, is_struck, needs_check }
}

pub view SetsTable(contest: Overview, tallies: List<Tally>) {
  var query = Query {}
  var to_correct: Int? = none
  var to_strike: Int? = none
  live only_marked = @query.filter_value("marked") != ""
  live columns = [
    data_table.column("set.number", "Set"),
    data_table.column("level", "Level", filter: true),
    data_table.column("set.recipe.odd", "Odd vial"),
    data_table.column("set.recipe.first_match", "Matching vials", also_shows: [
      "set.recipe.second_match",
    ]),
    data_table.column("chosen", "Times chosen", has_data: false),
    data_table.column("set.status", "Status", filter: true),
    data_table.column("set.times_handed_out", "Handed out"),
    data_table.actions_column("Actions", width: 128),
  ]
  live rows = tallies.filter(it => it.needs_check or not @only_marked).map(it => Row(it))
  live table = data_table.table(
    @rows,
    row => "{row.set.number}",
    @columns,
    @query,
    own_filters: ["marked"],
    on.query: @query = value,
  )

  <DataTable
    table={@table}
    label="Sets"
    empty="Plan some sets, or record ones that you've poured. Each level needs two before the contest can open."
  >
    view filters() {
      marked = tallies.count(tally => tally.needs_check)
      if marked > 0 or @only_marked {
        <button
          aria-pressed={@only_marked}
          on.click={@table.show(
            @query.with_filter_value("marked", if @only_marked { "" } else { "yes" })
          )}
        >
          <Icon name={icons.triangle_alert} class="warning"/>"{marked} to check"
        </button>
      }
    }
    view cell(row, field) {
      (set, recipe) = (row.set, row.set.recipe)
      match field {
        "set.number" => <b>"Set {set.number}"</b>
        "level" => <LevelText level={recipe.level} ladder={contest.setup.ladder}/>
        "set.recipe.odd" => <span class="code odd">{recipe.odd}</span>
        "set.recipe.first_match" => <span>
          <span class="code">{recipe.first_match}</span> " "
          <span class="code">{recipe.second_match}</span>
        </span>
        "chosen" => <Chosen vials={row.vials}/>
        "set.status" => <span class="standing">
          <Status status={set.status} is_struck={row.is_struck}/>
          if row.needs_check {
            <span class="badge warning needs-check">"Check this set"</span>
          }
        </span>
        "actions" => if contest.stage != :closed and not row.is_struck {
          <SetButtons
            contest={contest}
            set={set}
            on.correct={@to_correct = set.number}
            on.strike={@to_strike = set.number}
          />
        }
        else => "{@table.cell_text(row, field)}"
      }
    }
  </DataTable>

  // These aren't in the set's row, which pouring or a new answer can take out of a filtered list.
  if tallies.first_where(it => it.set.number == @to_correct)?.set is some(set)
      and set.status != :retired
      and contest.stage != :closed {
    <CorrectDialog key={set.number} contest={contest} set={set} on.close={@to_correct = none}/>
  }
  if @to_strike is some(number) {
    <StrikeDialog
      key={number}
      id={contest.id}
      number={number}
      is_struck={tallies.any(tally => tally.set.number == number and tally.is_struck)}
      on.close={@to_strike = none}
    />
  }
}

view Chosen(vials: List<VialCount>) {
  <span class="chosen">
    for vial in vials {
      <span>
        <small class="muted">{vial.code}</small> " "
        <data value="{vial.times_chosen}" class.muted={vial.times_chosen == 0}>
          "{vial.times_chosen}"
        </data> " "
      </span>
    }
  </span>
}

view Status(status: SetStatus, is_struck: Bool) {
  match status {
    :planned => <span class="status warning">"Planned"</span>
    :ready => <span class="status success">"Ready"</span>
    :retired if is_struck => <span class="status danger">"Struck"</span>
    :retired => <span class="status muted">"Retired"</span>
  }
}

view SetButtons(contest: Overview, set: SetRecord, on.correct, on.strike) {
  live decision = calls.deciding_on(set.recipe)

  fn retire() {
    detail = "It won't be handed out again, and anyone who has it will take another. Its answers so far stand."
    if await dialog.confirm(
      "Retire set {set.number}?",
      detail: detail,
      accept: "Retire",
      is_destructive: true,
    ) {
      await Server.sets.retire(contest.id, set.number, set.status, @decision.seen)
    }
  }

  <span class="actions">
    if set.status != :retired {
      <button
        class="ghost icon small retire"
        aria-label="Retire set {set.number}"
        data-tip="Retire"
        on.click={await retire()}
      >
        <Icon name={icons.archive}/>
      </button>
    }
    if set.times_handed_out > 0 {
      <button
        class="ghost icon small strike"
        aria-label="Strike set {set.number}"
        data-tip="Strike"
        on.click={on.strike()}
      >
        <Icon name={icons.ban}/>
      </button>
    } else if set.status != :retired {
      <button
        class="ghost icon small correct"
        aria-label="Correct set {set.number}"
        data-tip="Correct"
        on.click={on.correct()}
      >
        <Icon name={icons.pencil}/>
      </button>
    }
  </span>
}
