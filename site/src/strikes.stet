// What the page says of striking a set.
import calls
import fields
import extra/data_table
import widgets/dialog
import ../../share/ladder { Ladder }
import ../../src/contests { Overview, Seat }
import ../../src/striking { Effect, Reason, StruckSet }
import ./run_details { LevelText }

table reason_in_words(reason: Reason) -> Str {
  :recorded_wrongly => "recorded wrongly"
  :poured_wrongly   => "poured wrongly"
  :spoiled          => "spoiled"
}

pub view StrikeDialog(id: Text, number: Int, is_struck: Bool, on.close) {
  live effect = Server.striking.preview(id, number)

  <dialog.Dialog aria-label="Strike a set" on.close={on.close()}>
    if is_struck {
      // Another steward has got there first.
      <div class="stack">
        <h2>"Set {number} has been struck"</h2>
        <button on.click={on.close()}>"Done"</button>
      </div>
    } else if @effect is some(effect) {
      <StrikeForm id={id} number={number} effect={effect} on.close={on.close()}/>
    } else {
      <span class="spinner" role="status" aria-label="Counting its misses"></span>
    }
  </dialog.Dialog>
}

view StrikeForm(id: Text, number: Int, effect: Effect, on.close) {
  live decision = calls.deciding_on(effect)

  <form
    data-never-store=""
    on.submit={
      await Server.striking.strike(id, number, @decision.seen, form)
      await on.close()
    }
  >
    <h2>"Strike set {number}?"</h2>
    <p class="effect" role="status">
      "This gives back " <b>{effect.misses.with_noun("miss", "misses")}</b>
      " and reopens " <b>{effect.runs.with_noun("run", "runs")}</b> "."
    </p>
    <p class="muted">
      "The set is retired, and nobody's level or score changes. Everyone will see your name and your reason. It can't be undone."
    </p>
    <fieldset name="reason">
      <legend>"The set was"</legend>
      for reason in Reason.all {
        <label>
          <input type="radio" name="reason" value={reason.name} required/>
          {reason_in_words(reason)}
        </label>
      }
    </fieldset>
    <footer>
      <button type="button" on.click={on.close()}>"Cancel"</button>
      <button class="danger">"Strike"</button>
    </footer>
  </form>
}

pub view GivenBackNotice(contest: Overview) {
  news = contest.given_back else return
  cause: Text = if news.misses == 1 {
    "A set that you missed was struck, so that miss was given back."
  } else {
    "{news.misses} sets that you missed were struck, so those misses were given back."
  }

  <p class="alert success given-back" role="status">
    "{cause} {outlook(news.is_finished, contest.seat)}"
  </p>
}

table outlook(is_finished: Bool, seat: Seat) -> Str {
  true  | _        => "Your run stays over, since you passed the faintest level twice."
  false | :chemist => "You can go on."
  false | _        => "You can't go on while you're a steward."
}

// The level is text so that its column is aligned as words are.
data Row { set: StruckSet, level: Text }

Row is fields.Fields

pub view StruckSets(struck: List<StruckSet>, ladder: Ladder) {
  live columns = [
    data_table.column("set.number", "Set"),
    data_table.column("level", "Level"),
    data_table.column("set.reason", "Reason"),
    data_table.column("set.steward", "Struck by"),
  ]
  live rows = struck.map(set => Row { set, level: "{set.level}" })
  live table = data_table.table(@rows, row => "{row.set.number}", @columns)

  <section class="struck-sets">
    <hgroup>
      <h2>"Struck sets"</h2>
      <p>"Misses in these sets don't count. Nobody's level or score was changed."</p>
    </hgroup>
    <data_table.Table table={@table} label="Struck sets">
      view cell(row, field) {
        match field {
          "set.number" => <b>"Set {row.set.number}"</b>
          "level" => <LevelText level={row.set.level} ladder={ladder}/>
          "set.reason" => "{reason_in_words(row.set.reason)}"
          else => "{@table.cell_text(row, field)}"
        }
      }
    </data_table.Table>
    if @table.page_count > 1 { <data_table.Footer table={@table}/> }
  </section>
}
