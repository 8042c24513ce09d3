// Where a contest's stewards prepare its sets.
import icons { Icon }
import ../../share/ladder { Ladder }
import ../../src/watching { LevelStock }
import ./contest_layout { ContestLayout }
import ./set_forms { PlanDialog, RecordDialog }
import ./sets_table { SetsTable }
import ./vial { Vial, tint }
import ../../src/contests
import ../../src/tallies

view BenchScreen(id: Text) at "/contests/{id}/bench" in ContestLayout {
  live contest = await Server.contests.one(id)
  live tallied = await Server.tallies.list(id)
  live stock = await Server.watching.stock(id)
  live unpoured = @tallied.count(tally => tally.set.status is :planned)
  var is_planning = false
  var is_recording = false

  for shelf in @stock if not shelf.waiting.is_empty() {
    <p class="alert danger">
      "Level {shelf.level} needs another set for {shelf.waiting.join(", ")}."
    </p>
  }
  <ol class="stock" aria-label="Levels">
    for shelf in @stock {
      <Shelf shelf={shelf} ladder={@contest.setup.ladder} is_open={@contest.stage is :open}/>
    }
  </ol>
  <header>
    <hgroup>
      <h2>"Sets"</h2>
      <p>"This list has the answers, so keep it out of the chemists' sight."</p>
    </hgroup>
    if @contest.stage != :closed {
      <button on.click={@is_planning = true}><Icon name={icons.dices}/>"Plan sets"</button>
      <button on.click={@is_recording = true}><Icon name={icons.plus}/>"Record a set"</button>
    }
  </header>
  if @unpoured > 0 and @contest.stage != :closed {
    <p class="alert warning">
      <span>
        "{@unpoured.with_noun("set is", "sets are")} waiting to be poured. "
        <a href="/contests/{id}/pouring">"Open the pouring sheet"</a>
      </span>
    </p>
  }
  <SetsTable contest={@contest} tallies={@tallied}/>
  if @is_planning {
    <PlanDialog contest={@contest} on.close={@is_planning = false}/>
  }
  if @is_recording {
    <RecordDialog contest={@contest} on.close={@is_recording = false}/>
  }
}

view Shelf(shelf: LevelStock, ladder: Ladder, is_open: Bool) {
  <li class.run-out={not shelf.waiting.is_empty()}>
    <Vial strength={tint(shelf.level, ladder.levels)}/>
    <div>
      <b>"Level {shelf.level}"</b>
      <small class="muted">{ladder.dilution(shelf.level)}</small>
      <span class="ready">"{shelf.sets_ready} ready"</span>
      if is_open {
        <small class="here muted">
          if shelf.chemists == 0 {
            "Nobody here"
          } else {
            "{shelf.chemists.with_noun("chemist", "chemists")}"
          }
        </small>
      }
    </div>
  </li>
}
