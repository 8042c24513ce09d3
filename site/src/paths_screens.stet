// The screens where a contest's stewards follow everyone's path, and look at one run in full.
import avatar { Avatar }
import ../../share/ladder { Ladder }
import ../../src/runs { Situation }
import ../../src/watching { ChemistRun }
import ./contest_layout { ContestLayout }
import ./path_chart { Legend, PathChart }
import ./run_details { RunStats, TrialLog, uncounted_misses }
import ../../src/contests

view PathsScreen(id: Text) at "/contests/{id}/paths" in ContestLayout {
  live contest = await Server.contests.one(id)
  live chemists = await Server.watching.everyone(id)

  if @chemists.is_empty() {
    <p class="empty">"Each chemist's path will be drawn here, once they've taken a set."</p>
  } else {
    <Legend/>
    <div class="paths">
      for chemist in @chemists {
        <PathCard id={id} chemist={chemist} ladder={@contest.setup.ladder}/>
      }
    </div>
  }
}

view PathCard(id: Str, chemist: ChemistRun, ladder: Ladder) {
  live run = chemist.run
  live answers = @run.trials.size.with_noun("answer", "answers")
  live misses = @run.trials.count(trial => trial.outcome is :miss).with_noun("miss", "misses")
  live uncounted = uncounted_misses(@run)

  <a
    class="path card stack"
    href="/contests/{id}/paths/{chemist.chemist_id}"
    aria-label="{chemist.name}'s run"
  >
    <div class="row">
      <Avatar name={chemist.name}/>
      <div class="who">
        <b>{chemist.name}</b>
        <small class="muted">
          "Level {@run.progress.level} · {@answers} · {@misses}"
          if not @uncounted.is_empty() { " ({@uncounted.join(", ")})" }
        </small>
      </div>
      <SituationBadge situation={@run.situation}/>
    </div>
    <PathChart run={@run} ladder={ladder} is_compact={true}/>
  </a>
}

view SituationBadge(situation: Situation) {
  match situation {
    :ready => <span class="badge">"Between sets"</span>
    :sniffing(set) => <span class="badge primary">"Has set {set.number}"</span>
    :waiting => <span class="badge danger">"Needs a set"</span>
    :finished => <span class="badge success">"Finished"</span>
    :stopped | :absent => <span class="badge">"Unfinished"</span>
  }
}

view ChemistScreen(
  id: Text,
  chemist_id: Text,
) at "/contests/{id}/paths/{chemist_id}" in ContestLayout {
  live contest = await Server.contests.one(id)
  live chemist = await Server.watching.one(id, chemist_id)
  live ladder = @contest.setup.ladder

  <header>
    <div class="row">
      <h2>{@chemist.name}</h2><SituationBadge situation={@chemist.run.situation}/>
    </div>
    <a href="/contests/{id}/paths">"All paths"</a>
  </header>
  <RunStats run={@chemist.run} ladder={@ladder}/>
  <section><PathChart run={@chemist.run} ladder={@ladder}/><Legend/></section>
  if not @chemist.run.trials.is_empty() {
    <TrialLog trials={@chemist.run.trials} ladder={@ladder}/>
  }
}
