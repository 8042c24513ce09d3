// Where a chemist takes a set, picks the odd vial, and follows their own run.
import ../../src/contests { Overview }
import ./contest_layout { ContestLayout }
import ./path_chart { Legend, PathChart }
import ./run_details { RunStats, TrialLog }
import ./sniffing { Sniffing }
import ../../src/runs

view RunScreen(id: Text) at "/contests/{id}/run" in ContestLayout {
  live contest = await Server.contests.one(id)
  live run = await Server.runs.mine(id)

  <div class="run">
    if @contest.seat is :chemist {
      <Sniffing contest={@contest} run={@run}/>
    } else {
      <p class="empty">
        "Stewards can't compete, and nor can anyone who has stewarded this contest."
      </p>
    }
    <RunStats run={@run} ladder={@contest.setup.ladder}/>
  </div>
  if not @run.trials.is_empty() {
    <section>
      <h2>"Your path"</h2>
      <PathChart run={@run} ladder={@contest.setup.ladder}/>
      <Legend/>
    </section>
    <section>
      <h2>"Your answers"</h2>
      <TrialLog trials={@run.trials} ladder={@contest.setup.ladder}/>
    </section>
  }
  <HowItWorks contest={@contest}/>
}

view HowItWorks(contest: Overview) {
  live ladder = contest.setup.ladder

  <section>
    <h2>"How it works"</h2>
    <ul class="how">
      <li><b>"Two right in a row"</b> "pass a level, and take you to a fainter one."</li>
      <li><b>"One miss"</b> "takes you back a level."</li>
      <li>
        <b>"Your score"</b>
        "is the faintest level that you pass twice, since luck can pass one once."
      </li>
      <li>
        <b>"Your run ends"</b>
        "at {@ladder.miss_limit} counted misses, or when you've passed level {@ladder.levels} twice."
      </li>
      if contest.ending is :sparing {
        <li>
          <b>"A miss is spared"</b>
          "if it would end your run above level 1, before you've passed any level twice. It takes you back, but isn't counted."
        </li>
      }
      <li>
        <b>"A struck set"</b>
        "is one that a steward found to be bad. A miss in it no longer counts, so a run that misses had ended can go on. Your level and passes stay as they are."
      </li>
      <li>
        <b>"A warm-up"</b>
        "is a level 1 set that doesn't count, whether you're right or not. You may have one, before your first set."
      </li>
    </ul>
  </section>
}
