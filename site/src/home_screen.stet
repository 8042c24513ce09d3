// The first screen, which lists the contests.
import icons { Icon }
import ../../src/account
import ../../src/contests { Overview, Stage }
import ./layout { Shell }
import ./strikes { GivenBackNotice }
import ./vial { Vial, tint }

view Home() at "/" in Shell {
  live overviews = await Server.contests.list()
  live is_steward = await Server.account.is_steward()
  live is_admin = await Server.account.is_admin()

  <header>
    <hgroup>
      <h1>"Contests"</h1>
      <p>"Three vials, and one is different. How faint can you go?"</p>
    </hgroup>
    if @is_steward {
      <a class="button primary" href="/new-contest"><Icon name={icons.plus}/>"New contest"</a>
    }
  </header>
  if @overviews.is_empty() {
    <p class="empty">
      if @is_admin {
        "Set up the first contest, and invite your chemists from People."
      } else if @is_steward {
        "Set up the first contest."
      } else {
        "No contest has opened yet."
      }
    </p>
  }
  <div class="contests">
    for contest in @overviews { <ContestCard contest={contest}/> }
  </div>
}

fn entrance(contest: Overview) -> Href {
  match contest.seat {
    :steward => "/contests/{contest.id}/bench"
    :chemist if contest.stage is :open => "/contests/{contest.id}/run"
    else => "/contests/{contest.id}"
  }
}

view ContestCard(contest: Overview) {
  live ladder = contest.setup.ladder

  <a class="contest card stack" href={entrance(contest)} aria-label={contest.setup.title}>
    <div class="row">
      <div class="rack">
        for level in 1..=@ladder.levels { <Vial strength={tint(level, @ladder.levels)}/> }
      </div>
      <StageBadge stage={contest.stage}/>
    </div>
    <hgroup>
      <h2>{contest.setup.title}</h2>
      <p>{contest.setup.material}</p>
    </hgroup>
    <small class="muted">
      "{@ladder.levels} levels, from {@ladder.dilution(1)} to {@ladder.dilution(@ladder.levels)}"
    </small>
    if contest.stage != :preparing { <Turnout contest={contest}/> }
    <GivenBackNotice contest={contest}/>
  </a>
}

view Turnout(contest: Overview) {
  <p class="turnout">
    <span><Icon name={icons.users}/>{contest.chemists.with_noun("chemist", "chemists")}</span>
    if not contest.leaders.is_empty() {
      verb = if contest.stage is :closed { "Won" } else { "Led" }
      <span><Icon name={icons.trophy}/>"{verb} by {contest.leaders.join(", ")}"</span>
    }
  </p>
}

pub view StageBadge(stage: Stage) {
  match stage {
    :preparing => <span class="badge warning">"Preparing"</span>
    :open => <span class="badge success">"Open"</span>
    :closed => <span class="badge">"Closed"</span>
  }
}
