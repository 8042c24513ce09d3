// What goes around each of a contest's screens.
import calls
import icons { Icon }
import router
import widgets/dialog
import widgets/tabs
import ../../src/contests { Overview, Seat }
import ../../src/stages
import ./home_screen { StageBadge }
import ./layout { Shell }
import ./strikes { GivenBackNotice }

pub view ContestLayout(id: Text, children: view()) at "/contests/{id}" in Shell {
  live contest = await Server.contests.one(id)

  <title>{@contest.setup.title}</title>
  <header class="screen-only">
    <hgroup>
      <div class="row"><h1>{@contest.setup.title}</h1><StageBadge stage={@contest.stage}/></div>
      <p>"{@contest.setup.material} · Stewarded by {@contest.stewards.join(", ")}"</p>
    </hgroup>
    match @contest.seat {
      :steward => <StewardButtons contest={@contest}/>
      :other_steward => <JoinButton contest={@contest}/>
      else => {}
    }
  </header>
  <GivenBackNotice contest={@contest}/>
  <tabs.Tabs
    id="sections"
    class="screen-only"
    aria-label="Sections"
    items={sections_for(@contest.seat)}
    selected={section_at(router.segments().get(2) else "")}
    on.select={router.push(value.address(id))}
  >
    view label(section) { {section.label} }
  </tabs.Tabs>
  <tabs.Panel id="sections" class="stack sections">children()</tabs.Panel>
}

table Section | label: Str {
  run         | "My run"
  bench       | "Bench"
  paths       | "Paths"
  standings   | "Standings"
}

fn sections_for(seat: Seat) -> List<Section> {
  match seat {
    :chemist | :former_chemist => [:run, :standings]
    :steward => [:bench, :paths, :standings]
    :other_steward | :former_steward => [:standings]
  }
}

fn Section.address(self, id: Str) -> Href {
  if self is :standings { "/contests/{id}" } else { "/contests/{id}/{@name}" }
}

fn section_at(segment: Str) -> Section {
  if segment == "pouring" { :bench } else { Section.from_name(segment) else :standings }
}

view StewardButtons(contest: Overview) {
  live decision = calls.deciding_on(contest.setup)

  fn open() {
    detail = "Chemists can then start. You can still add sets, but the levels and misses are fixed."
    if await dialog.confirm("Open this contest?", detail: detail, accept: "Open it") {
      await Server.stages.open(contest.id, @decision.seen)
    }
  }

  fn close() {
    unfinished_runs = contest.unfinished_runs
    unfinished = unfinished_runs.with_noun("run is", "runs are")
    detail: Text = "{unfinished} unfinished. Closing ends every run where it is, and shows chemists the answers to their sets. It can't be undone."
    if await dialog.confirm(
      "Close this contest?",
      detail: detail,
      accept: "Close it",
      is_destructive: true,
    ) {
      await Server.stages.close(contest.id, unfinished_runs)
    }
  }

  if contest.stage != :closed {
    <a class="button ghost" href="/contests/{contest.id}/edit"><Icon name={icons.pencil}/>"Edit"</a>
  }
  match contest.stage {
    :preparing => <button class="primary" on.click={await open()}>"Open contest"</button>
    :open => <button on.click={await close()}>"Close contest"</button>
    :closed => {}
  }
}

view JoinButton(contest: Overview) {
  <button
    on.click={
      detail = "You'll see its answers, so you can never compete in it, even if your role changes."
      if await dialog.confirm("Help steward this contest?", detail: detail, accept: "Join") {
        await Server.contests.join_stewards(contest.id)
        router.push("/contests/{contest.id}/bench")
      }
    }
  >
    "Help steward"
  </button>
}
