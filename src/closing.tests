// What a chemist is told once the contest has closed.
import calls { Seen }
import test_tabs { css }
import server/scenarios { TestClient }
import ./helpers/lab { open_contest, retiring, take_set, warm_up }
import ./helpers/users { invited_chemist, signed_in }
import ./main { play }
import ./stages
import ./standings
import ./runs

const cut_short: List<Text> = [
  "The contest has closed. You didn't pass a level twice this time.",
  "See the standings",
]

const absent: List<Text> = ["This contest has closed, and you didn't take part."]

fn told(chemist: TestClient, id: Str) -> List<Text> {
  chemist.open_tab("/contests/{id}/run").texts(css(".sniffing > p, .sniffing > a"))
}

test "a chemist who only warmed up, or only took a set, has taken part" with scenarios, test_tabs {
  play(() => {
    (admin, ann, bo, di) =
      (signed_in("admin"), invited_chemist("Ann"), invited_chemist("Bo"), invited_chemist("Di"))
    id = open_contest(admin, 2)
    _ = warm_up(ann, id, '+')
    _ = take_set(bo, id)
    admin.send(Server.stages.close(id, 2))
    expect told(ann, id) == cut_short and told(bo, id) == cut_short and told(di, id) == absent

    expect di.send(Server.standings.list(id)).map(it => (copy it.name, it.place))
      == [("Ann", none), ("Bo", none)]
    expect di.open_tab("/contests/{id}").count(css("td", text: "Unfinished")) == 2
  })
}

type Step = look | take_set | take_warm_up | answer | retire_level_1

test "just those who aren't in the standings are told that they didn't take part"
    with scenarios, test_tabs {
  set_time_limit(5m)
  steps = [Step.all[each(0..Step.all.size)], Step.all[each(0..Step.all.size)]]
  play(() => {
    (admin, ann) = (signed_in("admin"), invited_chemist("Ann"))
    id = open_contest(admin, 2)
    for step in steps { try_step(step, ann, admin, id) }
    admin.send(Server.stages.close(id, 1))

    has_asked = steps.any(step => step is :take_set | :take_warm_up)
    expect ann.send(Server.standings.list(id)).any(it => it.is_you) == has_asked
    expect told(ann, id) == if has_asked { cut_short } else { absent }
    expect not ann.open_tab("/contests/{id}/run").is_visible("Ready when your nose is")
  })
}

// The server refuses some of these, as it does an answer with no set.
fn try_step(step: Step, chemist: TestClient, steward: TestClient, id: Str) {
  match step {
    :look => _ = chemist.post_call(Server.runs.mine(id))
    :take_set => _ = chemist.post_call(Server.runs.take_set(id))
    :take_warm_up => _ = chemist.post_call(Server.runs.take_warm_up(id))
    :answer => for n in [1, 2] { _ = chemist.post_call(Server.runs.answer(id, n, "1{n}1")) }
    :retire_level_1 => for n in [1, 2] { steward.send(retiring(id, n)) }
  }
}
