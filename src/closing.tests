// What a chemist is told once the contest has closed.
import test_tabs { css }
import server/scenarios { TestClient }
import ./account { joined, signed_in }
import ./lab { next_set, open_contest, warm_up }
import ./main { play }
import ./stages
import ./standings

const cut_short: List<Text> = [
  "The contest has closed. You didn't pass a level twice this time.",
  "See the standings",
]

const absent: List<Text> = ["This contest has closed, and you didn't take part."]

fn told(chemist: TestClient, id: Str) -> List<Text> {
  chemist.open_tab("/contests/{id}/run").texts(css(".sniffing > p, .sniffing > a"))
}

test "a chemist who only warmed up, or only took a set, has taken part" with scenarios, test_tabs {
  play(() => {
    (admin, ann, bo, di) = (signed_in("admin"), joined("Ann"), joined("Bo"), joined("Di"))
    id = open_contest(admin, 2)
    _ = warm_up(ann, id, '+')
    _ = next_set(bo, id)
    admin.send(Server.stages.close(id, 2))
    expect told(ann, id) == cut_short and told(bo, id) == cut_short and told(di, id) == absent

    expect di.send(Server.standings.list(id)).map(it => (copy it.name, it.place))
      == [("Ann", none), ("Bo", none)]
    expect di.open_tab("/contests/{id}").count(css("td", text: "Unfinished")) == 2
  })
}
