import test_tabs { css }
import server/scenarios { anonymous, as_user, becomes_true }
import ./contests { Setup }
import ./helpers/lab {
  odd_code, open_contest, recipe, record_set, retiring, run_of, short_cup, sniff, sniff_sets,
  take_set, with_miss_limit,
}
import ./helpers/users { invited, invited_chemist, signed_in }
import ./main { play }
import ./planning
import ./roles { Role }
import ./runs
import ./sets
import ./standings
import ./people
import ./stages

test "a steward sees every path, and each chemist's choices" with scenarios, test_tabs {
  play(() => {
    admin = signed_in("admin")
    id = open_contest(admin)
    tab = admin.open_tab("/contests/{id}/paths")
    expect tab.screen().contains("once they've taken a set")

    given = sniff_sets(invited_chemist("bo"), id, "-+--")
    sniff(invited_chemist("ann"), id, "+++")
    scenarios.wait(2s)
    expect tab.texts(css(".path b")) == ["ann", "bo"]
    expect tab.texts(css(".path small"))
      == ["Level 2 · 3 answers · 0 misses", "Level 1 · 4 answers · 3 misses"]
    expect tab.texts(css(".path .badge")) == ["Between sets", "Finished"]
    expect tab.attribute(css(".path:first-child .plot > svg"), "aria-label")
      == "The levels in this run: 1, 1, 2, 2"

    tab.click("bo's run")
    expect tab.texts(css(".code:not(.odd)"))
      == [given[3].codes[0], given[2].codes[0], given[1].codes[1], given[0].codes[0]]
    expect tab.texts(css(".code.odd")) == given.reversed().map(set => odd_code(set))
  })
}

test "a chemist's situation decides their badge on Paths, and whether they see the briefing"
    with scenarios, test_tabs {
  play(() => {
    (admin, briefing) = (signed_in("admin"), "Vials are on bench 4")
    id = open_contest(admin, 2, Setup { ..short_cup, briefing })
    chemists = ["Ann", "Bo", "Cy", "Di"].map(name => invited_chemist(name))
    held = take_set(chemists[0], id)
    sniff(chemists[1], id, "+-")
    sniff(chemists[2], id, "--")
    expect chemists.map(chemist => chemist.open_tab("/contests/{id}/run").is_visible(briefing))
      == [true, false, false, true]

    tab = admin.open_tab("/contests/{id}/paths")
    expect tab.texts(css(".path .badge")) == ["Has set {held.number}", "Needs a set", "Finished"]
    admin.send(Server.stages.close(id, 2))
    expect becomes_true(2s, () => tab.is_visible("Closed"))
    expect tab.texts(css(".path .badge")) == ["Unfinished", "Unfinished", "Finished"]
  })
}

test "the bench shows where the chemists are, and who is waiting" with scenarios, test_tabs {
  play(() => {
    admin = signed_in("admin")
    id = open_contest(admin, 3)
    _ = record_set(admin, id, recipe(3, 4))
    _ = admin.send(Server.planning.fill(id, 4))
    for (name, answers) in [("ann", "-++-"), ("bo", "++"), ("cy", "---"), ("di", "+")] {
      sniff(invited_chemist(name), id, answers)
    }

    tab = admin.open_tab("/contests/{id}/bench")
    expect tab.texts(css(".stock .ready")) == ["3 ready", "3 ready", "4 ready"]
    expect tab.texts(css(".stock .here")) == ["2 chemists", "1 chemist", "Nobody here"]
    expect tab.texts(css(".alert")) == [
      "Level 1 needs another set for ann.",
      "2 sets are waiting to be poured. Open the pouring sheet",
    ]
  })
}

test "the bench shows a chemist who is waiting for their first set" with scenarios, test_tabs {
  play(() => {
    admin = signed_in("admin")
    id = open_contest(admin, 2)
    for nth in 1..=2 { admin.send(retiring(id, nth)) }

    tab = invited_chemist("ann").open_tab("/contests/{id}/run")
    tab.click("Take my first set")
    expect tab.screen().contains("Rest your nose while a steward pours one.")
    expect admin.open_tab("/contests/{id}/bench").is_visible("Level 1 needs another set for ann.")
  })
}

test "the bench leaves out a waiting chemist for as long as they can't compete"
    with scenarios, test_tabs {
  play(() => {
    (admin, (ann, ann_id)) = (signed_in("admin"), invited("ann"))
    id = open_contest(admin, 2, with_miss_limit(4))
    sniff(ann, id, "--")
    tab = admin.open_tab("/contests/{id}/bench")
    for (leaving, coming_back) in [
      (Server.people.set_disabled(ann_id, true), Server.people.set_disabled(ann_id, false)),
      (Server.people.set_role(ann_id, :steward), Server.people.set_role(ann_id, :chemist)),
    ] {
      admin.send(leaving)
      expect becomes_true(3s, () => tab.count(css(".alert")) == 0)
      expect tab.texts(css(".stock .here"))[0] == "Nobody here" and tab.count(css(".run-out")) == 0
      expect admin.send(Server.standings.list(id)).map(line => copy line.name) == ["ann"]
      expect admin.send(Server.contests.one(id)).unfinished_runs == 1

      admin.send(coming_back)
      expect becomes_true(3s, () => tab.is_visible("Level 1 needs another set for ann."))
      expect tab.texts(css(".stock .here"))[0] == "1 chemist"
    }
  })
}

type AccountChange = set_disabled(Bool) | set_role(Role)
type Entrant = ann | bo | cy

// This goes by whether the server lets each chemist go on, and not by what their account says.
test "the bench has just the chemists who can go on" (changes: [(Entrant, AccountChange); 4])
    with scenarios {
  set_time_limit(5m)
  play(() => {
    (admin, accounts) = (signed_in("admin"), Entrant.all.map(entrant => invited(entrant.name)))
    id = open_contest(admin, 2)

    // Ann is waiting on level 1 and Bo on level 2, where Cy still has a set to answer.
    sniff(accounts[0].0, id, "--")
    sniff(accounts[1].0, id, "++++-")
    sniff(accounts[2].0, id, "++")
    for (entrant, change) in changes {
      account_id = accounts[Int(entrant)].1
      match change {
        :set_disabled(is_disabled) =>
          admin.send(Server.people.set_disabled(account_id, is_disabled))
        :set_role(role) => admin.send(Server.people.set_role(account_id, role))
      }

      going = Entrant.all.map(it => Text(it.name)).filter(name => can_go_on(name, id))
      (first, second) = (going.filter(name => name == "ann"), going.filter(name => name != "ann"))
      expect admin.send(Server.watching.stock(id))
          .map(level => (level.chemists, copy level.waiting))
        == [(first.size, first), (second.size, second.filter(name => name == "bo")), (0, [])]
    }
  })
}

fn can_go_on(name: Str, id: Str) -> Bool {
  reply = anonymous().post_call(Server.account.sign_in("{name}@example.com", "a-password"))
  reply.status() == 200
    and as_user(name).with_login(reply).post_call(Server.runs.take_set(id)).status() == 200
}

test "a chemist can't see another's run, or tell whether there is one" with scenarios, test_tabs {
  play(() => {
    (id, (ann, ann_id), bo) =
      (open_contest(signed_in("admin"), 2), invited("ann"), invited_chemist("bo"))
    sniff(ann, id, "+")
    for screen in ["bench", "edit", "pouring", "paths", "paths/nobody"] {
      expect bo.open_tab("/contests/{id}/{screen}")
        .is_visible("That's only for this contest's stewards.")
    }

    expect bo.send(Server.watching.one(id, ann_id)) fails e and e.kind is :forbidden
    expect bo.send(Server.watching.stock(id)) fails e and e.kind is :forbidden
  })
}

test "a steward who is made a chemist no longer sees any choice or odd vial" with scenarios {
  play(() => {
    (admin, (sam, sam_id), (ann, ann_id)) =
      (signed_in("admin"), invited("sam", :steward), invited("ann"))
    id = open_contest(sam, 2)
    given = sniff_sets(ann, id, "-")
    expect sam.send(Server.watching.one(id, ann_id)).run.trials[0].odd == odd_code(given[0])

    admin.send(Server.people.set_role(sam_id, :chemist))
    expect sam.send(Server.watching.one(id, ann_id)) fails e and e.kind is :forbidden
    expect sam.send(Server.watching.everyone(id)) fails e and e.kind is :forbidden
    expect sam.send(Server.sets.list(id)) fails e and e.kind is :forbidden
    expect run_of(sam, id).trials.is_empty()
  })
}
