import calls { Seen }
import test_tabs { css }
import server/scenarios { becomes_true }
import ./helpers/lab { keep_one_set, open_contest, sniff }
import ./helpers/users { invited, invited_chemist, signed_in }
import ./main { play }
import ./stages

// The counts are those of the vials A, B and C, and B is the odd one.
fn is_marked(a: Int, b: Int, c: Int) -> Bool {
  vials =
    [("A", a), ("B", b), ("C", c)].map(((code, times_chosen)) => VialCount { code, times_chosen })
  looks_wrong(vials, "B")
}

test "a set is marked when three chose one matching vial, and are over half of its answers" {
  expect is_marked(3, 0, 0) and is_marked(0, 0, 3) and is_marked(3, 1, 1) and is_marked(3, 0, 4)
  expect not is_marked(0, 0, 0) and not is_marked(2, 0, 0) and not is_marked(0, 9, 0)
  expect not is_marked(2, 0, 2) and not is_marked(3, 0, 3) and not is_marked(4, 4, 0)
}

test "the bench counts each vial's choices, and marks a set to check" with scenarios, test_tabs {
  play(() => {
    admin = signed_in("admin")
    (id, other_id) = (open_contest(admin, 2), open_contest(admin, 2))
    for contest_id in [id, other_id] { keep_one_set(admin, contest_id, 2) }
    sniff(invited_chemist("zed"), other_id, "++-")
    tab = admin.open_tab("/contests/{id}/bench")
    for (name, answer, counts, marks) in [
      ("al", "-", "1 0 0", 0),
      ("bo", "-", "2 0 0", 0),
      ("cy", "-", "3 0 0", 1),
      ("di", "+", "3 1 0", 1),
      ("ed", "+", "3 2 0", 1),
      ("flo", "x", "3 2 1", 0),
    ] {
      sniff(invited_chemist(name), id, "++{answer}")
      expect becomes_true(
        2s,
        () => tab.texts(css("tr:nth-child(3) .chosen data")).join(" ") == counts,
      )
      expect tab.count(css("td .needs-check", text: "Check this set")) == marks
    }

    expect tab.texts(css("tr:nth-child(3) .chosen small")) == ["211", "212", "213"]
  })
}

test "a steward lists just the marked sets, which are still handed out" with scenarios, test_tabs {
  play(() => {
    admin = signed_in("admin")
    id = open_contest(admin, 2)
    keep_one_set(admin, id, 1)
    for name in ["al", "bo", "cy", "di"] { sniff(invited_chemist(name), id, "x") }
    tab = admin.open_tab("/contests/{id}/bench")
    tab.click("1 to check")
    expect tab.texts(css("td b")) == ["Set 1"]
    tab.click("1 to check")
    expect tab.count(css("td b")) == 6
  })
}

test "only its stewards get a contest's counts, even after the close" with scenarios {
  play(() => {
    (admin, (sam, _), ann) = (signed_in("admin"), invited("sam", :steward), invited_chemist("ann"))
    id = open_contest(sam, 2)
    sniff(ann, id, "-")
    if each(false, true) { sam.send(Server.stages.close(id, 1)) }
    expect sam.send(Server.tallies.list(id)).sum(it => it.vials[0].times_chosen) == 1
    for outsider in [copy ann, copy admin] {
      expect outsider.send(Server.tallies.list(id)) fails e and e.kind is :forbidden
    }
  })
}
