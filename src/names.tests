// No two accounts come to have the same name.
import calls { Edit }
import tasks
import test_tabs { css }
import server/scenarios { TestClient, checkpoint, consistently, start }
import ./helpers/old_data { before_sparing, play_from }
import ./helpers/users { id_of, invited, invited_chemist, rename, returning, signed_in }
import ./main { play }
import ./people
import ./account

const taken = "That name is taken."

fn invite(admin: TestClient, name: Str, mailbox: Str) {
  admin.send(Server.people.invite(name, "{mailbox}@example.com", :chemist))
}

test "a chemist can't take a rival's name, and is told so" with scenarios, test_tabs {
  play(() => {
    (ann, bo) = (invited_chemist("Ann"), invited_chemist("Bo"))
    tab = bo.open_tab("/account")
    tab.type("Your name", " ann ")
    tab.click("Save name")
    expect tab.is_visible(taken) and bo.send(Server.account.my_name()) == "Bo"
    expect rename(ann, "ANN") == "ANN" and rename(bo, "Ann B") == "Ann B"
  })
}

test "an invitation under a name that's taken makes no account" with scenarios, test_tabs {
  play(() => {
    (admin, _) = (signed_in("admin"), invited_chemist("Ann"))
    (tab, since) = (admin.open_tab("/people"), checkpoint())
    tab.type("Their name", "ANN")
    tab.type("Their email", "new@example.com")
    tab.click("Invite")
    expect tab.texts(css(".field-error")) == [taken]
    expect admin.send(Server.people.list()).size == 2
    expect consistently(20s, () => since.outgoing_calls("MAIL").is_empty())
  })
}

test "an invited or disabled account keeps its name, and a withdrawn one frees it" with scenarios {
  play(() => {
    (admin, bo, (_, di_id)) = (signed_in("admin"), invited_chemist("Bo"), invited("Di"))
    admin.send(Server.people.set_disabled(di_id, true))
    for _ in 0..2 { invite(admin, "Cy", "cy") }
    expect invite(admin, "Bo", "cy") fails e and e.message == taken
    for name in ["cy", "di", "Di\u{a0}"] { expect rename(bo, name) fails e and e.message == taken }

    admin.send(Server.people.withdraw(id_of(admin, "cy")))
    expect rename(bo, "Cy") == "Cy"
  })
}

test "of three who ask for a name at once, one gets it" with scenarios {
  play(() => {
    (admin, ann, bo) = (signed_in("admin"), invited_chemist("ann"), invited_chemist("bo"))
    (first, second, third) = simulate(
      only: [],
      () => tasks.all(
        () => ann.post_call(Server.account.rename(Edit.of("ann", "Cy"))),
        () => bo.post_call(Server.account.rename(Edit.of("bo", "cy"))),
        () => admin.post_call(Server.people.invite("CY", "cy@example.com", :chemist)),
      ),
    )
    expect [first.status(), second.status(), third.status()].sorted() == [200, 400, 400]
  })
}

test "names that already clash stay, but can't be made more alike" with scenarios {
  play_from(before_sparing, () => {
    (admin, bo) = (returning("admin"), returning("bo"))
    expect rename(bo, "Ann") == "Ann"
    invite(admin, "ANN", "cy")
    expect rename(bo, "ann") fails e and e.message == taken
    expect admin.send(Server.people.list()).map(it => copy it.name).sorted()
      == ["ANN", "Admin", "Ann", "ann"]
  })
}

test "an admin is added at a start even if their name is taken" with scenarios {
  play(() => {
    start(["ADMIN_EMAIL=second@example.com"])
    expect signed_in("second").send(Server.people.list()).map(it => copy it.name)
      == ["Admin", "Admin"]
  })
}
