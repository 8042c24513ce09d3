import test_tabs { css, open_tab }
import server/scenarios { TestClient, anonymous, checkpoint, consistently, wait }
import ./helpers/old_data { disabled_invitee, play_from }
import ./helpers/users { id_of, invited, mailed_code, returning, signed_in }
import ./main { play }
import ./people
import ./reset

test "an admin invites someone as a steward, demotes them, and disables them"
    with scenarios, test_tabs {
  play(() => {
    (office, since) = (signed_in("admin").open_tab("/account"), checkpoint())
    office.click("People")
    office.type("Their name", "ann")
    office.type("Their email", "ann@example.com")
    office.type("Their role", "steward")
    office.click("Invite")
    anonymous().send(Server.reset.set_password(mailed_code("ann", since), "a-password"))

    ann = signed_in("ann")
    expect ann.send(Server.people.list()).size == 2
    office.click("Change ann@example.com")
    office.click("Make chemist")
    expect ann.send(Server.people.list()) fails e and e.kind is :forbidden
    office.click("Change ann@example.com")
    office.click("Disable")
    expect office.texts(css(".status")) == ["Active", "Disabled"]
    expect ann.send(Server.people.list()) fails e and e.kind is :signed_out
  })
}

test "staff can't give a role, or change their equals or an admin" with scenarios {
  play(() => {
    ((ann, _), _) = (invited("ann", :steward), invited("bo", :steward))
    inviting = Server.people.invite("cy", "cy@example.com", :steward)
    expect ann.send(inviting) fails e and e.kind is :forbidden
    for person in ann.send(Server.people.list()) {
      expect ann.send(Server.people.set_disabled(person.id, true)) fails e and e.kind is :forbidden
    }
  })
}

test "an admin can disable another, even the first, but not themselves" with scenarios {
  play(() => {
    ((ann, ann_id), first) = (invited("ann", :admin), signed_in("admin"))
    ann.send(Server.people.set_disabled(id_of(ann, "admin"), true))
    expect first.send(Server.people.list()) fails e and e.kind is :signed_out
    expect ann.send(Server.people.set_disabled(ann_id, true)) fails e and e.kind is :forbidden
  })
}

test "only an admin invites, invites again or withdraws an invitation" with scenarios {
  play(() => {
    (admin, (sam, _), start) = (signed_in("admin"), invited("sam", :steward), checkpoint())
    inviting_cy = Server.people.invite("cy", "cy@example.com", :chemist)
    admin.send(inviting_cy)
    first_code = mailed_code("cy", start)

    (everyone, cy_id, since) = (admin.send(Server.people.list()), id_of(admin, "cy"), checkpoint())
    expect sam.send(Server.people.invite("di", "sam2@example.com", :chemist)) fails e
      and e.kind is :forbidden
    expect sam.send(inviting_cy) fails e and e.kind is :forbidden
    expect sam.send(Server.people.withdraw(cy_id)) fails e and e.kind is :forbidden
    expect consistently(20s, () => since.outgoing_calls("MAIL").is_empty())
    expect admin.send(Server.people.list()) == everyone

    admin.send(inviting_cy)
    expect mailed_code("cy", since) != first_code
    admin.send(Server.people.withdraw(cy_id))
    expect admin.send(Server.people.list()).size == 2
  })
}

test "a steward is offered disabling and enabling, and nothing about invitations"
    with scenarios, test_tabs {
  play(() => {
    (admin, (sam, _), _) = (signed_in("admin"), invited("sam", :steward), invited("bo"))
    admin.send(Server.people.invite("cy", "cy@example.com", :chemist))
    for (viewer, is_admin) in [(copy sam, false), (admin, true)] {
      tab = viewer.open_tab("/")
      expect tab.screen().contains("invite your chemists") == is_admin
      tab.click("People")
      expect tab.is_visible("Their email") == is_admin
      expect tab.is_visible("Change cy@example.com") == is_admin
      if is_admin { tab.click("Change cy@example.com") }
      expect tab.is_visible("Withdraw invitation") == is_admin
    }

    office = sam.open_tab("/people")
    for (button, status) in [("Disable", "Disabled"), ("Enable", "Active")] {
      office.click("Change bo@example.com")
      office.click(button)
      expect office.texts(css(".status")) == ["Active", status, "Invited", "Active"]
    }
  })
}

// Returns Cy's id, and the code in the link that he was mailed.
fn invite_cy(admin: TestClient) -> (Text, Text) {
  since = checkpoint()
  admin.send(Server.people.invite("cy", "cy@example.com", :chemist))
  (id_of(admin, "cy"), mailed_code("cy", since))
}

test "nobody can disable someone who is only invited" with scenarios, test_tabs {
  play(() => {
    (admin, (sam, _)) = (signed_in("admin"), invited("sam", :steward))
    (cy_id, code) = invite_cy(admin)
    for staff in [copy sam, copy admin] {
      expect staff.send(Server.people.set_disabled(cy_id, true)) fails e and e.kind is :forbidden
    }

    (office, admins_tab) = (sam.open_tab("/people"), admin.open_tab("/people"))
    expect not office.is_visible("Change cy@example.com")
    admins_tab.click("Change cy@example.com")
    expect admins_tab.is_visible("Withdraw invitation") and not admins_tab.is_visible("Disable")

    anonymous().send(Server.reset.set_password(code, "a-password"))
    office.reload()
    for (button, status) in [("Disable", "Disabled"), ("Enable", "Active")] {
      office.click("Change cy@example.com")
      office.click(button)
      expect office.texts(css(".status")) == ["Active", status, "Active"]
    }
  })
}

type Meddling = disable | enable | withdraw | invite_again | promote | ask_for_a_link

test "whatever a steward does about an invitation, its newest link works" with scenarios {
  steps = [Meddling.all[each(0..Meddling.all.size)], Meddling.all[each(0..Meddling.all.size)]]
  play(() => {
    (admin, (sam, _), start) = (signed_in("admin"), invited("sam", :steward), checkpoint())
    (cy_id, _) = invite_cy(admin)
    everyone = admin.send(Server.people.list())
    wait(11m)  // Another link isn't mailed any sooner.
    for step in steps {
      _ = match step {
        :disable => sam.post_call(Server.people.set_disabled(cy_id, true))
        :enable => sam.post_call(Server.people.set_disabled(cy_id, false))
        :withdraw => sam.post_call(Server.people.withdraw(cy_id))
        :invite_again => sam.post_call(Server.people.invite("cy", "cy@example.com", :chemist))
        :promote => sam.post_call(Server.people.set_role(cy_id, :steward))
        :ask_for_a_link => sam.post_call(Server.reset.send_link("cy@example.com"))
      }
    }

    wait(20s)
    expect admin.send(Server.people.list()) == everyone
    anonymous().send(Server.reset.set_password(mailed_code("cy", start), "a-password"))
    expect signed_in("cy").send(Server.account.my_name()) == "cy"
  })
}

test "an invitee who was disabled before can be enabled or withdrawn" with scenarios, test_tabs {
  is_withdrawn = each(false, true)
  play_from(disabled_invitee, () => {
    admin = returning("admin")
    (sam, _) = invited("sam", :steward)
    tab = (if is_withdrawn { copy admin } else { sam }).open_tab("/people")
    expect tab.texts(css(".status")) == ["Active", "Disabled", "Active"]
    tab.click("Change cy@example.com")
    tab.click(if is_withdrawn { "Withdraw invitation" } else { "Enable" })
    statuses = tab.texts(css(".status")).join(" ")
    expect statuses == if is_withdrawn { "Active Active" } else { "Active Invited Active" }

    anonymous().send(Server.reset.set_password(invite_cy(admin).1, "a-password"))
  })
}
