import test_tabs { css, open_tab }
import server/scenarios { anonymous, checkpoint, consistently }
import ./helpers/pages { sign_in_by_form }
import ./helpers/users { invited_chemist, mailed_code, signed_in }
import ./main { play }

test "a visitor can sign in, and has no way to create an account" with scenarios, test_tabs {
  play(() => {
    tab = open_tab("/")
    expect tab.texts(css("main button")) == ["Sign in"]
    expect tab.texts(css("main a")) == ["The Finest Nose", "Forgot your password?"]
    expect tab.is_visible("New here? Ask your lab's steward for an invitation.")
  })
}

test "signing in takes the right password, which its owner can change" with scenarios, test_tabs {
  play(() => {
    (_, tab) = (invited_chemist("ann"), open_tab("/"))
    sign_in_by_form(tab, "ann", "a-wrong-one")
    expect tab.is_visible("Those details don't match an account.")
    sign_in_by_form(tab, "ann", "a-password")
    tab.visit("/account")
    tab.type("Current password", "a-password")
    tab.type("New password", "another-password")
    tab.click("Change password")
    expect tab.is_visible("Your password has been changed.")
  })
}

test "a request to join is refused, and makes no account and no mail" with scenarios {
  // This is spelled out, since `Server.account.join` would follow a change to the fields' names.
  fields = `"name": "bo", "email": "bo@example.com", "password": "a-password"`
  code = each("null", `""`, `"123456"`)
  play(() => {
    since = checkpoint()
    reply = anonymous().post("/_calls/account/join", "\{{fields}, \"code\": {code}}")
    expect reply.status() == 403 and reply.contains("You need an invitation to join.")
    expect anonymous().send(Server.account.sign_in("bo@example.com", "a-password")) fails _
    expect consistently(20s, () => since.outgoing_calls("MAIL").is_empty())
  })
}

test "the first admin gives themselves a name" with scenarios, test_tabs {
  play(() => {
    admin = signed_in("admin")
    tab = admin.open_tab("/account")
    tab.type("Your name", "Solène")
    tab.click("Save name")
    expect admin.send(Server.account.my_name()) == "Solène"
  })
}
