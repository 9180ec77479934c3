import test_tabs { css, open_tab }
import server/scenarios { anonymous, checkpoint, wait }
import ./main { play }
import ./people
import ./scenes { joined, sign_in_by_form, signed_in }

test "signing in takes the right password, which its owner can change" with scenarios, test_tabs {
  play(() => {
    (_, tab) = (joined("ann"), open_tab("/"))
    sign_in_by_form(tab, "ann", "a-wrong-one")
    expect tab.is_visible("Those details don't match an account.")
    sign_in_by_form(tab, "ann", "a-password")
    tab.visit("/account")
    tab.type("Current password", "a-password")
    tab.type("New password", "another-password")
    tab.click("Change password")
    expect tab.is_visible("Your password has been changed.")
  })
}

test "a visitor can only sign in, and a call to join is refused" with scenarios, test_tabs {
  play(() => {
    (tab, since) = (open_tab("/"), checkpoint())
    expect tab.texts(css("label")) == ["Email", "Password"]
    expect tab.texts(css("button, a")) == ["Sign in", "Forgot your password?"]
    expect tab.is_visible("New here? Ask your lead for an invitation.")

    code = each(none, some(""), some("123456"))
    joining = Server.account.join("di", "di@example.com", "a-password", code)
    expect anonymous().send(joining) fails e
      and e.kind is :forbidden
      and e.message == "You need an invitation to join."
    wait(10m)
    expect since.outgoing_calls("MAIL di@example.com").is_empty()
    expect signed_in("admin").send(Server.people.list()).map(it => it.name) == ["Admin"]
    expect anonymous().send(Server.account.sign_in("di@example.com", "a-password")) fails _
  })
}

test "someone changes the name that the team sees" with scenarios, test_tabs {
  play(() => {
    tab = signed_in("admin").open_tab("/account")
    tab.type("Your name", "Maya Okafor")
    tab.click("Save name")
    expect tab.has_text(css(".shell > header"), "Maya Okafor")
  })
}

test "only a lead is offered the People screen" with scenarios, test_tabs {
  play(() => {
    expect joined("lee", :lead).open_tab("/").is_visible("People")
    expect not joined("ann").open_tab("/").is_visible("People")
  })
}
