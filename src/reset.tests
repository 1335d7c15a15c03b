import test_tabs { open_tab }
import server/scenarios { anonymous, checkpoint }
import ./account { joined, mailed_code, sign_in_by_form, signed_in }
import ./main { play, play_with_older_account }
import ./homes

test "a mailed link replaces a forgotten password, and works once" with scenarios, test_tabs {
  play(() => {
    (old_session, tab, since) = (joined("ann"), open_tab("/"), checkpoint())
    tab.click("Forgot your password?")
    tab.type("Email", "ann@example.com")
    tab.click("Send a link")
    code = mailed_code("ann", since)

    tab.visit("/reset#{code}")
    tab.type("Password", "another-password")
    tab.click("Set password")
    tab.click("Sign in with it")
    sign_in_by_form(tab, "ann", "another-password")
    expect tab.is_visible("Hello, ann")
    expect old_session.send(Server.account.my_name()) fails e and e.kind is :signed_out
    expect anonymous().send(Server.reset.set_password(code, "a-third-password")) fails _
  })
}

test "a link only sets the password of the account that it was mailed to, whoever uses it"
    with scenarios {
  play(() => {
    (maya, _, since) = (joined("maya"), joined("mal"), checkpoint())
    for name in ["maya", "mal"] {
      anonymous().send(Server.reset.send_link("{name}@example.com"))
    }

    expect maya.send(Server.reset.set_password("made-up", "another-password")) fails _
    maya.send(Server.reset.set_password(mailed_code("mal", since), "another-password"))
    expect anonymous().send(Server.account.sign_in("maya@example.com", "another-password")) fails _
    expect signed_in("maya").send(Server.account.my_name()) == "maya"
    expect signed_in("mal", password: "another-password").send(Server.account.my_name()) == "mal"
  })
}

test "an older account whose address couldn't join now can still sign in and reset its password"
    with scenarios {
  name = each("a/b", "josé")
  play_with_older_account("{name}@example.com", () => {
    expect signed_in(name).send(Server.homes.mine()).homes.is_empty()
    since = checkpoint()
    anonymous().send(Server.reset.send_link("{name}@example.com"))
    anonymous().send(Server.reset.set_password(mailed_code(name, since), "another-password"))
    expect signed_in(name, password: "another-password").send(Server.homes.mine()).homes.is_empty()
  })
}
