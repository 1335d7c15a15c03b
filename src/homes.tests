import test_tabs { open_tab }
import server/scenarios { anonymous }
import ./account { join_by_form, joined }
import ./main { play }

test "a parent joins, sets up her home and signs out" with scenarios, test_tabs {
  play(() => {
    tab = open_tab("/")
    join_by_form(tab, "maya")
    tab.click("Set up my home")
    expect tab.is_visible("maya's home")
    tab.click("Your account")
    tab.click("Sign out")
    expect tab.is_visible("Sign in") and not tab.is_visible("maya's home")
  })
}

test "a stranger is told the same of a real home as of one that doesn't exist" with scenarios {
  play(() => {
    home_id = joined("maya").send(Server.homes.set_up())
    stranger = joined("mal")
    for id in [copy home_id, "made-up"] {
      expect stranger.send(Server.homes.one(id)) fails e
        and e.message == "There's no such home, or you aren't one of its helpers."
    }

    expect anonymous().send(Server.homes.one(home_id)) fails e and e.kind is :signed_out
  })
}
