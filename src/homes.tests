import calls { Edit }
import test_tabs { open_tab }
import time
import server/scenarios { anonymous, wait }
import ./account { join_by_form, joined }
import ./helpers { address }
import ./main { play }
import ./sample { furnished }
import ./things { Thing }
import ./history
import ./visits { NextVisit }

test "a parent joins, sets up her home and signs out" with scenarios, test_tabs {
  play(() => {
    tab = open_tab("/")
    join_by_form(tab, "maya")
    tab.click("Set up my home")
    expect tab.is_visible("maya's home")
    tab.click("Your account")
    tab.click("Sign out")
    expect tab.is_visible("Sign in") and not tab.is_visible("maya's home")
  })
}

test "a stranger is told the same of a real home as of one that doesn't exist" with scenarios {
  play(() => {
    home_id = joined("maya").send(Server.homes.set_up())
    stranger = joined("mal")
    for id in [copy home_id, "made-up"] {
      expect stranger.send(Server.homes.one(id)) fails e
        and e.message == "There's no such home, or you aren't one of its helpers."
    }

    expect anonymous().send(Server.homes.one(home_id)) fails e and e.kind is :signed_out
  })
}

test "only the parent can close her home, and a new one has nothing of the old"
    with scenarios, test_tabs {
  play(() => {
    home = furnished()
    (maya, home_id) = (home.maya, home.home_id)
    home.tick("Bath")
    maya.send(Server.helpers.invite(home_id, address("jo")))
    tomorrow = NextVisit { at: time.parse("2027-03-02T09:00:00Z") }
    _ = maya.send(Server.visits.set_next(home_id, Edit.of(NextVisit { at: none }, tomorrow)))
    expect home.sam.send(Server.homes.close(home_id)) fails e and e.kind is :forbidden

    tab = maya.open_tab("/homes")
    tab.click("Close my home")
    tab.click("Erase it all")
    wait(1s)
    tab.click("Set up my home")
    expect tab.is_visible("List your places")
    expect home.sam.send(Server.homes.one(home_id)) fails e and e.kind is :not_found
    expect maya.send(Server.helpers.list(home_id)).invited.is_empty()
    expect maya.send(Server.things.list(home_id)).is_empty()
    expect maya.send(Server.history.list(home_id)).is_empty()
    expect maya.send(Server.visits.next(home_id)).at is none
  })
}

test "a closed home can't be read back by repeating an old call, but closing can be repeated"
    with scenarios {
  play(() => {
    home = furnished()
    (soap, pills) = (Thing { name: "Soap" }, Thing { name: "Pills" })
    rename = Server.things.update(home.home_id, home.id("Soap"), Edit.of(soap, pills))
    (renamer, closer) = (
      home.maya.with_header("idempotency-key", "rename"),
      home.maya.with_header("idempotency-key", "close"),
    )
    for _ in 0..2 { expect renamer.send(rename) == pills }
    for _ in 0..2 { closer.send(Server.homes.close(home.home_id)) }
    reply = renamer.post_call(rename)
    expect reply.status() == 409 and not reply.contains("Pills")
  })
}

test "setting up a second time leaves her home as it is" with scenarios {
  play(() => {
    home = furnished()
    expect home.maya.send(Server.homes.set_up()) == home.home_id
    expect home.whereabouts("Soap") == "Trolley (Bathroom)"
  })
}
