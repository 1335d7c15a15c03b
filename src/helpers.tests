import calls { Edit }
import test_tabs { css }
import time
import server/scenarios { TestClient, becomes_true, wait }
import ./account { joined }
import ./homes
import ./main { play }
import ./visits { NextVisit }

pub fn address(name: Str) -> Email {
  Email.read("{name}@example.com") else panic("not an address")
}

// Has someone join and accept the parent's invitation.
pub fn new_helper(parent: TestClient, home_id: Str, name: Str) -> TestClient {
  helper = joined(name)
  parent.send(Server.helpers.invite(home_id, address(name)))
  helper.send(Server.helpers.answer(home_id, true))
  helper
}

// Returns Maya and her empty home's id.
pub fn new_home() -> (TestClient, Text) {
  maya = joined("Maya")
  home_id = maya.send(Server.homes.set_up())
  (maya, home_id)
}

test "an invitation waits for its address, whatever its case, and nobody else can use it"
    with scenarios {
  play(() => {
    (maya, home_id) = new_home()
    maya.send(Server.helpers.invite(home_id, address("SAM")))
    (sam, mal) = (joined("Sam"), joined("Mal"))
    expect mal.send(Server.homes.mine()).invitations.is_empty()
    expect mal.send(Server.helpers.answer(home_id, true)) fails e and e.kind is :not_found
    expect sam.send(Server.homes.one(home_id)) fails e and e.kind is :not_found
    expect sam.send(Server.homes.mine()).invitations.map(it => it.address) == ["maya@example.com"]
    sam.send(Server.helpers.answer(home_id, true))
    expect sam.send(Server.homes.mine()).homes.map(it => (it.parent, it.is_mine))
      == [("Maya", false)]
  })
}

test "an invitation that's declined or withdrawn can't be accepted" with scenarios {
  play(() => {
    ((maya, home_id), sam) = (new_home(), joined("Sam"))
    maya.send(Server.helpers.invite(home_id, address("sam")))
    if each(true, false) {
      sam.send(Server.helpers.answer(home_id, false))
    } else {
      maya.send(Server.helpers.withdraw(home_id, "sam@example.com"))
    }

    expect sam.send(Server.helpers.answer(home_id, true)) fails e
      and e.message == "That invitation has been withdrawn or already answered."
    expect sam.send(Server.homes.mine()).homes.is_empty()
  })
}

test "a helper has no spare invitation to come back with once they're removed" with scenarios {
  play(() => {
    (maya, home_id) = new_home()
    sam = new_helper(maya, home_id, "Sam")
    expect maya.send(Server.helpers.invite(home_id, address("sam"))) fails e
      and e.message == "They're already a helper."
    maya.send(Server.helpers.remove(home_id, maya.send(Server.helpers.list(home_id)).helpers[0].id))
    maya.send(Server.helpers.invite(home_id, address("jo")))
    for accepts in [true, false] {
      expect sam.send(Server.helpers.answer(home_id, accepts)) fails e
        and e.kind is :not_found
        and e.message == "That invitation has been withdrawn or already answered."
    }

    expect sam.send(Server.homes.one(home_id)) fails e and e.kind is :not_found
    expect maya.send(Server.helpers.list(home_id))
      == Circle { helpers: [], invited: ["jo@example.com"] }
  })
}

type Parting = removed | stepped_down | home_closed

test "however a helper loses a home, repeating an old call shows them nothing of it"
    with scenarios {
  play(() => {
    (maya, home_id) = new_home()
    (sam, lou) = (new_helper(maya, home_id, "Sam"), new_helper(maya, home_id, "Lou"))
    tomorrow = NextVisit { at: time.parse("2027-03-02T09:00:00Z") }
    call = Server.visits.set_next(home_id, Edit.of(NextVisit { at: none }, tomorrow))
    repeater = sam.with_header("idempotency-key", "visit")
    expect repeater.send(call) == tomorrow
    lou.send(Server.helpers.step_down(home_id))
    expect repeater.send(call) == tomorrow

    sams_id = copy maya.send(Server.helpers.list(home_id)).helpers[0].id
    match each(Parting.all) {
      :removed => maya.send(Server.helpers.remove(home_id, sams_id))
      :stepped_down => sam.send(Server.helpers.step_down(home_id))
      :home_closed => maya.send(Server.homes.close(home_id))
    }

    reply = repeater.post_call(call)
    expect reply.status() == 409 and reply.text_at("code") == "already_done"
  })
}

test "a helper sees no addresses, and can't invite or remove anyone" with scenarios {
  play(() => {
    (maya, home_id) = new_home()
    (sam, _) = (new_helper(maya, home_id, "Sam"), new_helper(maya, home_id, "Lou"))
    maya.send(Server.helpers.invite(home_id, address("jo")))
    circle = sam.send(Server.helpers.list(home_id))
    expect circle.invited.is_empty() and circle.helpers.map(it => it.address) == [none, none]
    for call in [
      Server.helpers.invite(home_id, address("mal")),
      Server.helpers.withdraw(home_id, "jo@example.com"),
      Server.helpers.remove(home_id, circle.helpers[1].id),
    ] {
      expect sam.send(call) fails e and e.message == "Only Maya can change that."
    }
  })
}

test "a twenty-first helper or invitation is refused, as is one to herself or a second to anyone"
    with scenarios {
  play(() => {
    (maya, home_id) = new_home()
    _ = new_helper(maya, home_id, "Sam")
    for n in 1..=19 {
      maya.send(Server.helpers.invite(home_id, address("helper{n}")))
    }

    for (name, message) in [
      ("helper20", "A home can have up to 20 helpers and invitations."),
      ("helper1", "You've already invited them."),
      ("maya", "That's your own address."),
    ] {
      expect maya.send(Server.helpers.invite(home_id, address(name))) fails e
        and e.message == message
    }
  })
}

// ## Through the page

test "a helper is invited, accepts, and loses the home when they're removed"
    with scenarios, test_tabs {
  play(() => {
    (maya, sam) = (new_home().0.open_tab("/"), joined("Sam").open_tab("/"))
    expect sam.is_visible("Ask them to invite sam@example.com. The invitation will appear here.")
    maya.click("Helpers")
    maya.type("Their email", "sam@example.com")
    maya.click("Invite")
    expect maya.texts(css(".list strong, .list small")) == ["Invited", "sam@example.com"]

    wait(2s)
    sam.click("Help Maya")
    sam.click("Helpers")
    expect sam.texts(css(".list strong")) == ["Sam"] and not sam.is_visible("Invite")

    wait(2s)
    maya.click("Remove Sam")
    maya.click("Yes, remove")
    expect becomes_true(
      5s,
      () => sam.is_visible("There's no such home, or you aren't one of its helpers."),
    )
  })
}

test "someone who helps in two homes chooses between them, and can step down from one"
    with scenarios, test_tabs {
  play(() => {
    ((maya, mayas_home), ines) = (new_home(), joined("Ines"))
    (sam, ines_home) = (new_helper(maya, mayas_home, "Sam"), ines.send(Server.homes.set_up()))
    ines.send(Server.helpers.invite(ines_home, address("sam")))
    sam.send(Server.helpers.answer(ines_home, true))

    tab = sam.open_tab("/")
    expect tab.texts(css(".home-card h2")).sorted() == ["Ines's home", "Maya's home"]
    tab.click("Ines's home")
    tab.click("Helpers")
    tab.click("Stop helping")
    tab.click("Stop")
    expect tab.address() == "/homes/{mayas_home}"
  })
}

test "a helper who steps down isn't told that it failed if the reply is lost"
    with scenarios, test_tabs {
  play(() => {
    (maya, home_id) = new_home()
    tab = new_helper(maya, home_id, "Sam").open_tab("/homes/{home_id}/helpers")
    tab.click("Stop helping")
    tab.set_network(:lost_reply(1))
    tab.click("Stop")
    wait(45s)
    expect tab.address() == "/" and tab.is_visible("Hello, Sam")
  })
}

test "someone who declines doesn't become a helper" with scenarios, test_tabs {
  play(() => {
    (maya, home_id) = new_home()
    maya.send(Server.helpers.invite(home_id, address("sam")))
    tab = joined("Sam").open_tab("/")
    expect tab.is_visible("This invitation is from maya@example.com.")
    tab.click("Decline Maya's invitation")
    expect maya.send(Server.helpers.list(home_id)) == Circle { helpers: [], invited: [] }
  })
}
