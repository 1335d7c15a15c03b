// Follows the example in README.md, so keep the two alike.
import test_tabs { css, open_tab }
import server/scenarios { wait }
import ./account { join_by_form }
import ./checklist { lines }
import ./main { play }
import ./today { verdict }

test "the README's example goes from joining to “Ready”" with scenarios, test_tabs {
  play(() => {
    maya = open_tab("/")
    join_by_form(maya, "Maya")
    maya.click("Set up my home")

    maya.click("Places")
    for (name, is_reachable) in [("Top shelf", false), ("Counter", true)] {
      maya.click("Add a place")
      maya.type("Name", name)
      maya.type("Room", "Kitchen")
      maya.type("Spaces", "4")
      if is_reachable { maya.click("I can reach this on my own") }
      maya.click("Add")
    }

    maya.click("Things")
    maya.click("Add a thing")
    maya.type("Name", "Oats")
    shelf = maya.attribute(css("option", text: "Top shelf (Kitchen)"), "value")
    maya.type("Where is it now?", shelf else panic("it isn't offered"))
    maya.click("Add")

    maya.click("Routines")
    maya.click("Add a routine")
    maya.type("Name", "Breakfast")
    maya.type("What it needs", "Oats")
    maya.click("Add")

    maya.click("Today")
    maya.click("Breakfast")
    expect verdict(maya).starts_with("Not ready yet")

    maya.click("Helpers")
    maya.type("Their email", "sam@example.com")
    maya.click("Invite")

    sam = open_tab("/", browser: "private window")
    join_by_form(sam, "Sam")
    sam.click("Help Maya")
    expect lines(sam) == ["Take Oats from Top shelf (Kitchen) to Counter (Kitchen)."]
    sam.click("Done: Oats")
    maya.click("Today")
    wait(2s)
    for tab in [sam, maya] {
      expect verdict(tab) == "Ready: Everything for Breakfast is within reach."
    }
  })
}
