import calls { Seen }
import test_tabs { css }
import server/scenarios { wait }
import ./main { play }
import ./moves { Move, Step }
import ./sample { furnished }
import ./checklist
import ./things

test "the history says who did what, newest first, under its day" with scenarios, test_tabs {
  play(() => {
    home = furnished()
    home.tick("Bath")
    home.tick("Bath")
    step = Step {
      bring: home.move("Towel", "Cupboard", "Trolley"),
      clear: [home.move("Dryer", "Trolley", "Cupboard")],
    }

    home.sam.send(Server.checklist.mark_done(home.home_id, Seen.of(step)))

    wait(24h)
    lost = Move { thing_id: home.id("Bowl"), from: home.id("Counter"), to: none }
    home.maya.send(Server.things.record_move(home.home_id, lost))
    home.sam.send(Server.things.record_move(home.home_id, Move {
      ..lost,
      from: none,
      to: home.id("Cupboard"),
    }))

    home.set_reach("Counter", false)

    expect home.sams_tab("/history").texts(css(".history h2, .history p")) == [
      "Tuesday, March 2, 2027",
      "Maya marked Counter (Kitchen) as out of reach.",
      "Sam found Bowl, which is now in Cupboard (Bathroom).",
      "Maya said that Bowl is no longer in Counter (Kitchen).",
      "Monday, March 1, 2027",
      "Sam moved Dryer from Trolley (Bathroom) to Cupboard (Bathroom).",
      "Sam moved Towel from Cupboard (Bathroom) to Trolley (Bathroom).",
      "Maya ticked Bath.",
    ]
  })
}

test "only the latest 300 entries are kept" with scenarios {
  set_time_limit(2m)
  play(() => {
    home = furnished()
    home.tick("Bath")
    for _ in 0..150 {
      home.tick("Hair")
      home.untick("Hair")
    }

    lines = home.sam.send(Server.history.list(home.home_id))
    expect lines.size == 300 and lines[299].event == :ticked("Hair", true)
  })
}
