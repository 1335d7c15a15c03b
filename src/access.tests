import calls { Edit, Seen }
import time
import server/access_test { Customer }
import server/request_search
import server/scenarios { TestClient, anonymous, checkpoint }
import server/two_worlds
import ./account { joined, mailed_code, signed_in }
import ./events { Standing }
import ./helpers { address, new_helper, new_home }
import ./homes
import ./main { play }
import ./moves { Move, Step }
import ./places { Place }
import ./routines { Details }
import ./sample { furnished }
import ./things { Thing }
import ./checklist
import ./today
import ./visits { NextVisit }
import ./reset

// This fails if someone can see or change a home that isn't theirs, or a helper can do what's only
// for the parent. It finds each export by itself.
test "each route keeps homes apart" with scenarios {
  set_time_limit(5m)
  access_test.run(play, set_up_home, [:shared("/_calls/account/join"), :shared("/_calls/reset/*")])
}

// The proofs say nothing of a call that panics, and this looks for one. Each seed takes about 20 s,
// so it tries just three.
test "no request panics or gets a 500" with scenarios {
  set_time_limit(5m)

  // These only work once, and so a short search seldom gets them to. Scenes cover them.
  never_saved: [Str] = [
    "POST /_calls/reset/set_password",
    "POST /_calls/helpers/answer",
    "POST /_calls/helpers/step_down",
  ]
  request_search.run(play, u8(each(0..3)), set_up_home, except: never_saved)
}

// This lists what a helper may use, so a route that's added later has to refuse them too.
const only_for_the_parent = """
  /_calls/* except /_calls/account/* /_calls/reset/* /_calls/session /_calls/sign_out
  /_calls/homes/one /_calls/homes/mine /_calls/homes/set_up
  /_calls/helpers/list /_calls/helpers/answer /_calls/helpers/step_down
  /_calls/places/list /_calls/things/list /_calls/things/record_move /_calls/routines/list
  /_calls/today/summary /_calls/checklist/* /_calls/history/list /_calls/visits/*
  """

// This is called for each of two homes, on one server.
fn set_up_home(name: Str) -> Customer {
  (parent, signed_out) = (joined(name), joined("old-{name}"))
  expect signed_out.post("/_calls/sign_out", "").status() == 204
  home_id = parent.send(Server.homes.set_up())
  furnish(parent, home_id, name)

  // An invitation only works once. The leaver is first, and has a new session, so that the test can
  // have them try to answer the helper's.
  _ = new_helper(parent, home_id, "left-{name}")
  leaver = signed_in("left-{name}")
  helper = new_helper(parent, home_id, "helper-{name}")
  leaver_id = copy parent.send(Server.helpers.list(home_id)).helpers[0].id
  parent.send(Server.helpers.invite(home_id, address("invited-{name}")))
  parent.send(Server.helpers.invite(home_id, address("mistake-{name}")))
  parent.send(Server.helpers.withdraw(home_id, "mistake-{name}@example.com"))
  standing = helper.send(Server.today.summary(home_id)).standing
  helper.send(Server.visits.leave(home_id, Seen.of(standing), "{name} note"))
  autumn = NextVisit { at: time.parse("2027-10-02T09:00:00Z") }

  // The second save changes nothing, so the search can send it again.
  for _ in 0..2 {
    was = helper.send(Server.visits.next(home_id))
    _ = helper.send(Server.visits.set_next(home_id, Edit.of(was, autumn)))
  }

  Customer {
    people: [copy parent, copy helper, copy leaver],
    refused: [(signed_out, "/_calls/account/my_name"), (helper, only_for_the_parent)],
    leavers: [(leaver, parent.new_call(Server.helpers.remove(home_id, leaver_id)))],
  }
}

// Sends each route a request that works, for the test to copy.
fn furnish(parent: TestClient, home_id: Str, name: Str) {
  shelf = Place { name: "{name} shelf", room: "{name} room", capacity: 9, is_reachable: true }
  shelf_id = parent.send(Server.places.add(home_id, shelf))
  _ = parent.send(Server.places.update(home_id, shelf_id, Edit.of(shelf, shelf)))
  box = Place { ..shelf, name: "{name} box", is_reachable: false }
  parent.send(
    Server.places.remove(home_id, parent.send(Server.places.add(home_id, box)), Seen.of(box))
  )

  (towel, toy) = (Thing { name: "{name} towel" }, Thing { name: "{name} toy" })
  towel_id = parent.send(Server.things.add(home_id, towel, shelf_id))
  _ = parent.send(Server.things.update(home_id, towel_id, Edit.of(towel, towel)))
  toy_id = parent.send(Server.things.add(home_id, toy, shelf_id))
  parent.send(Server.things.record_move(home_id, Move {
    thing_id: toy_id,
    from: shelf_id,
    to: shelf_id,
  }))

  parent.send(Server.things.remove(home_id, toy_id, Seen.of(toy)))

  bath = Details { name: "{name} bath", things: [towel.name, "{name} soap"], spot: shelf_id }
  bath_id = parent.send(Server.routines.add(home_id, bath))
  _ = parent.send(Server.routines.update(home_id, bath_id, Edit.of(bath, bath)))
  parent.send(Server.routines.set_coming(bath_id, home_id, true))
  swim = Details { ..bath, name: "{name} swim" }
  swim_id = parent.send(Server.routines.add(home_id, swim))
  parent.send(Server.routines.remove(home_id, swim_id, Seen.of(swim)))

  hat_id = parent.send(Server.things.add(home_id, Thing { name: "{name} hat" }, shelf_id))
  stay = Move { thing_id: hat_id, from: shelf_id, to: shelf_id }
  step = Step { bring: stay, clear: [copy stay, copy stay] }
  parent.send(Server.checklist.mark_done(home_id, Seen.of(step)))
  parent.send(Server.checklist.undo(home_id, step))
  parent.send(Server.checklist.put_away(home_id, Seen.of(stay)))

  fridge = Place { ..shelf, name: "{name} fridge", kind: :cold }
  fridge_id = parent.send(Server.places.add(home_id, fridge))
  milk = Thing { name: "{name} milk", mark: :cold }
  milk_id = parent.send(Server.things.add(home_id, milk, shelf_id))
  shown = Move { thing_id: milk_id, from: shelf_id, to: fridge_id }
  expect parent.send(Server.checklist.put_away_keeping(home_id, [shown])).size == 1
}

// Each of these plays a scene twice, changing only a secret, and fails if any route then sends an
// outsider something different.

// two_worlds can't make up a mailed code, so the outsiders try a real one, for a spare account.
fn reset_passwords(outsiders: [TestClient]) {
  (_, since) = (joined("spare"), checkpoint())
  anonymous().send(Server.reset.send_link("spare@example.com"))
  call = Server.reset.set_password(mailed_code("spare", since), "another-password")
  statuses = outsiders.map(outsider => outsider.post_call(call).status())
  expect statuses[0] == 200 and statuses.count(it => it == 200) == 1
}

test "a stranger, an invitee and a former helper can't tell what she has ticked" with scenarios {
  set_time_limit(5m)
  two_worlds.run(play, worlds => {
    home = furnished()
    (maya, home_id) = (home.maya, home.home_id)
    maya.send(Server.helpers.invite(home_id, address("jo")))
    home.sam.send(Server.helpers.step_down(home_id))
    outsiders = [joined("Mal"), joined("Jo"), copy home.sam, anonymous()]
    _ = worlds.secretly_either(
      owner: maya,
      outsiders: outsiders,
      () => maya.post_call(Server.routines.set_coming(home.id("Bath"), home_id, true)),
      () => maya.post_call(Server.routines.set_coming(home.id("Hair"), home_id, true)),
    )

    // A helper would get a different answer to most of these if Hair were ticked. two_worlds finds
    // no arguments for the last by itself.
    dryer_up = home.move("Dryer", "Trolley", "Cupboard")
    ready = Seen.of(Standing { readiness: :ready, missing: [] })
    for outsider in outsiders {
      for call in [
        Server.checklist.mark_done(home_id, Seen.of(Step { bring: dryer_up })),
        Server.checklist.undo(home_id, Step { bring: dryer_up }),
        Server.things.record_move(home_id, dryer_up),
        Server.visits.leave(home_id, ready, ""),
        Server.helpers.withdraw(home_id, "jo@example.com"),
      ] {
        expect outsider.send(call) fails e and e.kind is :not_found | :signed_out
      }
    }

    reset_passwords(outsiders)
  })
}

test "a helper can't tell whom she has invited" with scenarios {
  set_time_limit(5m)
  two_worlds.run(play, worlds => {
    (maya, home_id) = new_home()
    sam = new_helper(maya, home_id, "Sam")
    _ = worlds.secretly_either(
      owner: maya,
      outsiders: [sam],
      () => maya.post_call(Server.helpers.invite(home_id, address("ann"))),
      () => maya.post_call(Server.helpers.invite(home_id, address("amy"))),
    )

    reset_passwords([sam])
  })
}

test "a stranger can't tell that she has a home" with scenarios {
  set_time_limit(5m)
  two_worlds.run(play, worlds => {
    (maya, mal) = (joined("Maya"), joined("Mal"))
    outsiders = [copy mal, anonymous()]
    made = worlds.secretly(
      owner: maya,
      outsiders: outsiders,
      () => maya.post_call(Server.homes.set_up()),
    )
    home_id = made.body.replace(`"`, "")
    unticked = Seen.of(Standing { readiness: :nothing_ticked, missing: [] })
    for outsider in outsiders {
      for call in [
        Server.helpers.answer(home_id, true),
        Server.helpers.step_down(home_id),
        Server.helpers.withdraw(home_id, "mal@example.com"),
        Server.visits.leave(home_id, unticked, ""),
      ] {
        expect outsider.send(call) fails e and e.kind is :not_found | :signed_out
      }
    }

    reset_passwords(outsiders)
  })
}
