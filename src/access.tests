import server/access_test { Customer }
import server/scenarios
import ./account { joined }
import ./main { play }
import ./homes

// This fails if someone can see or change a home that isn't theirs. It finds each export by itself.
test "each route keeps homes apart" with scenarios {
  set_time_limit(5m)
  access_test.run(play, set_up_home, [:shared("/_calls/account/join"), :shared("/_calls/reset/*")])
}

// This is called for each of two homes, on one server.
fn set_up_home(name: Str) -> Customer {
  (parent, signed_out) = (joined(name), joined("old-{name}"))
  expect signed_out.post("/_calls/sign_out", "").status() == 204
  _ = parent.send(Server.homes.set_up())
  Customer { people: [parent], refused: [(signed_out, "/_calls/account/my_name")] }
}
