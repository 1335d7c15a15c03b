// A home's first screen.
import ../../src/homes
import ./home_layout { HomeLayout }

view TodayScreen(home_id: Text) at "/homes/{home_id}" in HomeLayout {
  live home = await Server.homes.one(home_id)

  <h1>"{@home.parent}'s home"</h1>
}
