// The frame around one home's screens.
import icons { Icon }
import router
import ../../src/account
import ../../src/homes
import ./falling_behind { OutOfDateNotices }
import ./layout { AccountMenu, Brand, Layout }

pub view HomeLayout(home_id: Text, children: view()) at "/homes/{home_id}" in Layout {
  live name = await Server.account.my_name()
  live home = await Server.homes.one(home_id)

  task live { await Server.follow_changes() }

  <div class="shell">
    <header>
      // Someone may help in several homes, so every screen says which this is.
      <Brand words="{@home.parent}'s home"/>
      <nav aria-label="{@home.parent}'s home">
        <Tab to="/homes/{home_id}" section="" icon={icons.list_checks}>"Today"</Tab>
        <Tab to="/homes/{home_id}/things" section="things" icon={icons.milk}>"Things"</Tab>
        <Tab to="/homes/{home_id}/places" section="places" icon={icons.shelving_unit}>"Places"</Tab>
        <Tab to="/homes/{home_id}/routines" section="routines" icon={icons.bath}>"Routines"</Tab>
        <Tab to="/homes/{home_id}/helpers" section="helpers" icon={icons.users}>"Helpers"</Tab>
        <Tab to="/homes/{home_id}/history" section="history" icon={icons.history}>"History"</Tab>
      </nav>
      <AccountMenu name={@name}/>
    </header>
    <main class="flow"><OutOfDateNotices/>children()</main>
  </div>
}

view Tab(to: Href, section: Str, icon: icons.Drawing, children: view()) {
  live is_current = (router.segments().get(2) else "") == section

  <a href={to} aria-current={if @is_current { "page" }}>
    <Icon name={icon}/>children()
  </a>
}
