// The frame around one home's screens.
import icons { Icon }
import router
import ../../src/account
import ../../src/homes
import ./layout { AccountMenu, Brand, Layout }

pub view HomeLayout(home_id: Text, children: view()) at "/homes/{home_id}" in Layout {
  live name = await Server.account.my_name()
  live home = await Server.homes.one(home_id)

  task live { await Server.follow_changes() }

  <div class="shell">
    <header>
      <Brand/>
      <nav aria-label="{@home.parent}'s home">
        <a href="/homes/{home_id}" aria-current={current_at("")}>
          <Icon name={icons.list_checks}/>"Today"
        </a>
        <a href="/homes/{home_id}/helpers" aria-current={current_at("helpers")}>
          <Icon name={icons.users}/>"Helpers"
        </a>
      </nav>
      <AccountMenu name={@name}/>
    </header>
    <main class="flow">children()</main>
  </div>
}

fn current_at(section: Str) -> Literal? {
  if (router.segments().get(2) else "") == section { "page" } else { none }
}
