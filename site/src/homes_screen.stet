// Where someone starts once they've signed in.
import router
import ../../src/account
import ../../src/homes
import ./layout { AccountMenu, Brand, Layout }

view HomesScreen() at "/" in Layout {
  live name = await Server.account.my_name()

  <div class="shell">
    <header><Brand/><AccountMenu name={@name}/></header>
    <main class="flow narrow">
      <h1>"Hello, {@name}"</h1>
      <button
        class="primary"
        on.click={
          home_id = await Server.homes.set_up()
          router.push("/homes/{home_id}")
        }
      >
        "Set up my home"
      </button>
    </main>
  </div>
}
