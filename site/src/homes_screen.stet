// Where someone starts once they've signed in: their homes, and any invitations.
import avatar { Avatar }
import icons { Icon }
import router
import widgets/dialog
import ../../src/account
import ../../src/helpers
import ../../src/homes { Home, Invitation }
import ./layout { AccountMenu, Brand, Layout }

// Most people belong to just one home, so they go straight to it.
view StartScreen() at "/" in Layout {
  live mine = await Server.homes.mine()
  live name = await Server.account.my_name()

  task go_home {
    if @mine.homes is [home] and @mine.invitations.is_empty() { router.replace("/homes/{home.id}") }
  }

  <Homes name={@name} mine={@mine}/>
}

view HomesScreen() at "/homes" in Layout {
  live mine = await Server.homes.mine()
  live name = await Server.account.my_name()

  <Homes name={@name} mine={@mine}/>
}

view Homes(name: Str, mine: homes.MyHomes) {
  task live { await Server.follow_changes() }

  <div class="shell">
    <header><Brand/><AccountMenu name={name}/></header>
    <main class="flow narrow">
      <h1>"Hello, {name}"</h1>
      for invitation in mine.invitations { <InvitationCard invitation={invitation}/> }
      for home in mine.homes { <HomeCard home={home}/> }
      if mine.homes.first_where(home => home.is_mine) is some(own) {
        <CloseHome home_id={own.id}/>
      } else {
        <SetUpCard is_first={mine.homes.is_empty() and mine.invitations.is_empty()}/>
      }
      if mine.homes.is_empty() and mine.invitations.is_empty() { <WaitingCard/> }
    </main>
  </div>
}

view HomeCard(home: Home) {
  live title = if home.is_mine { Text("Your home") } else { "{home.parent}'s home" }

  <a class="card home-card" href="/homes/{home.id}" aria-label={@title}>
    <Avatar name={home.parent}/>
    <h2>{@title}</h2>
    <Icon name={icons.chevron_right}/>
  </a>
}

view InvitationCard(invitation: Invitation) {
  <div class="card stack">
    <h2>"{invitation.parent} has asked you to help"</h2>
    <p class="muted">"This invitation is from {invitation.address}."</p>
    <div class="row">
      <button
        class="primary"
        aria-label="Help {invitation.parent}"
        on.click={accept(invitation.home_id)}
      >
        "Help {invitation.parent}"
      </button>
      <button
        aria-label="Decline {invitation.parent}'s invitation"
        on.click={await Server.helpers.answer(invitation.home_id, false)}
      >
        "Decline"
      </button>
    </div>
  </div>
}

// This is outside the card's view, which goes as soon as the invitation is used.
action accept(home_id: Text) {
  skip if running

  await Server.helpers.answer(home_id, true)
  router.push("/homes/{home_id}")
}

action set_up() {
  skip if running

  home_id = await Server.homes.set_up()
  router.push("/homes/{home_id}")
}

view SetUpCard(is_first: Bool) {
  <div class="card stack">
    <h2>"Do you need things left within reach?"</h2>
    <p class="muted">
      "List your places and routines, and invite the people who help you. Only you can change them."
    </p>
    <div class="row">
      <button class.primary={is_first} on.click={set_up()}>"Set up my home"</button>
    </div>
  </div>
}

view WaitingCard() {
  live address = Server.account.my_address()

  <div class="card stack">
    <h2>"Here to help someone?"</h2>
    <p class="muted">
      "Ask them to invite {@address else "your email address"}. The invitation will appear here."
    </p>
  </div>
}

view CloseHome(home_id: Str) {
  <div class="row">
    <button
      class="ghost danger"
      on.click={
        detail = "This erases your places, things, routines and history, and removes your helpers. It can't be undone."
        if await dialog.confirm(
          "Close your home?",
          detail: detail,
          accept: "Erase it all",
          is_destructive: true,
        ) {
          await Server.homes.close(home_id)
        }
      }
    >
      "Close my home"
    </button>
  </div>
}
