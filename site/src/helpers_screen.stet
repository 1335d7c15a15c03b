// The people who help in a home.
import avatar { Avatar }
import locale
import router
import widgets/dialog
import widgets/toasts
import ../../src/helpers { Helper }
import ../../src/homes { Home }
import ./home_layout { HomeLayout }
import ./layout { Field, confirm_removal }

view HelpersScreen(home_id: Text) at "/homes/{home_id}/helpers" in HomeLayout {
  live home = await Server.homes.one(home_id)
  live circle = await Server.helpers.list(home_id)

  <title>"Helpers"</title>
  <header>
    <hgroup>
      <h1>"Helpers"</h1>
      <p>
        "Helpers see the list and record where things are. Only {@home.parent} decides what's in reach and what's coming."
      </p>
    </hgroup>
  </header>
  <div class="columns">
    <div class="wide">
      if @circle.helpers.is_empty() and @circle.invited.is_empty() {
        <p class="empty">"Nobody helps here yet. Invite someone by their email address."</p>
      }
      <ul class="list">
        for helper in @circle.helpers { <HelperRow home={@home} helper={helper}/> }
        for address in @circle.invited { <InvitedRow home_id={home_id} address={address}/> }
      </ul>
    </div>
    if @home.is_mine { <InviteForm home_id={home_id}/> }
  </div>
}

view HelperRow(home: Home, helper: Helper) {
  <li>
    <Avatar name={helper.name}/>
    <div>
      <strong>{helper.name}</strong>
      <small>{helper.address else "Helping since {locale.moment_date(helper.since)}"}</small>
    </div>
    if home.is_mine {
      <button
        aria-label="Remove {helper.name}"
        on.click={
          detail = "They won't be able to see your home unless you invite them again."
          if await confirm_removal(helper.name, detail: detail) {
            await Server.helpers.remove(home.id, helper.id)
          }
        }
      >
        "Remove"
      </button>
    } else if helper.is_me {
      <button on.click={step_down(home)}>"Stop helping"</button>
    }
  </li>
}

action step_down(home: Home) {
  skip if running

  detail = "You won't be able to see this home unless you're invited again."
  if await dialog.confirm(
    "Stop helping {home.parent}?",
    detail: detail,
    accept: "Stop",
    is_destructive: true,
  ) {
    await Server.helpers.step_down(home.id)
    router.replace("/")
  }
}

view InvitedRow(home_id: Str, address: Str) {
  <li>
    <Avatar name={address}/>
    <div><strong>"Invited"</strong><small>{address}</small></div>
    <button
      aria-label="Withdraw the invitation to {address}"
      on.click={await Server.helpers.withdraw(home_id, address)}
    >
      "Withdraw"
    </button>
  </li>
}

view InviteForm(home_id: Str) {
  <form
    class="card"
    on.submit={
      await Server.helpers.invite(home_id, form)
      form.reset()
      toasts.show("Invited. Now ask them to sign in here.", kind: :success)
    }
  >
    <h2>"Invite a helper"</h2>
    <Field label="Their email" name="email" type="email" required autocomplete="off"/>
    <p class="muted">
      "We don't email them. Send them a link to this site, and your invitation will be waiting when they sign in with that address."
    </p>
    <button class="primary">"Invite"</button>
  </form>
}
