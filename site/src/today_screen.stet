// A home's first screen: whether it's ready, and which routines are coming.
import ../../src/homes { Home }
import ../../src/today { Today }
import ../../src/visits
import ./coming_up { ComingUp }
import ./home_layout { HomeLayout }
import ./leaving_list { LeavingList }
import ./next_visit { NextVisitFact }
import ./signing_off { LastDeparture, SignOff }
import ./verdict { Verdict }
import ./warnings { PutAwayCount, Warnings }

view TodayScreen(home_id: Text) at "/homes/{home_id}" in HomeLayout {
  live home = await Server.homes.one(home_id)
  live summary = await Server.today.summary(home_id)
  live departure = await Server.visits.last_departure(home_id)
  live next = await Server.visits.next(home_id)

  <title>"{@home.parent}'s home"</title>
  if @home.is_mine and @summary.routines.is_empty() and @summary.essentials.is_empty() {
    <GettingStarted home={@home} today={@summary}/>
    if @departure is some(last) and not last.handover.standing.warnings.is_empty() {
      <div class="halves facts"><LastDeparture departure={last}/></div>
    }
  } else {
    <Verdict home={@home} today={@summary}/>
    <Warnings home_id={home_id} today={@summary}/>
    <div class="halves facts">
      <NextVisitFact home={@home} next={@next}/>
      if @departure is some(last) { <LastDeparture departure={last}/> }
    </div>

    // Each person's own job comes first.
    <div class="halves">
      if @home.is_mine { <ComingUp home={@home} today={@summary}/> }
      <div class="stack">
        <LeavingList home={@home} list={@summary.list}/>
        if not @home.is_mine { <SignOff home={@home} today={@summary}/> }
      </div>
      if not @home.is_mine { <ComingUp home={@home} today={@summary}/> }
    </div>
  }
}

view GettingStarted(home: Home, today: Today) {
  <header>
    <hgroup>
      <h1>"{home.parent}'s home"</h1><p>"Set this up once, and then just tick what's coming."</p>
      <PutAwayCount warnings={today.standing.warnings}/>
    </hgroup>
  </header>
  <Warnings home_id={home.id} today={today}/>
  <ol class="cards starting">
    <li class="card stack">
      <h2>"List your places"</h2>
      <p>"Mark the ones that you can reach, and say how much each holds."</p>
      <a class="button primary" href="/homes/{home.id}/places">"Go to Places"</a>
    </li>
    <li class="card stack">
      <h2>"Add your routines"</h2>
      <p>"Say what you need for the baby's bath, for breakfast or for bedtime."</p>
      <a class="button" href="/homes/{home.id}/routines">"Go to Routines"</a>
    </li>
    <li class="card stack">
      <h2>"Invite your helpers"</h2>
      <p>"Before they leave, they'll get a list of what to bring down for you."</p>
      <a class="button" href="/homes/{home.id}/helpers">"Go to Helpers"</a>
    </li>
  </ol>
}
