// Scenes run the real main on a simulated network, disk and clock.
import server/members
import server/rules
import server/scenarios
import ./account { joined }  // so that stet eval has it

// Starts the server and runs a scene.
pub fn play(scene: fn()) { scenarios.run(main, settings: mail_settings(), scene) }

// The same, on a server that already has an account for this address.
pub fn play_with_older_account(address: Str, scene: fn()) {
  scenarios.run(add_account_and_serve, settings: mail_settings() + ["OLDER={address}"], scene)
}

fn add_account_and_serve() -> u8 {
  add_account(Env.get("OLDER") else "") catch e { panic("couldn't add the account: {e}") }
  main()
}

fn add_account(address: Str) {
  with saved_state.Store = database.open(state.store_options) {
    password = members.hash_password("a-password", database)
    database.change(rules.no_caller(), (_, tx) => {
      member = members.add_account(edit tx, address, password, database)
      members.confirm_address(edit tx, member.id, address, members.allowed_by_app(), database)
    })
  }
}

fn mail_settings() -> List<Text> {
  [
    "SMTP={scenarios.mail_relay_address("smtp")}",
    "MAIL_FROM=app@example.com",
    "SITE_URL=https://app.example",
  ]
}
