// Scenes run the real main on a simulated network, disk and clock.
import server/rules
import server/scenarios
import ./account { joined }  // so that stet eval has it
import ./cast { with_team }

// Starts the server, with an admin and a mail relay, and runs a scene.
pub fn play(scene: fn()) { play_on(main, scene) }

fn play_on(server: concurrent fn() -> u8, scene: fn()) {
  settings: [Str] = [
    "ADMIN_EMAIL=admin@example.com",
    "ADMIN_PASSWORD=a-password",
    "SMTP={scenarios.mail_relay_address("smtp")}",
    "MAIL_FROM=app@example.com",
    "SITE_URL=https://app.example",
  ]

  scenarios.run(server, settings: settings, scene)
}

// Disables Lee as earlier releases did, which left their invitations.
fn disable_lee() {
  with saved_state.Store = database.open(state.store_options) {
    database.change(rules.no_caller(), (_, tx) => {
      lee = tx.members.by_name("lee@example.com") else return
      members.disable(edit tx, lee.id, members.allowed_by_app(), database)
    })

    database.close()
  }
}

fn main_with_lee_disabled() -> u8 {
  disable_lee() catch _ { panic("the store opens") }
  main()
}

test "an account that an earlier release disabled loses its invitations too" with scenarios {
  play_on(main_with_lee_disabled, () => {
    cast = with_team()
    cast.lee.send(Server.invitations.invite(cast.id, "kit@example.com"))
    cast.lee.send(Server.team.make_lead(cast.id, cast.id_of("Rae")))
    cast.rae.send(Server.invitations.invite(cast.id, "ida@example.com"))
    scenarios.start([])
    expect cast.rae.send(Server.team.get(cast.id)).invited == ["ida@example.com"]
  })
}
