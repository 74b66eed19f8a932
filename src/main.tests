// Scenes run the real main on a simulated network, disk and clock.
import test_tabs { css, open_tab }
import server/rules
import server/scenarios
import ./samples { busy_week }  // so that stet eval has it

// Starts the server and runs a scene.
pub fn play(scene: fn()) { play_with(main, scene) }

// The same, but a start with FORGET_INVITERS finds what an older release would have saved.
pub fn play_upgrade(scene: fn()) {
  play_with(
    () => {
      if settings.has("FORGET_INVITERS") { forget_inviters() }
      main()
    },
    scene,
  )
}

fn forget_inviters() {
  with saved_state.Store = database.open(state.store_options) {
    database.change(rules.no_caller(), (db, _) => {
      for id in db.inviters.all().keys() { db.inviters.remove(id) }
    })
  }
}

fn play_with(program: concurrent fn() -> u8, scene: fn()) {
  variables: [Str] = [
    "ADMIN_EMAIL=producer@example.com",
    "ADMIN_PASSWORD=a-password",
    "SMTP={scenarios.mail_relay_address("smtp")}",
    "MAIL_FROM=app@example.com",
    "SITE_URL=https://app.example",
  ]

  scenarios.run(program, settings: variables, scene)
}

test "with no settings, the server starts and says how to add the producer"
    with scenarios, test_tabs {
  scenarios.run(main, () => { expect open_tab("/").has_text(css("main"), "ADMIN_EMAIL") })
}

test "once there's a producer, a visitor is only asked to sign in" with scenarios, test_tabs {
  play(() => {
    tab = open_tab("/")
    expect tab.is_visible("Sign in") and not tab.has_text(css("main"), "ADMIN_EMAIL")
  })
}
