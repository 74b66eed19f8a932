// Scenes run the real main on a simulated network, disk and clock.
import test_tabs { css, open_tab }
import server/rules
import server/scenarios
import ./samples { busy_week }  // so that stet eval has it

// Starts the server and runs a scene.
pub fn play(scene: fn()) {
  variables: [Str] = [
    "ADMIN_EMAIL=producer@example.com",
    "ADMIN_PASSWORD=a-password",
    "SMTP={scenarios.mail_relay_address("smtp")}",
    "MAIL_FROM=app@example.com",
    "SITE_URL=https://app.example",
  ]

  scenarios.run(serve, settings: variables, scene)
}

// A start with FORGET_INVITERS finds what an older release would have saved.
fn serve() -> u8 {
  if settings.has("FORGET_INVITERS") {
    forget_inviters() catch e { panic("{e}") }
  }

  main()
}

fn forget_inviters() {
  with saved_state.Store = database.open(state.store_options) {
    database.change(rules.no_caller(), (db, _) => {
      for id in db.inviters.all().keys() { db.inviters.remove(id) }
    })
  }
}

test "with no settings, the server starts and says how to add the producer"
    with scenarios, test_tabs {
  scenarios.run(main, () => { expect open_tab("/").has_text(css("main"), "ADMIN_EMAIL") })
}

test "once there's a producer, a visitor is only asked to sign in" with scenarios, test_tabs {
  play(() => {
    tab = open_tab("/")
    expect tab.is_visible("Sign in") and not tab.has_text(css("main"), "ADMIN_EMAIL")
  })
}
