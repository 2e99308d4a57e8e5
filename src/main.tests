// Scenes run the real main on a simulated network, disk and clock.
import test_tabs { css, open_tab }
import server/scenarios
import ./sample { busy_studio }  // so that stet eval has it

// Starts the server and runs a scene. Ida is the illustrator.
pub fn play(scene: fn()) {
  settings: [Str] = [
    "ADMIN_EMAIL=ida@example.com",
    "ADMIN_PASSWORD=a-password",
    "SMTP={scenarios.mail_relay_address("smtp")}",
    "MAIL_FROM=app@example.com",
    "SITE_URL=https://app.example",
  ]

  scenarios.run(main, settings: settings, scene)
}

test "a server with no settings starts, and says how to add its illustrator"
    with scenarios, test_tabs {
  scenarios.run(main, () => {
    expect open_tab("/").has_text(css(".alert"), "Start the server with ADMIN_EMAIL")
  })
}

test "a server that has its illustrator only asks a visitor to sign in" with scenarios, test_tabs {
  play(() => {
    tab = open_tab("/payments")
    expect tab.is_visible("Sign in") and tab.count(css(".alert")) == 0
  })
}
