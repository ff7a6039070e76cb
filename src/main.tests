// Scenes run the real main on a simulated network, disk and clock.
import test_tabs { css }
import server/scenarios { anonymous }
import ./circle { Cast, cast, member, single }

// Starts the server and runs a scene.
pub fn play(scene: fn()) {
  settings: [Str] = [
    "ADMIN_EMAIL=host@example.com",
    "ADMIN_PASSWORD=a-password",
    "SMTP={scenarios.mail_relay_address("smtp")}",
    "MAIL_FROM=app@example.com",
    "SITE_URL=https://app.example",
  ]

  scenarios.run(main, settings: settings, scene)
}

test "the server starts with no settings and no data" with scenarios {
  scenarios.run(main, () => { expect anonymous().get("/healthz").status() == 200 })
}

test "the top bar fits a phone, a tablet and a laptop" with scenarios, test_tabs {
  play(() => {
    tab = member("Devon Alexandria Marchetti-Whitlock").client.open_tab("/")
    for width in [340, 600, 660, 730, 780, 880, 1060, 1220] {
      tab.resize(width, 800)
      expect not tab.overflows_horizontally(css(".shell > header"))
      expect not tab.overflows_horizontally(css(".shell nav"))
      expect tab.bounding_box(css(".brand")).height < 45.0
    }
  })
}

test "a long first name doesn't push the board off a phone" with scenarios, test_tabs {
  play(() => {
    Cast { ann, fay, .. } = cast()
    _ = single("Maria-Magdalena-Konstantina-Papadopoulou")
    tab = fay.client.open_tab("/friends/{ann.id}")
    tab.resize(340, 800)
    expect not tab.overflows_horizontally(css("html"))
  })
}
