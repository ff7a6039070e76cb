// Starting a scene, and telling its time. A scene runs the real main on a simulated network, disk
// and clock.
import time
import server/scenarios { checkpoint, wait }
import ../main

// Starts the server and runs a scene.
pub fn play(scene: fn()) { play_with_files([], scene) }

pub fn play_with_files(files: [(Str, [u8])], scene: fn()) {
  settings: [Str] = [
    "ADMIN_EMAIL=host@example.com",
    "ADMIN_PASSWORD=a-password",
    "SMTP={scenarios.mail_relay_address("smtp")}",
    "MAIL_FROM=app@example.com",
    "SITE_URL=https://app.example",
  ]

  scenarios.run(main.main, settings: settings, files: files, scene)
}

// The last build whose entries didn't follow addresses saved this store. In it, Ann is single, and
// has ruled out Rex, who hasn't accepted. Cy's name is "Cy", a line break and "Ng".
const old_snapshot: [u8] = embed "../fixtures/before_addresses/state.0"
const old_log: [u8] = embed "../fixtures/before_addresses/state.1"

pub fn play_before_addresses(scene: fn()) {
  play_with_files([("data/state.0", old_snapshot), ("data/state.1", old_log)], () => {
    // Every scene's calls have the same idempotency keys, so those in the store have to expire.
    wait(48h)
    scene()
  })
}

pub fn date(text: Str) -> time.Date { time.Date.parse(text) else panic("not a date") }

pub fn wait_until(day: Str, time: Duration) {
  wait(date(day).start_of_day() + time - Moment.from_ms(checkpoint().at))
}
