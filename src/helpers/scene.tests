// Starting a scene, and telling its time. A scene runs the real main on a simulated network, disk
// and clock.
import time
import server/scenarios { checkpoint, wait }
import ../main

// Starts the server and runs a scene.
pub fn play(scene: fn()) { play_with_files([], scene) }

fn play_with_files(files: [(Str, [u8])], scene: fn()) {
  settings: [Str] = [
    "ADMIN_EMAIL=host@example.com",
    "ADMIN_PASSWORD=a-password",
    "SMTP={scenarios.mail_relay_address("smtp")}",
    "MAIL_FROM=app@example.com",
    "SITE_URL=https://app.example",
  ]

  scenarios.run(main.main, settings: settings, files: files, scene)
}

// Stores that earlier builds saved on January 8, each just before the change that it's named for.

// Ann and Bo have been introduced, and neither has answered.
pub const before_reminders = embed "../fixtures/before_reminders/"

// Ann is single, and has ruled out Rex, who hasn't accepted. Cy's name is "Cy", a line break and
// "Ng".
pub const before_addresses = embed "../fixtures/before_addresses/"

// Runs a scene once the server has been up for two days on one of those. Every scene's calls have
// the same idempotency keys, so those in the store have to expire first.
pub fn play_on(store: [(Str, [u8])], scene: fn()) {
  paths = store.map(((name, _)) => "data/{name}")
  play_with_files(List.filled_by(store.size, i => (paths[i][..], store[i].1)), () => {
    wait(48h)
    scene()
  })
}

pub fn date(text: Str) -> time.Date { time.Date.parse(text) else panic("not a date") }

pub fn wait_until(day: Str, time: Duration) {
  wait(date(day).start_of_day() + time - Moment.from_ms(checkpoint().at))
}
