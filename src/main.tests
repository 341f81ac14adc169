// Scenes run the real main on a simulated network, disk and clock.
import server/scenarios
import ./account { joined }    // so that stet eval has it
import ./season { ten_weeks }  // and this

// Starts the server and runs a scene.
pub fn play(scene: fn()) {
  play_after(() => {}, scene)
}

// The same, on the data that `prepare` saves.
pub fn play_after(prepare: concurrent fn(), scene: fn()) {
  settings: [Str] = [
    "SMTP={scenarios.mail_relay_address("smtp")}",
    "MAIL_FROM=app@example.com",
    "SITE_URL=https://app.example",
  ]

  scenarios.run(() => {
    prepare()
    main()
  }, settings: settings, scene)
}
