// Scenes run the real main on a simulated network, disk and clock.
import server/scenarios
import ./account { joined }  // so that stet eval has it

// Starts the server and runs a scene. `stet eval` runs its lines with this, but only as long as the
// scene is its one parameter.
pub fn play(scene: fn()) { scenarios.run(main, settings: test_settings(), scene) }

// Runs a scene in which the server hasn't started, and `run_command` can run `other_program`.
pub fn play_before_start(other_program: concurrent fn(Str) -> u8, scene: fn()) {
  scenarios.run(
    main,
    autostart: false,
    settings: test_settings(),
    other_programs: other_program,
    scene,
  )
}

// Put any settings that the server needs here, as in "LIMIT=5".
fn test_settings() -> List<Text> {
  [
    "ADMIN_EMAIL=admin@example.com",
    "ADMIN_PASSWORD=a-password",
    "SMTP={scenarios.mail_relay_address("smtp")}",
    "MAIL_FROM=app@example.com",
    "SITE_URL=https://app.example",
  ]
}
