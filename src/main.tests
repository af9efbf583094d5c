// Scenes run the real main on a simulated network, disk and clock.
import test_tabs { css, open_tab }
import server/scenarios
import ./account { join_by_form, joined, sign_in_by_form }  // `joined` is for stet eval.
import ./mailbox { mail_during }

// Starts the server and runs a scene. `stet eval` runs its lines with this, but only as long as the
// scene is its one parameter.
pub fn play(scene: fn()) { scenarios.run(main, settings: test_settings(), scene) }

// Runs a scene in which the server hasn't started, and `run_command` can run `other_program`.
pub fn play_before_start(other_program: concurrent fn(Str) -> u8, scene: fn()) {
  scenarios.run(
    main,
    autostart: false,
    settings: test_settings(),
    other_programs: other_program,
    scene,
  )
}

// Put any settings that the server needs here, as in "LIMIT=5".
fn test_settings() -> List<Text> {
  [
    "ADMIN_EMAIL=admin@example.com",
    "ADMIN_PASSWORD=a-password",
    "SMTP={scenarios.mail_relay_address("smtp")}",
    "MAIL_FROM=app@example.com",
    "SITE_URL=https://app.example",
  ]
}

test "README.md's example runs as shown" with scenarios, test_tabs {
  play(() => {
    office = open_tab("/")
    sign_in_by_form(office, "admin", "a-password")
    for label in ["Digs", "Plan a dig"] { office.click(label) }
    office.type("Street", "Elm St")
    office.type("First house", "10")
    office.type("Last house", "20")
    office.type("First day", "2027-03-08")
    office.type("Last day", "2027-03-10")
    office.type("Crew", "Crew A")
    office.click("List this dig")

    home = open_tab("/", browser: "private")
    join_by_form(home, "ann")
    home.click("Report")
    home.type("House number", "14")
    home.type("Street", "Elm Street")
    for label in ["Sidewalk", "Send report"] { home.click(label) }
    expect home.texts(css(".headline, .reason")) == [
      "Thu, Apr 1, 2027 at the earliest",
      "Water main work at this address is planned for Mar 8 – Mar 10, 2027. A repair made sooner would be dug up again, and afterward the soil needs 21 days to settle.",
    ]

    for label in ["Desk", "On hold (1)", "14 Elm Street"] { office.click(label) }
    mail = mail_during(() => office.click("Book repair"))
    expect home.texts(css(".answer .badge, .headline")) == ["Booked", "Thu, Apr 1, 2027"]
    expect mail.first_lines("ann") == ["Sidewalk at 14 Elm Street: Thu, Apr 1, 2027."]
  })
}
