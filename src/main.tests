// Scenes run the real main on a simulated network, disk and clock.
import test_tabs { css, open_tab }
import server/scenarios
import ./fixtures { join_by_form, joined, sign_in_by_form }  // `joined` is for stet eval.

// Starts the server and runs a scene. Put any settings that the server needs here, as in "LIMIT=5".
pub fn play(scene: fn()) {
  settings: [Str] = [
    "ADMIN_EMAIL=admin@example.com",
    "ADMIN_PASSWORD=a-password",
    "SMTP={scenarios.mail_relay_address("smtp")}",
    "MAIL_FROM=app@example.com",
    "SITE_URL=https://app.example",
  ]

  scenarios.run(main, settings: settings, scene)
}

test "README.md's steps lead from an empty start to a first score" with scenarios, test_tabs {
  play(() => {
    office = open_tab("/")
    sign_in_by_form(office, "admin", "a-password")
    office.click("New challenge")
    office.type("Name", "Spring Reading")
    office.type("First day", "2027-03-01")
    office.type("Last day", "2027-03-31")
    office.click("Create draft")
    office.type("New prompt", "A book set at sea")
    office.click("Add prompt")
    office.click("Open to readers")

    hers = open_tab("/", browser: "private")
    join_by_form(hers, "Ann")
    hers.click("Spring Reading")
    hers.click("Log a book")
    hers.type("Title", "Jaws")
    hers.type("Author", "Peter Benchley")
    hers.click("A book set at sea")
    hers.click("Ask for approval")

    office.click(css(".sections a", showing: "Approve"))
    office.click("Approve Ann's Jaws")
    office.click("Standings")
    expect office.is_visible("Ann leads with 1 of 1")
  })
}
