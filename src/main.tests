// Scenes run the real main on a simulated network, disk and clock.
import test_tabs { css, open_tab, role }
import server/scenarios { checkpoint }
import ./form_helpers { choose_village, save_household }
import ./helpers { coordinator, mailed_code, sign_in_by_form }  // stet eval has these too

// Starts the server and runs a scene.
pub fn play(scene: fn()) {
  settings: [Str] = [
    "ADMIN_EMAIL=nadia@example.com",
    "ADMIN_PASSWORD=a-password",
    "SMTP={scenarios.mail_relay_address("smtp")}",
    "MAIL_FROM=app@example.com",
    "SITE_URL=https://app.example",
  ]

  scenarios.run(main, settings: settings, scene)
}

test "README.md's example goes from an empty server to a finding" with scenarios, test_tabs {
  play(() => {
    tab = open_tab("/")
    sign_in_by_form(tab, "nadia", "a-password")
    tab.click("Villages")
    tab.type(role(:field, "Village"), "Johi")
    tab.type(role(:field, "District"), "Dadu")
    tab.click("Add village")

    tab.click("Record")
    choose_village(tab, "Johi, Dadu")
    tab.click("Yes, I handed out aid")
    for _ in 0..5 { save_household(tab) }
    tab.click("Findings")
    expect tab.texts(css("#visit_needed h3")) == ["Johi"]

    since = checkpoint()
    tab.click("People")
    tab.type("Their name", "Bina")
    tab.type("Their email", "bina@example.com")
    tab.click("Invite")
    tab.visit("/reset#{mailed_code("Bina", since)}")
    tab.type("Password", "her-own-password")
    for button in ["Set password", "Sign in with it"] { tab.click(button) }
    sign_in_by_form(tab, "bina", "her-own-password")

    choose_village(tab, "Johi, Dadu")
    tab.click("No, I only listen")
    for _ in 0..2 { save_household(tab) }
    for _ in 0..3 { save_household(tab, enough: :no) }

    tab.click("Sign out")
    sign_in_by_form(tab, "nadia", "a-password")
    expect tab.texts(css("#polite h3")) == ["Johi"]
    expect tab.texts(css(".point b")) == ["100%", "40%", "100%", "100%"]
    expect tab.texts(css(".gap")) == ["60 points rosier", "No gap"]
  })
}
