// Scenes run the real main on a simulated network, disk and clock.
import test_tabs { css, open_tab }
import server/scenarios
import ./account { join_by_form, joined, sign_in_by_form, signed_in }  // for stet eval too

// Starts the server and runs a scene. Put any settings that the server needs here, as in "LIMIT=5".
pub fn play(scene: fn()) {
  settings: [Str] = [
    "ADMIN_EMAIL=admin@example.com",
    "ADMIN_PASSWORD=a-password",
    "SMTP={scenarios.mail_relay_address("smtp")}",
    "MAIL_FROM=app@example.com",
    "SITE_URL=https://app.example",
  ]

  scenarios.run(main, settings: settings, scene)
}

test "README.md's example goes as it says, from practice to a graduate's answer"
    with scenarios, test_tabs {
  set_time_limit(2m)
  play(() => {
    tab = open_tab("/")
    sign_in_by_form(tab, "admin", "a-password")
    tab.click("Start practice")
    expect tab.count(css(".intake-card")) == 3 and tab.count(css(".half-recorded li")) == 1
    tab.click("Pune engineering")
    expect tab.count(css(".groups")) == 2 and tab.count(css(".track-record")) == 1
    tab.click("End practice")
    tab.click("Erase it all")

    tab.click("New intake")
    tab.type("Name", "Pune")
    tab.type("Joining date", "2027-07-05")
    tab.type("Seats to fill", "2")
    tab.click("Add intake")
    tab.click("Add graduates")
    tab.click("Paste a list")
    list = "Asha Rao, asha@example.com, NIT Trichy\nBala Iyer, bala@example.com, VIT Vellore"
    tab.type(css("textarea"), list)
    tab.click("Add all")
    expect tab.is_visible("2 added, 0 moved and 0 already here.")

    tab.click("Sign out")
    join_by_form(tab, "asha")
    tab.click("Wavering")
    tab.click("Send my answer")
    expect tab.is_visible("Thank you. You said that you're wavering.")

    tab.click("Sign out")
    sign_in_by_form(tab, "admin", "a-password")
    expect tab.is_visible("1 of 2 have answered this month") and tab.is_visible("No forecast yet")
    tab.click("Cooled")
    expect tab.texts(css(".person b")) == ["Asha Rao"]
  })
}
