import test_tabs { becomes_true, css }
import server/scenarios
import ./helpers { add_intake, add_offer, admin, go_to, recording, says }
import ./main { play }
import ./story

with scenarios

// Late May has 3 × 75% + 1 × 33% + 2 × 20%, which is 2.98. Esha and Hari are unknown.
test "the first screen has each forecast, and follows a new reply" with test_tabs {
  play(() => {
    _ = story.tell()
    _ = add_offer(add_intake("December", "2027-12-06", seats: 20), "jai")
    tab = admin().open_tab("/")
    expect tab.texts(css(".stats dd:nth-of-type(1)")) == ["3", "10", "4", "4"]
    expect tab.is_visible("for 25 seats") and tab.is_visible("2 answered this month")
    expect tab.texts(css(".intake-card h2")) == ["Late May", "December"]
    expect tab.texts(css(".headline b")) == ["3", "No forecast yet"]
    expect tab.is_visible("May be 2 short") and tab.is_visible("likely 1 to 5")
    expect tab.texts(css(".legend li"))[..4]
      == ["3 expected", "3 kept out", "3 not expected", "5 seats"]
    expect tab.texts(css("tbody td"))[..5] == ["May", "May 3, 2027", "8", "15", "7"]
    expect tab.is_visible("1 to record")

    // Each has a pattern with no past cases now, which leaves 1.48.
    for name in ["asha", "bala"] { says(name, :withdrawing) }
    expect becomes_true(15s, () => tab.is_visible("May be 4 short"))
    expect tab.texts(css(".legend li"))[..3] == ["1 expected", "5 kept out", "3 not expected"]
    expect tab.is_visible("4 of 9 have answered this month") and tab.is_visible("6 cooled")
    bar = ".intake-card:first-child .forecast-bar"
    expect tab.attribute(css("{bar} .coming"), "style")?.contains("11.1") == true
    expect tab.attribute(css("{bar} .unsure"), "style")?.contains("55.5") == true
    expect tab.attribute(css("{bar} .not-coming"), "style")?.contains("33.3") == true
    expect tab.attribute(css("{bar} .seats"), "style")?.contains("55.5") == true
  })
}

test "a new firm is told how to begin, and then that nothing is known yet" with test_tabs {
  play(() => {
    expect admin().open_tab("/").is_visible("Add an intake")
    _ = add_intake("July", "2027-07-05")
    tab = admin().open_tab("/")
    expect tab.is_visible("Unknown") and tab.is_visible("Nobody holds an offer.")
  })
}

test "on its joining date an intake has started, and its outcomes count at once" with test_tabs {
  play(() => {
    may = add_intake("May", "2027-05-03")
    ids = ["asha", "bala"].map(name => add_offer(may, name))
    go_to("2027-05-03")
    admin().send(recording(ids, :joined))
    tab = admin().open_tab("/")
    expect tab.is_visible("No intake is still to come.") and tab.is_visible("All recorded")
    tab.click("Patterns")
    expect tab.is_visible("2 cases")
  })
}
