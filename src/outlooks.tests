import calls { Seen }
import test_tabs { BrowserTab, becomes_true, css }
import server/scenarios
import ../share/answers { Outcome }
import ./helpers { add_intake, add_offer, admin, go_to, recording, says }
import ./main { play }
import ./rescheduling
import ./story

with scenarios

// Late May has 3 × 75% + 1 × 33% + 2 × 20%, which is 2.98. Esha and Hari are unknown.
test "the first screen has each forecast, and follows a new reply" with test_tabs {
  play(() => {
    _ = story.tell()
    _ = add_offer(add_intake("December", "2027-12-06", seats: 20), "jai")
    tab = admin().open_tab("/")
    expect tab.texts(css(".stats dd:nth-of-type(1)")) == ["3", "10", "4", "4"]
    expect tab.is_visible("for 25 seats") and tab.is_visible("2 answered this month")
    expect tab.texts(css(".intake-card h2")) == ["Late May", "December"]
    expect tab.texts(css(".headline b")) == ["3", "No forecast yet"]
    expect tab.is_visible("May be 2 short") and tab.is_visible("likely 1 to 5")
    expect tab.texts(css(".legend li"))[..4]
      == ["3 expected", "3 kept out", "3 not expected", "5 seats"]
    expect tab.texts(css("tbody td"))[..5] == ["May", "May 3, 2027", "8", "15", "7"]
    expect tab.is_visible("1 to record")

    // Each has a pattern with no past cases now, which leaves 1.48.
    for name in ["asha", "bala"] { says(name, :withdrawing) }
    expect becomes_true(15s, () => tab.is_visible("May be 4 short"))
    expect tab.texts(css(".legend li"))[..3] == ["1 expected", "5 kept out", "3 not expected"]
    expect tab.is_visible("4 of 9 have answered this month") and tab.is_visible("6 cooled")
    bar = ".intake-card:first-child .forecast-bar"
    expect tab.attribute(css("{bar} .coming"), "style")?.contains("11.1") == true
    expect tab.attribute(css("{bar} .unsure"), "style")?.contains("55.5") == true
    expect tab.attribute(css("{bar} .not-coming"), "style")?.contains("33.3") == true
    expect tab.attribute(css("{bar} .seats"), "style")?.contains("55.5") == true
  })
}

test "a new firm is told how to begin, and then that nothing is known yet" with test_tabs {
  play(() => {
    expect admin().open_tab("/").is_visible("Add an intake")
    _ = add_intake("July", "2027-07-05")
    tab = admin().open_tab("/")
    expect tab.is_visible("Unknown") and tab.is_visible("Nobody holds an offer.")
  })
}

test "on its joining date an intake has started, and its outcomes count at once" with test_tabs {
  play(() => {
    may = add_intake("May", "2027-05-03")
    ids = ["asha", "bala"].map(name => add_offer(may, name))
    go_to("2027-05-03")
    admin().send(recording(ids, :joined))
    tab = admin().open_tab("/")
    expect tab.is_visible("No intake is still to come.") and tab.is_visible("All recorded")
    tab.click("Patterns")
    expect tab.is_visible("2 cases")
  })
}

// ## Outcomes that are half recorded

// The intakes that this screen warns of, each with how many are left.
fn warned_of(tab: BrowserTab) -> List<Text> {
  listed = tab.texts(css(".half-recorded li"))
  expect tab.screen().contains("may be wrong") == (not listed.is_empty())
  listed
}

fn comes_before(tab: BrowserTab, first: Str, second: Str) -> Bool {
  (above, _) = tab.screen().cut_text(second)
  tab.screen().contains(second) and above.contains(first)
}

test "forecasts carry a warning while an intake's outcomes are half recorded" with test_tabs {
  set_time_limit(2m)
  play(() => {
    (may, late_may) = (add_intake("May", "2027-05-03"), add_intake("Late May", "2027-05-31", 15))
    ids = List.filled_by(20, i => add_offer(may, "m{i}"))
    for i in 0..20 { _ = add_offer(late_may, "l{i}") }
    go_to("2027-05-04")
    path = each("/", "/intakes/{late_may}")
    tab = admin().open_tab(path)
    expect tab.is_visible("No forecast yet") and warned_of(tab).is_empty()

    admin().send(recording(ids[..10], :joined))
    tab.reload()
    expect tab.is_visible("20 expected") and tab.is_visible("On course")
    expect warned_of(tab) == ["May has 10 still to record"]
    expect comes_before(tab, "may be wrong", if path == "/" { "Expected" } else { "expected" })

    tab.click("May has 10 still to record")
    expect tab.count(css(".person b")) == 10
    tab.click(css("thead input[type=checkbox]"))
    tab.click("Mark didn't join")
    tab.visit(path)
    expect tab.is_visible("10 expected") and tab.is_visible("5 short")
    expect warned_of(tab).is_empty()
  })
}

test "a started intake's summary doesn't warn, and moving the unrecorded away ends the warning"
    with test_tabs {
  set_time_limit(2m)
  play(() => {
    (may, late_may) = (add_intake("May", "2027-05-03"), add_intake("Late May", "2027-05-31"))
    june = add_intake("June", "2027-06-15")
    mays = ["asha", "bala", "chitra"].map(name => add_offer(may, name))
    _ = (add_offer(late_may, "dev"), add_offer(june, "esha"))
    go_to("2027-05-31")
    admin().send(recording(mays[..1], :joined))
    tab = admin().open_tab("/intakes/{june}")
    expect warned_of(tab) == ["May has 2 still to record"]
    for started in [may, late_may] {
      tab.visit("/intakes/{started}")
      expect warned_of(tab).is_empty()
    }

    admin().send(Server.rescheduling.move(mays[1], Seen.of(may), june))
    tab.visit("/")
    expect warned_of(tab) == ["May has 1 still to record"]
    admin().send(Server.rescheduling.move(mays[2], Seen.of(may), june))
    for path in ["/", "/intakes/{june}"] {
      tab.visit(path)
      expect warned_of(tab).is_empty()
    }
  })
}

// What's recorded for each of an intake's people.
type Recorded = List<Outcome?> where it.size <= 3

test "each screen that forecasts warns of just the half-recorded intakes, whatever is recorded" (
  started: [Recorded; 3],
) with test_tabs {
  set_time_limit(5m)
  play(() => {
    upcoming = [add_intake("July", "2027-07-05"), add_intake("August", "2027-08-02")]
    _ = add_offer(upcoming[0], "asha")
    offers = List.filled_by(started.size, i => {
      intake_id = add_intake("May {i + 1}", "2027-05-0{i + 1}")
      List.filled_by(started[i].size, n => add_offer(intake_id, "p{i}-{n}"))
    })

    go_to("2027-05-03")
    var half_recorded = List<Text>()
    for i, outcomes in started {
      for n, outcome in outcomes {
        if outcome is some(known) { admin().send(recording([offers[i][n]], known)) }
      }

      left = outcomes.count(it => it is none)
      if 0 < left < outcomes.size { half_recorded.push("May {i + 1} has {left} still to record") }
    }

    tab = admin().open_tab("/")
    expect warned_of(tab) == half_recorded
    for id in upcoming {
      tab.visit("/intakes/{id}")
      expect warned_of(tab) == half_recorded
    }
  })
}
