import test_tabs { BrowserTab, css, role }
import server/scenarios
import ./helpers { admin, make_three_cases_enough, rows, says, setting_date }
import ./main { play }
import ./story

with scenarios

test "an intake shows its groups, and lists the unknown ones apart" with test_tabs {
  play(() => {
    told = story.tell()
    tab = admin().open_tab("/")
    tab.click("Late May")
    expect rows(tab, "In the forecast", 5) == [
      "Certain → Certain|3|4|75%|2.3",
      "Silent → Silent|2|5|20%|0.4",
      "Certain → Wavering|1|3|33%|0.3",
    ]
    expect rows(tab, "Unknown patterns", 3) == ["Certain → Silent|1|0", "Wavering → Certain|1|2"]
    expect tab.is_visible("1 graduate is too new to have two responses.")
    expect tab.is_visible(role(:img, "March 2027: 4 certain, 2 wavering, 2 silent, 0 withdrawing"))
    expect tab.is_visible(role(:img, "May 2027: 1 certain, 1 wavering, 0 silent, 0 withdrawing"))
    expect tab.texts(css(".pile div")) == ["4", "2", "2", "5", "3", "1", "1"]
    may_certain = css(".month-chart > :last-child .is-certain")
    expect tab.attribute(may_certain, "style")?.contains("12.5%") == true

    tab.click("Certain → Certain")
    expect tab.texts(css(".person b")) == ["asha", "bala", "chitra"]
    tab.visit("/intakes/{told.late_may}/graduates")
    expect tab.texts(css("tbody td:last-child"))
      == ["75%", "75%", "75%", "33%", "Unknown", "20%", "20%", "Unknown", "Too new"]
  })
}

test "an intake that has started counts its outcomes, and forecasts only the rest" with test_tabs {
  play(() => {
    tab = admin_tab_at(story.tell().may)
    expect tab.is_visible("7 joined and 7 didn't, which is counted as it stands.")
    expect rows(tab, "In the forecast", 5) == ["Certain → Certain|1|4|75%|0.8"]
    expect tab.texts(css(".headline b")) == ["8"] and tab.is_visible("On course")
  })
}

fn admin_tab_at(intake_id: Str) -> BrowserTab { admin().open_tab("/intakes/{intake_id}") }

test "only the reason in each person's newest reply is counted" with test_tabs {
  play(() => {
    told = story.tell()
    says("asha", :wavering, reason: :location)
    says("bala", :wavering, reason: :pay)
    says("dev", :wavering, reason: :pay)
    says("esha", :wavering, reason: :studies)
    _ = admin().send(setting_date(told.late_may, "2027-09-06"))
    helpers.go_to("2027-06-02")
    says("esha", :certain)
    tab = admin_tab_at(told.late_may)
    expect tab.texts(css(".reasons span")) == ["The pay or the role", "The location"]
    expect tab.texts(css(".reasons b")) == ["2", "1"]
    expect tab.attribute(css(".reasons li:last-child div"), "style")?.contains(" 50") == true
  })
}

// Late May's intake is put off to September. By then, all but Indu end with two silences, for which
// May's rate was 20%. Its own outcomes would make it 8 of 13.
test "a finished intake is compared with what the earlier ones foretold" with test_tabs {
  play(() => {
    told = story.tell()
    expect admin_tab_at(told.may).count(css(".hindsight")) == 0
    _ = admin().send(setting_date(told.late_may, "2027-09-06"))
    helpers.go_to("2027-08-15")
    says("indu", :withdrawing)
    helpers.go_to("2027-09-06")
    arrivals = ["asha", "bala", "chitra", "dev", "esha", "farid", "gita"]
    admin().send(helpers.recording(arrivals.map(name => told.offers[name]), :joined))
    admin().send(helpers.recording([told.offers["hari"], told.offers["indu"]], :did_not_join))
    tab = admin_tab_at(told.late_may)
    expect tab.has_text(css(".hindsight"), "expected 2 of the 8 graduates")
    expect tab.has_text(css(".hindsight"), "In fact 7 of them joined.")
    expect tab.texts(css(".summary .legend li")) == ["7 joined", "2 didn't join", "5 seats"]
  })
}

// Nobody ever answers, so May teaches that 3 of 4 join after two silences.
test "an intake is judged by those that started before it, and not on the same day" with test_tabs {
  play(() => {
    make_three_cases_enough()
    is_same_day = each(false, true)
    may = helpers.add_intake("May", if is_same_day { "2027-05-31" } else { "2027-05-03" })
    late_may = helpers.add_intake("Late May", "2027-05-31")
    mays = List.filled_by(4, i => helpers.add_offer(may, "m{i}"))
    late_mays = List.filled_by(4, i => helpers.add_offer(late_may, "l{i}"))
    helpers.go_to("2027-05-31")
    admin().send(helpers.recording(mays[..3] + late_mays[..1], :joined))
    admin().send(helpers.recording(mays[3..] + late_mays[1..], :did_not_join))

    expect not admin_tab_at(may).screen().contains("How the method did")
    tab = admin_tab_at(late_may)
    expect tab.screen().contains("How the method did") != is_same_day
    expect rows(tab, "Track record", 6) == ["May 2027|0|0|4|No forecast|0"]
    if is_same_day { return }
    expect tab.has_text(css(".hindsight"), "would have expected 3 of the 4 graduates")
    expect tab.has_text(css(".hindsight"), "In fact 1 of them joined.")
  })
}

test "one no-show doesn't make a forecast of nobody, when the rest are unknown" with test_tabs {
  play(() => {
    may = helpers.add_intake("May", "2027-05-03")
    ids = ["asha", "bala", "dev"].map(name => helpers.add_offer(may, name))
    helpers.go_to("2027-05-03")
    admin().send(helpers.recording(ids[..1], :did_not_join))
    expect admin_tab_at(may).texts(css(".headline b")) == ["No forecast yet"]
    admin().send(helpers.recording(ids[1..], :did_not_join))
    expect admin_tab_at(may).texts(css(".headline > *")) == ["0", "joined, of 3 who held offers"]
  })
}

test "a month's counts can be read with only a keyboard" with test_tabs {
  play(() => {
    tab = admin_tab_at(story.tell().late_may)
    tab.press_in("Wavering → Certain", "tab")
    expect tab.is_focused(css(".month-chart > :first-child"))
    test_tabs.wait(1s)
    expect tab.texts(role(:tooltip))
      == ["March 2027: 4 certain, 2 wavering, 2 silent, 0 withdrawing"]
  })
}

// A trail's marks are left out, since the name beside them leads to the same facts in words.
test "on each of a recruiter's screens, whatever has a tooltip can take the focus" with test_tabs {
  set_time_limit(2m)
  play(() => {
    told = story.tell()
    (tab, intake, offer) = (admin().open_tab("/"), told.late_may, told.offers["dev"])
    paths: List<Text> = [
      "/",
      "/cooled",
      "/patterns",
      "/people",
      "/intakes/{intake}",
      "/intakes/{intake}/graduates",
      "/offers/{offer}",
    ]
    for path in paths {
      tab.visit(path)
      expect tab.count(css(`[data-tip]:not(a, button, [tabindex="0"], .trail .mark)`)) == 0
    }
  })
}
