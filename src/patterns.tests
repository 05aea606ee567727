import test_tabs { BrowserTab, css }
import server/scenarios
import ./account { signed_in }
import ./helpers { add_intake, admin, recording }
import ./history
import ./main { play }
import ./people { invited }
import ./story

with scenarios

// The grid's rates, a row for each earlier response.
fn grid(tab: BrowserTab) -> List<Text> {
  tab.texts(css(".rate-grid td b")).chunks(4).map(row => row.join(" "))
}

test "the grid has each pattern's rate, and follows the number of cases needed" with test_tabs {
  play(() => {
    _ = story.tell()
    tab = admin().open_tab("/patterns")
    expect grid(tab) == [
      "75% 33% Unknown Unknown",
      "Unknown Unknown Unknown Unknown",
      "Unknown Unknown 20% Unknown",
      "Unknown Unknown Unknown Unknown",
    ]
    expect tab.texts(css(".known small")) == ["3 of 4", "1 of 3", "1 of 5"]
    expect tab.is_visible("2 cases") and tab.has_text(css("hgroup"), "14 recorded outcomes")

    for number in ["2", "501"] {
      tab.type("Cases needed", number)
      tab.click("Save")
      expect tab.is_visible("Choose a number from 3 to 500.")
    }

    tab.type("Cases needed", "4")
    tab.click("Save")
    expect tab.texts(css(".known b")) == ["75%", "20%"]
  })
}

// What the grid says under certain → certain, certain → wavering and silent → silent at that stage.
fn cases_at(tab: BrowserTab, stage: Str) -> Text {
  tab.type("Stage", stage)
  counts = tab.texts(css(".rate-grid td small"))
  "{counts[0]}, {counts[1]}, {counts[10]}"
}

const stages_in_july: List<Text> = ["Final", "0 months to go", "1 month to go", "2 months to go"]

test "each stage has its own cases, from those whose outcome is recorded" with test_tabs {
  play(() => {
    firm = history.until("2027-07-16")
    tab = admin().open_tab("/patterns")
    expect tab.texts(css("option")) == stages_in_july and grid(tab)[0].starts_with("100% ")
    expect stages_in_july.map(stage => cases_at(tab, stage)) == [
      "3 of 3, 0 cases, 1 of 3",
      "3 of 4, 1 case, 1 of 3",
      "3 of 5, 1 of 3, 1 of 3",
      "4 of 8, 0 cases, 1 of 3",
    ]
    expect tab.has_text(css(".columns"), "before the month in which they had 2 months to go")

    admin().send(recording([firm.offers["isha"]], :did_not_join))
    tab.reload()
    expect grid(tab)[0] == "44% Unknown Unknown Unknown"
    expect stages_in_july.map(stage => cases_at(tab, stage)) == [
      "3 of 4, 0 cases, 1 of 3",
      "3 of 5, 1 case, 1 of 3",
      "3 of 6, 1 of 3, 1 of 3",
      "4 of 9, 0 cases, 1 of 3",
    ]
  })
}

test "the stages on offer reach the furthest intake, and an old link still opens" with test_tabs {
  play(() => {
    tab = admin().open_tab("/patterns")
    expect tab.texts(css("option")) == ["Final"]
    _ = add_intake("April", "2027-04-30")
    tab.visit("/patterns?months_to_go=99999999")
    expect tab.texts(css("option")) == stages_in_july[..3] + ["99,999,999 months to go"]
    expect tab.count(css(".unknown")) == 16
  })
}

test "a graduate is refused the rates at every stage" {
  play(() => {
    _ = history.until("2027-07-16")
    for stage in [Stage.final] + List.filled_by(5, months => Stage.months_to_go(months)) {
      expect signed_in("isha").send(Server.patterns.all(stage)) fails e and e.kind is :forbidden
    }
  })
}

test "only an admin says how many cases are enough" with test_tabs {
  play(() => {
    (riya, _) = invited("riya", :recruiter)
    tab = riya.open_tab("/patterns")
    expect tab.count(css(".unknown")) == 16 and not tab.is_visible("Cases needed")
    expect riya.send(Server.patterns.set_min_cases(Edit.of(10, 3))) fails e and e.kind is :forbidden
  })
}
