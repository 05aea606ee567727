import test_tabs { BrowserTab, css }
import server/scenarios
import ./helpers { admin }
import ./main { play }
import ./people { invited }
import ./story

with scenarios

// The grid's rates, a row for each earlier response.
fn grid(tab: BrowserTab) -> List<Text> {
  tab.texts(css(".rate-grid td b")).chunks(4).map(row => row.join(" "))
}

test "the grid has each pattern's rate, and follows the number of cases needed" with test_tabs {
  play(() => {
    _ = story.tell()
    tab = admin().open_tab("/patterns")
    expect grid(tab) == [
      "75% 33% Unknown Unknown",
      "Unknown Unknown Unknown Unknown",
      "Unknown Unknown 20% Unknown",
      "Unknown Unknown Unknown Unknown",
    ]
    expect tab.texts(css(".known small")) == ["3 of 4", "1 of 3", "1 of 5"]
    expect tab.is_visible("2 cases") and tab.has_text(css("hgroup"), "14 recorded outcomes")

    for number in ["2", "501"] {
      tab.type("Cases needed", number)
      tab.click("Save")
      expect tab.is_visible("Choose a number from 3 to 500.")
    }

    tab.type("Cases needed", "4")
    tab.click("Save")
    expect tab.texts(css(".known b")) == ["75%", "20%"]
  })
}

test "only an admin says how many cases are enough" with test_tabs {
  play(() => {
    (riya, _) = invited("riya", :recruiter)
    tab = riya.open_tab("/patterns")
    expect tab.count(css(".unknown")) == 16 and not tab.is_visible("Cases needed")
    expect riya.send(Server.patterns.set_min_cases(Edit.of(10, 3))) fails e and e.kind is :forbidden
  })
}
