import calls { Seen }
import test_tabs { css }
import server/scenarios
import ../share/answers { Response }
import ../share/heads
import ./breakdown
import ./helpers { add_intake, admin, day, history_of, reissuing, rows, says, setting_date }
import ./history { History }
import ./main { play }
import ./outlooks
import ./rescheduling
import ./roster

with scenarios

test "a stage goes by months, whatever the days, and is final from the joining date" {
  expect of(day("2028-01-01"), day("2027-12-31")) == :months_to_go(1)
  expect of(day("2028-01-31"), day("2027-12-01")) == :months_to_go(1)
  expect of(day("2027-12-31"), day("2027-12-01")) == :months_to_go(0)
  expect of(day("2027-12-01"), day(each("2027-12-01", "2028-03-01"))) is :final
}

// December's forecast, which its summary and the first screen have to agree on.
fn History.expected(self) -> Text {
  outlook = admin().send(Server.breakdown.of_intake(@december)).outlook
  expect admin().send(Server.outlooks.all()).has(outlook)
  heads.to_a_tenth(outlook.forecast.expected)
}

test "the same answers are worth more as the joining date comes nearer" {
  set_time_limit(2m)
  play(() => {
    var firm = history.until("2027-09-30")
    total = admin().send(Server.breakdown.of_intake(firm.december)).outlook.forecast
    expect (total.unknown, total.counted) == (20, 0)
    for (date, expected) in [
      ("2027-10-01", "10.0"),
      ("2027-10-31", "10.0"),
      ("2027-11-01", "12.0"),
      ("2027-12-01", "15.0"),
      ("2027-12-14", "15.0"),
      ("2027-12-15", "20.0"),
    ] {
      firm.go_on_to(date)
      expect firm.expected() == expected
    }

    expect history_of("meera") == [12, 11, 10, 9, 8].map(month => (month, Response.certain))
  })
}

test "a summary names its stage, links to it, and says when it's too far ahead" with test_tabs {
  set_time_limit(2m)
  play(() => {
    var firm = history.until("2027-07-14")
    expect not admin().open_tab("/intakes/{firm.july}").has_text(css(".stage"), "this far ahead")

    firm.go_on_to("2027-09-30")
    september = admin().open_tab("/intakes/{firm.december}")
    expect september.texts(css(".stage"))
      == ["Stage: 3 months to go. There are no past cases this far ahead."]
    expect september.is_visible("No forecast yet")
    september.click("3 months to go")
    expect september.value("Stage") == "3" and september.count(css(".unknown")) == 16
    september.close()

    firm.go_on_to("2027-10-01")
    tab = admin().open_tab("/intakes/{firm.december}")
    expect tab.texts(css(".stage"))
      == ["Stage: 2 months to go. The rates come from earlier graduates at the same stage."]
    expect tab.texts(css(".headline b")) == ["10"]
    tab.click("2 months to go")
    expect tab.texts(css(".known small")) == ["4 of 8", "1 of 3"]
    tab.visit("/intakes/{firm.july}")
    tab.click("Final")
    expect tab.texts(css(".known small")) == ["3 of 3", "1 of 4", "1 of 3"]
  })
}

// At 4 of 8, the variance is 20 × ¼ × 30 ÷ 11.
test "the likely range is from the stage's cases too" {
  play(() => {
    firm = history.until("2027-10-01")
    range = admin().send(Server.breakdown.of_intake(firm.december)).outlook.range
    expect (range.low, range.high) == (4, 16)
  })
}

test "someone's rate is from their intake's stage on every screen" with test_tabs {
  set_time_limit(2m)
  play(() => {
    var firm = history.until("2027-10-10")
    says("meera", :wavering)
    tab = admin().open_tab("/intakes/{firm.december}")
    expect rows(tab, "In the forecast", 5) == ["Certain → Certain|19|8|50%|9.5"]
    expect rows(tab, "Unknown patterns", 3) == ["Certain → Wavering|1|0"]
    expect firm.meeras_rates() == ["Unknown", "Unknown", "Unknown"]
    firm.go_on_to("2027-11-01")
    expect firm.meeras_rates() == ["33%", "33%", "33%"]
  })
}

// As they're shown on the cooled list, her profile and the list of graduates.
fn History.meeras_rates(self) -> List<Text> {
  tab = admin().open_tab("/cooled")
  var shown = tab.texts(css("tbody td:nth-child(5)"))
  tab.click("meera")
  shown += tab.texts(css(".facts > :last-child dd:first-of-type"))
  tab.visit("/intakes/{@december}/graduates?search=meera")
  shown + tab.texts(css("tbody td:last-child"))
}

test "a new date changes the stage at once" {
  set_time_limit(2m)
  play(() => {
    firm = history.until("2027-11-01")
    (date, expected) = each(("2028-01-15", "10.0"), ("2027-12-01", "12.0"), ("2027-11-20", "15.0"))
    _ = admin().send(setting_date(firm.december, date))
    expect firm.expected() == expected
  })
}

test "a move changes the stage at once, for just that graduate" {
  play(() => {
    firm = history.until("2027-11-01")
    january = add_intake("January", "2028-01-31")
    admin().send(Server.rescheduling.move(firm.offers["meera"], Seen.of(firm.december), january))
    expect admin().send(Server.roster.graduates(january)).map(it => it.chance) == [some(500_000)]
    expect admin().send(Server.roster.graduates(firm.december)).map(it => it.chance)
      == List.filled(19, some(600_000))
    expect admin().send(Server.outlooks.all())[1..].map(it => it.forecast.expected)
      == [11_400_000, 500_000]
  })
}

test "a reissued offer is too new at any stage" with test_tabs {
  play(() => {
    firm = history.until("2027-11-10")
    admin().send(reissuing(firm.offers["meera"], "mira"))
    tab = admin().open_tab("/intakes/{firm.december}")
    expect rows(tab, "In the forecast", 5) == ["Certain → Certain|19|5|60%|11.4"]
    expect tab.is_visible("1 graduate is too new to have two responses.")
  })
}
