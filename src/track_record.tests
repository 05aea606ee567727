import calls { Edit }
import test_tabs { css }
import server/scenarios
import ../share/heads
import ./breakdown
import ./helpers {
  add_intake, add_offer, admin, go_to, make_three_cases_enough, recording, reissuing, rows, says,
  setting_date,
}
import ./history { History }
import ./main { play }
import ./patterns
import ./forecast

with scenarios

// Each row's month, its months to go, those counted and unknown, and those expected and joined.
fn rows_of(intake_id: Str) -> List<Text> {
  admin().send(Server.breakdown.of_intake(intake_id)).track_record.map(row => {
    expected = row.expected.map(heads.to_a_tenth) else "none"
    joined = row.joined.map(count => "|{count}") else ""
    "{row.month}|{row.months_to_go}|{row.counted}|{row.unknown}|{expected}{joined}"
  })
}

test "a row goes by the responses before its month, and by today's setting" {
  play(() => {
    var firm = history.until("2027-09-30")
    expect rows_of(firm.december).is_empty()
    firm.go_on_to("2027-10-10")
    says("meera", :wavering)
    expect rows_of(firm.december) == ["2027-10|2|20|0|10.0"]
    firm.go_on_to("2027-11-01")
    expect rows_of(firm.december) == ["2027-10|2|20|0|10.0", "2027-11|1|20|0|11.7"]
    _ = admin().send(Server.patterns.set_min_cases(Edit.of(3, 4)))
    expect rows_of(firm.december) == ["2027-10|2|20|0|10.0", "2027-11|1|19|1|11.4"]
  })
}

test "a new date changes the stage of each old row" {
  play(() => {
    firm = history.until("2027-11-01")
    _ = admin().send(setting_date(firm.december, "2028-01-15"))
    expect rows_of(firm.december) == ["2027-10|3|0|20|none", "2027-11|2|20|0|10.0"]
  })
}

test "an intake that joins on the 1st is final that day, but its last row has 0 months to go" {
  play(() => {
    var firm = history.until("2027-11-01")
    _ = admin().send(setting_date(firm.december, "2027-12-01"))
    firm.go_on_to("2027-12-01")
    outlook = admin().send(Server.breakdown.of_intake(firm.december)).outlook
    expect outlook.heading.stage is :final and outlook.forecast.expected == 20_000_000
    expect rows_of(firm.december).last() == "2027-12|0|20|0|15.0"
  })
}

test "a reissued offer leaves every old row" {
  play(() => {
    firm = history.until("2027-11-10")
    admin().send(reissuing(firm.offers["meera"], "mira"))
    expect rows_of(firm.december) == ["2027-10|2|19|0|9.5", "2027-11|1|19|0|11.4"]
  })
}

// Fourteen join and four don't, which leaves two to record.
fn History.record_december(self) {
  ids = history.decembers_people().map(name => @offers[name])
  admin().send(recording(ids[..14], :joined))
  admin().send(recording(ids[14..18], :did_not_join))
}

test "once there's an outcome, the rows have only those with one, and say how many joined" {
  set_time_limit(2m)
  play(() => {
    var firm = history.until("2027-12-10")
    expect rows_of(firm.december)
      == ["2027-10|2|20|0|10.0", "2027-11|1|20|0|12.0", "2027-12|0|20|0|15.0"]

    firm.go_on_to("2027-12-15")
    firm.record_december()
    for date in ["2027-12-15", "2028-01-01", "2028-02-10"] {
      firm.go_on_to(date)
      expect rows_of(firm.december)
        == ["2027-10|2|18|0|9.0|14", "2027-11|1|18|0|10.8|14", "2027-12|0|18|0|13.5|14"]
    }

    expect admin().send(Server.breakdown.of_intake(firm.december)).hindsight
      == forecast.Hindsight { people: 18, expected: 18_000_000, joined: 14 }
    expect rows_of(firm.july)
      == ["2027-05|2|0|11|none|0", "2027-06|1|0|11|none|0", "2027-07|0|0|11|none|0"]
  })
}

test "a row's rates come only from intakes that had started before its month" {
  play(() => {
    var firm = history.until("2027-05-01")
    september = firm.add_steady("September", "2027-09-15", ["s1", "s2", "s3", "s4"])
    firm.go_on_to("2027-07-20")
    expect admin().send(Server.breakdown.of_intake(september)).outlook.forecast.expected
      == 2_000_000
    expect rows_of(september) == ["2027-07|2|0|4|none"]
    firm.go_on_to("2027-09-10")
    expect rows_of(september) == ["2027-07|2|0|4|none", "2027-08|1|4|0|2.4", "2027-09|0|4|0|3.0"]
  })
}

test "an intake that started on the 1st hadn't started before that month" {
  play(() => {
    make_three_cases_enough()
    date = each("2027-05-31", "2027-06-01")
    (first, second) = (add_intake("First", date), add_intake("Second", "2027-06-20"))
    ids = ["asha", "bala", "dev"].map(name => add_offer(first, name))
    _ = add_offer(second, "esha")
    go_to("2027-06-02")
    admin().send(recording(ids, :joined))
    expect rows_of(second) == [
      "2027-05|1|0|1|none",
      if date == "2027-05-31" { "2027-06|0|1|0|1.0" } else { "2027-06|0|0|1|none" },
    ]
  })
}

test "the rows begin with anyone's two responses, even if only a latecomer has an outcome" {
  play(() => {
    june = add_intake("June", "2027-06-20")
    _ = add_offer(june, "asha")
    go_to("2027-04-01")
    bala = add_offer(june, "bala")
    go_to("2027-06-20")
    admin().send(recording([bala], :joined))
    expect rows_of(june) == ["2027-05|1|0|0|none|0", "2027-06|0|0|1|none|0"]
  })
}

// ## Through the page

test "a summary shows the rows once there are any, and gives their limit" with test_tabs {
  set_time_limit(2m)
  play(() => {
    var firm = history.until("2027-09-30")
    early = admin().open_tab("/intakes/{firm.december}")
    expect early.is_visible("No forecast yet") and not early.is_visible("Track record")
    early.close()

    firm.go_on_to("2027-12-15")
    tab = admin().open_tab("/intakes/{firm.december}")
    expect rows(tab, "Track record", 5)
      == ["October 2027|2|20|0|10.0", "November 2027|1|20|0|12.0", "December 2027|0|20|0|15.0"]
    expect tab.has_text(css(".track-record"), "a corrected outcome can change an old row")

    firm.record_december()
    tab.reload()
    expect rows(tab, "Track record", 6) == [
      "October 2027|2|18|0|9.0|14",
      "November 2027|1|18|0|10.8|14",
      "December 2027|0|18|0|13.5|14",
    ]
    expect tab.has_text(css(".hindsight"), "expected 18 of the 18 graduates")

    // An intake with every outcome recorded has no workings, but keeps its track record.
    tab.visit("/intakes/{firm.july}")
    expect rows(tab, "Track record", 6)[0] == "May 2027|2|0|11|No forecast|0"
    admin().send(recording([firm.offers["isha"]], :joined))
    tab.reload()
    expect rows(tab, "Track record", 6)[2] == "July 2027|0|0|12|No forecast|0"
  })
}

test "no row is lost after a wait of over two years" with test_tabs {
  play(() => {
    id = add_intake("Delayed", "2029-07-15")
    _ = add_offer(id, "asha")
    go_to("2029-06-01")
    tab = admin().open_tab("/intakes/{id}")
    expect rows(tab, "Track record", 5)[0] == "May 2027|26|0|1|No forecast"
    tab.click("Next page")
    expect rows(tab, "Track record", 5) == ["June 2029|1|0|1|No forecast"]
  })
}
