import test_tabs { css }
import server/scenarios { stored_rows }
import ./helpers { add_intake, admin, go_to }
import ./main { play }
import ./outlooks
import ./patterns
import ./people { invited }

with scenarios

test "an admin starts practice, and ending it leaves nothing behind" with test_tabs {
  set_time_limit(2m)
  play(() => {
    tab = admin().open_tab("/")
    tab.click("Start practice")
    expect tab.count(css(".intake-card")) == 3 and not tab.is_visible("No forecast yet")
    tab.click("Pune engineering")
    tab.click("Graduates")
    tab.click(css("tbody tr:first-child .person a"))
    tab.type("New note", "Called")
    tab.click("Add note")
    tab.click("Reissue")
    tab.type("New email", "asha@example.com")
    tab.type("Reason", "Typo")
    tab.click("Reissue offer")
    expect not stored_rows("set_aside").is_empty()
    tab.click("End practice")
    tab.click("Erase it all")
    expect tab.is_visible("Add an intake") and not tab.is_visible("This is practice.")
    expect ["intakes", "offers", "replies", "notes", "reissues", "set_aside"].all(
      table => stored_rows(table).is_empty()
    )
  })
}

test "practice starts on any day" {
  set_time_limit(2m)
  play(() => {
    go_to(each("2028-01-01", "2028-02-29"))
    admin().send(Server.practice.start())
    expect admin().send(Server.outlooks.all()).sum(it => it.forecast.offers) == 760
  })
}

// An intake has the most months to go at the end of a month.
test "practice has the history to forecast each of its upcoming intakes" {
  set_time_limit(2m)
  play(() => {
    go_to(each("2027-03-01", "2027-03-15", "2027-03-31", "2028-01-31", "2028-02-29"))
    admin().send(Server.practice.start())
    for outlook in admin().send(Server.outlooks.all()) {
      if outlook.heading.stage is :final { continue }
      rates = admin().send(Server.patterns.all(outlook.heading.stage)).rates
      expect rates.sum(it => if it.chance is none { 0 } else { it.cases }) > 300
      expect outlook.forecast.counted * 2 > outlook.forecast.offers
    }
  })
}

test "practice is never mixed with real intakes, and can't erase them" {
  play(() => {
    _ = add_intake("July", "2027-07-05")
    expect admin().send(Server.practice.start()) fails e and e.message.contains("never mixed")
    expect admin().send(Server.practice.end()) fails e and e.message.contains("nothing was erased")
    expect admin().send(Server.outlooks.all()).size == 1
  })
}

test "only an admin starts or ends practice" with test_tabs {
  play(() => {
    (user, _) = invited("riya", each(:graduate, :recruiter))
    expect not user.open_tab("/").is_visible("Start practice")
    expect user.send(Server.practice.start()) fails e and e.kind is :forbidden
    expect user.send(Server.practice.end()) fails e and e.kind is :forbidden
  })
}
