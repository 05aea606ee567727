import test_tabs { css }
import server/scenarios
import ../share/answers { Response }
import ./account { signed_in }
import ./checks
import ./helpers {
  add_graduate, add_intake, add_offer, admin, day, go_to, history_of, recording, reschedule, says,
  setting_date,
}
import ./main { play }

with scenarios

test "putting off a date that has passed reopens the checks, and makes nobody silent" {
  play(() => {
    april = add_intake("April", "2027-04-01")
    asha = add_graduate(april, "asha")
    says("asha", :certain)
    go_to("2027-07-10")
    if each(true, false) {
      _ = admin().send(setting_date(april, "2027-12-01"))
    } else {
      admin()
        .send(Server.rescheduling.move(asha, Seen.of(april), add_intake("Later", "2027-12-01")))
    }

    expect history_of("asha") == [(3, :certain)]
    go_to("2027-08-10")
    says("asha", :wavering)
    expect history_of("asha") == [(8, :wavering), (7, :silent), (3, :certain)]
  })
}

test "a date that passes and is put off twice keeps each silence, and neither gap becomes one" {
  play(() => {
    may = add_intake("May", "2027-05-01")
    _ = add_graduate(may, "asha")
    go_to("2027-07-10")
    _ = admin().send(setting_date(may, "2027-09-01"))
    go_to("2027-11-10")
    _ = admin().send(setting_date(may, "2028-02-01"))
    go_to("2027-12-01")
    expect history_of("asha") == [11, 8, 7, 4, 3].map(month => (month, Response.silent))
  })
}

test "putting off a date that's still to come keeps the silences so far" {
  play(() => {
    july = add_intake("July", "2027-07-05")
    _ = add_graduate(july, "asha")
    go_to("2027-04-28")
    _ = admin().send(setting_date(july, "2027-12-01"))
    go_to("2027-05-01")
    expect history_of("asha") == [(4, :silent), (3, :silent)]
  })
}

test "a date that's brought forward closes that month's check when it comes" {
  play(() => {
    july = add_intake("July", "2027-07-05")
    _ = add_graduate(july, "asha")
    go_to("2027-03-25")
    _ = admin().send(setting_date(july, "2027-04-08"))
    go_to("2027-04-07")
    expect history_of("asha") == [(3, :silent)]
    go_to("2027-04-08")
    expect history_of("asha") == [(4, :silent), (3, :silent)]
  })
}

test "a joining date is only brought forward to 14 days away or more" {
  play(() => {
    september = add_intake("September", "2027-09-01")
    bala = add_graduate(september, "bala")
    go_to("2027-06-10")
    (is_moved, date) = (each(true, false), each("2027-06-11", "2027-06-23"))
    expect reschedule(bala, september, date, is_moved) fails e
      and e.message.contains("24 June 2027")
    expect joining_date("bala") == day("2027-09-01")
    reschedule(bala, september, "2027-06-24", is_moved)
    expect joining_date("bala") == day("2027-06-24")
  })
}

test "a refusal names the earliest day, even for a date that's near or has passed" {
  play(() => {
    july = add_intake("July", "2027-07-05")
    _ = add_offer(july, "bala")
    (today, date, earliest, in_words) = each(
      ("2027-06-10", "2027-06-09", "2027-06-24", "24 June 2027"),
      ("2027-07-01", "2027-07-04", "2027-07-05", "5 July 2027"),
      ("2027-07-10", "2027-07-04", "2027-07-10", "10 July 2027"),
    )
    go_to(today)
    expect admin().send(setting_date(july, date)) fails e
      and e.message.ends_with("The earliest day allowed is {in_words}.")
    _ = admin().send(setting_date(july, earliest))
  })
}

test "an intake with no offers needs no notice" {
  play(() => {
    september = add_intake("September", "2027-09-01")
    go_to("2027-06-10")
    date = each("2027-06-10", "2027-06-11")
    expect admin().send(setting_date(september, date)).starts_on == day(date)
    expect admin().send(setting_date(september, "2027-06-09")) fails e
      and e.message.contains("past")
  })
}

fn joining_date(name: Str) -> Date? { signed_in(name).send(Server.checks.mine())?.starts_on }

test "a date doesn't move into the past, or after an outcome, and nor does that offer" {
  play(() => {
    (april, july) = (add_intake("April", "2027-04-01"), add_intake("July", "2027-07-05"))
    (asha, bala) = (add_offer(april, "asha"), add_offer(july, "bala"))
    expect admin().send(setting_date(april, "2027-02-28")) fails e and e.message.contains("past")
    go_to("2027-04-01")
    admin().send(recording([asha], :joined))
    expect admin().send(setting_date(april, "2027-06-01")) fails e
      and e.message.contains("Outcomes have been recorded")
    expect admin().send(Server.rescheduling.move(asha, Seen.of(april), july)) fails e
      and e.message.contains("outcome has been recorded")
    expect admin().send(Server.rescheduling.move(bala, Seen.of(july), april)) fails e
      and e.message.contains("already started")
    expect admin().send(Server.rescheduling.move(bala, Seen.of(april), july)) fails e
      and e.message == "Someone else has just moved bala."
    expect admin().send(Server.rescheduling.delete_intake(july)) fails e
      and e.message.contains("has graduates")
  })
}

test "a recruiter edits an intake, moves its graduate, and deletes it" with test_tabs {
  play(() => {
    (july, _) = (add_intake("July", "2027-07-05"), add_intake("August", "2027-08-02"))
    asha = add_offer(july, "asha")
    tab = admin().open_tab("/intakes/{july}")
    tab.click("Edit intake")
    tab.type("Joining date", "2027-03-11")
    tab.type("Seats to fill", "1")
    tab.click("Save")
    expect tab.has_text(css("dialog"), "The earliest day allowed is 15 March 2027.")
    tab.type("Joining date", "2027-03-15")
    tab.click("Save")
    expect tab.is_visible("Starts on Mar 15, 2027, in 14 days · 1 seat")

    tab.visit("/offers/{asha}")
    tab.click("Move")
    expect tab.texts(css("option")) == ["August (Aug 2, 2027)"]
    tab.click("Move offer")
    expect tab.is_visible("August") and tab.is_visible("Starts on Aug 2, 2027, in 154 days")

    tab.visit("/intakes/{july}")
    tab.click("Edit intake")
    tab.click("Delete intake")
    tab.click("Delete")
    expect tab.texts(css(".intake-card h2")) == ["August"]
  })
}
