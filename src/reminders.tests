import calls { Edit }
import server/scenarios { checkpoint, kill, last_as_reply, move_clock, set_peer, start, wait }
import ./breakdown
import ./corrections
import ./helpers {
  add_graduate, add_intake, add_offer, admin, contact, go_to, mails_to, reissuing, reschedule, says,
}
import ./main { play }
import ./practice

with scenarios

// Moves to that day, and returns how many mails Asha and Bala then get.
fn mails_on(date: Str) -> List<Int> {
  since = checkpoint()
  go_to(date)
  wait(30s)
  ["asha", "bala"].map(name => mails_to(name, since).size)
}

test "a graduate is mailed when they're added, and at a corrected address" {
  play(() => {
    since = checkpoint()
    id = add_offer(add_intake("July", "2027-07-05"), "ahsa")
    wait(30s)
    _ = admin().send(Server.corrections.edit_contact(id, Edit.of(contact("ahsa"), contact("asha"))))
    wait(30s)
    expect mails_to("ahsa", since).size == 1 and mails_to("asha", since).size == 1
    body = last_as_reply(since.outgoing_calls("MAIL asha@")).body
    expect body.contains("5 July 2027") and body.contains("https://app.example")
  })
}

test "reminders go out twice a month, to those who have a check to answer" {
  play(() => {
    july = add_intake("July", "2027-07-05")
    _ = (add_graduate(july, "asha"), add_offer(july, "bala"))
    says("asha", :certain)
    wait(30s)
    expect mails_on("2027-03-19") == [0, 0]
    expect mails_on("2027-03-20") == [0, 1]
    expect mails_on("2027-03-21") == [0, 0]
    expect mails_on("2027-04-01") == [1, 1]
    expect mails_on("2027-07-20") == [0, 0]
  })
}

test "nobody is reminded on their joining date, when it's too late to answer" {
  play(() => {
    _ = add_offer(add_intake("Pune", "2027-03-20"), "asha")
    _ = add_offer(add_intake("Kochi", "2027-03-21"), "bala")
    wait(30s)
    expect mails_on("2027-03-20") == [0, 1]
  })
}

test "a round that the server was down for is made once, when it's back" {
  play(() => {
    _ = add_offer(add_intake("July", "2027-07-05"), "asha")
    wait(30s)
    since = checkpoint()
    kill()
    go_to("2027-04-03")
    start([])
    wait(30s)
    kill()
    start([])
    expect mails_on("2027-04-04") == [0, 0] and mails_to("asha", since).size == 1
  })
}

test "when checks start again, so do reminders" {
  play(() => {
    june = add_intake("June", "2027-06-01")
    id = add_offer(june, "asha")
    wait(30s)
    expect mails_on("2027-06-21") == [0, 0]
    since = checkpoint()
    reschedule(id, june, "2027-09-01", each(false, true))
    wait(30s)
    expect mails_to("asha", since) is [notice]
      and notice.contains("1 September 2027")
      and notice.contains("Please answer this month's check")
    expect mails_on("2027-06-30") == [0, 0]
    expect mails_on("2027-07-01") == [1, 0]
    expect mails_on("2027-07-19") == [0, 0]
    expect mails_on("2027-07-20") == [1, 0]
  })
}

test "a round doesn't repeat the mail for an offer that was reissued that morning" {
  play(() => {
    id = add_offer(add_intake("July", "2027-07-05"), "bala")
    _ = mails_on("2027-03-19")
    move_clock(20h)
    since = checkpoint()
    admin().send(reissuing(id, "asha"))
    wait(30s)
    expect mails_on("2027-03-20") == [0, 0] and mails_to("asha", since).size == 1
    expect mails_on("2027-04-01") == [1, 0]
  })
}

test "a reminder outlasts a relay that's down, and a restart" {
  play(() => {
    set_peer("smtp", :down)
    _ = add_offer(add_intake("July", "2027-07-05"), "asha")
    wait(5m)
    kill()
    start([])
    since = checkpoint()
    set_peer("smtp", :ok)
    wait(20m)
    expect mails_to("asha", since).size == 1
  })
}

test "practice mails nobody, and has nobody to be told" {
  set_time_limit(2m)
  play(() => {
    since = checkpoint()
    admin().send(Server.practice.start())
    july = add_intake("July", "2027-07-05")
    id = add_offer(july, "asha")
    admin().send(reissuing(id, "bala"))
    reschedule(id, july, "2027-08-02", false)
    expect admin().send(Server.breakdown.of_intake(july)).untold == 0
    go_to("2027-04-01")
    wait(30s)
    expect since.outgoing_calls("MAIL ").is_empty()
  })
}
