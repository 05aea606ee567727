import calls { Edit }
import server/scenarios { kill, set_peer, start, wait }
import ./helpers {
  add_graduate, add_intake, add_offer, admin, after_mail, go_to, mails_to, reissuing, reschedule,
  says, setting_date,
}
import ./intakes { Plan }
import ./main { play }
import ./rescheduling

with scenarios

test "a reissue is mailed to both addresses, and the old one learns no more than that" {
  play(() => {
    id = add_graduate(add_intake("September", "2027-09-01"), "ahsa")
    go_to("2027-06-10")
    says("ahsa", :withdrawing)
    since = after_mail()
    admin().send(reissuing(id, "asha", "Typo"))
    wait(30s)
    expect mails_to("asha", since) is [welcome]
      and welcome.contains("Your joining date is 1 September 2027.")
      and welcome.contains("Create an account")
    expect mails_to("ahsa", since) is [notice]
      and notice.contains("has been reissued")
      and not notice.contains("asha")
      and not notice.contains("Typo")
  })
}

test "each old address is told, though the relay was down and the server restarted" {
  play(() => {
    id = add_graduate(add_intake("September", "2027-09-01"), "ahsa")
    _ = after_mail()
    set_peer("smtp", :down)
    for name in ["aasha", "asha"] { admin().send(reissuing(id, name)) }
    kill()
    start([])
    since = after_mail()
    set_peer("smtp", :ok)
    wait(20m)
    for name in ["ahsa", "aasha"] {
      expect mails_to(name, since) is [notice] and notice.contains("has been reissued")
    }
  })
}

test "a new joining date is mailed, with a request to answer only if there's a check to answer" {
  play(() => {
    september = add_intake("September", "2027-09-01")
    bala = add_graduate(september, "bala")
    go_to("2027-06-10")
    has_answered = each(true, false)
    if has_answered { says("bala", :certain) }
    since = after_mail()
    (date, in_words) = each(("2027-06-24", "24 June 2027"), ("2027-12-06", "6 December 2027"))
    reschedule(bala, september, date, each(true, false))
    wait(30s)
    expect mails_to("bala", since) is [notice]
      and notice.contains("Your joining date is now {in_words}.")
      and notice.contains("Please answer this month's check") == (not has_answered)
  })
}

test "a change that leaves someone's date alone doesn't mail them" {
  play(() => {
    (september, july) = (add_intake("September", "2027-09-01"), add_intake("July", "2027-07-05"))
    bala = add_graduate(september, "bala")
    since = after_mail()
    plan = admin().send(Server.intakes.heading(september)).plan
    renamed = Plan { ..plan, name: "Autumn", seats: 3 }
    _ = admin().send(Server.rescheduling.edit_plan(september, Edit.of(plan, renamed)))
    reschedule(bala, september, "2027-09-01", true)
    _ = admin().send(setting_date(july, "2027-08-02"))
    wait(30s)
    expect since.outgoing_calls("MAIL ").is_empty()
  })
}

test "a mail that's held up has the date as it stands, and outlasts a restart" {
  play(() => {
    september = add_intake("September", "2027-09-01")
    _ = (add_offer(september, "bala"), after_mail())
    set_peer("smtp", :down)
    for date in ["2027-07-05", "2027-12-06"] { _ = admin().send(setting_date(september, date)) }
    kill()
    start([])
    since = after_mail()
    set_peer("smtp", :ok)
    wait(20m)
    expect mails_to("bala", since).map(it => it.contains("is now 6 December 2027.")) == [true, true]
  })
}
