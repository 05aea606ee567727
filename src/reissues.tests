import calls { Edit }
import tasks
import test_tabs { css }
import server/scenarios { kill, start, stored_rows }
import ./account { joined, signed_in }
import ./breakdown
import ./checks
import ./cooled
import ./corrections
import ./helpers {
  add_graduate, add_intake, add_offer, add_september, admin, answering, contact, go_to, history_of,
  reissuing, says, setting_date,
}
import ./main { play }
import ./notes
import ./people { invited }
import ./profile

with scenarios

// Asha's offer went to a stranger, who replied twice. This ends on 10 June, and returns its id.
fn mistype(intake_id: Str) -> Text {
  id = add_graduate(intake_id, "ahsa")
  _ = joined("asha")
  says("ahsa", :withdrawing, "Who is this?")
  go_to("2027-06-02")
  says("ahsa", :withdrawing, "Stop mailing me")
  go_to("2027-06-10")
  id
}

// Expects that the offer can neither be deleted nor have its address edited.
fn expect_settled(id: Str, by: Str = "admin") {
  shown = admin().send(Server.profile.of_offer(id)).contact
  readdressed = Edit.of(shown, Contact { ..shown, email: contact("mal").email })
  expect signed_in(by).send(Server.corrections.edit_contact(id, readdressed)) fails e
    and e.message.contains("An admin can reissue")
  expect signed_in(by).send(Server.corrections.delete(id, Seen.of(shown))) fails e
    and e.kind is :invalid
}

test "a reissued offer starts afresh with its new holder, and is counted once" {
  play(() => {
    intake_id = add_september()
    id = mistype(intake_id)
    admin().send(Server.notes.add(id, "This isn't her"))
    admin().send(reissuing(id, "asha"))
    kill()
    start([])

    expect signed_in("ahsa").send(Server.checks.mine()) is none
    expect signed_in("asha").send(Server.checks.mine()) is some(hers)
      and hers.check is some(check)
      and (Int(check.month.month), check.said) == (6, none)
      and hers.history.is_empty()

    summary = admin().send(Server.breakdown.of_intake(intake_id))
    (outlook, total) = (summary.outlook, summary.outlook.forecast)
    expect (total.offers, total.too_new, outlook.answered, outlook.cooled) == (1, 1, 0, 0)
    expect summary.months.is_empty() and admin().send(Server.cooled.list()).is_empty()
    expect_settled(id)

    says("asha", :certain)
    go_to("2027-07-02")
    says("asha", :certain)
    shown = admin().send(Server.profile.of_offer(id))
    expect shown.graduate.pattern == "Certain → Certain" and shown.history.size == 2
    expect shown.contact == Contact { ..contact("ahsa"), email: contact("asha").email }
    expect shown.intake.id == intake_id and shown.notes.map(it => it.text) == ["This isn't her"]
    expect shown.reissues is [reissue]
      and reissue.set_aside.map(it => (Int(it.month.month), it.response))
        == [(6, :withdrawing), (3, :withdrawing)]
  })
}

test "a new holder is only silent for a month in which they had seven days" {
  play(() => {
    id = add_offer(add_september(), "ahsa")
    (_, date) = (joined("asha"), each("2027-06-24", "2027-06-25"))
    go_to(date)
    admin().send(reissuing(id, "asha"))
    go_to("2027-07-01")
    expect history_of("asha") == if date == "2027-06-24" { [(6, :silent)] } else { [] }
  })
}

test "silences from before a date was put off are set aside too" {
  play(() => {
    may = add_intake("May", "2027-05-01")
    (id, _) = (add_offer(may, "ahsa"), joined("asha"))
    go_to("2027-06-01")
    _ = admin().send(setting_date(may, "2027-09-01"))
    go_to("2027-07-10")
    admin().send(reissuing(id, "asha"))
    expect history_of("asha").is_empty()
  })
}

test "the old address is free, and never sees its replies again" {
  play(() => {
    intake_id = add_september()
    id = mistype(intake_id)
    admin().send(reissuing(id, "asha"))
    if each(true, false) {
      _ = add_offer(intake_id, "ahsa")
    } else {
      admin().send(reissuing(id, "ahsa"))
    }

    expect history_of("ahsa").is_empty()
  })
}

test "a reissue takes an admin, a reason, a free address and a date that's still to come" {
  play(() => {
    intake_id = add_september()
    (id, _) = (add_graduate(intake_id, "asha"), add_offer(intake_id, "bala"))
    (riya, _) = invited("riya", :recruiter)
    for user in [riya, signed_in("asha")] {
      expect user.send(reissuing(id, "mal")) fails e and e.kind is :forbidden
    }

    expect ["", " \n", "क".repeat(501)].all(reason => ReissueReason.of(reason) is none)
    expect admin().send(reissuing(id, "ASHA")) fails e and e.message.contains("already at")
    expect admin().send(reissuing(id, "Bala")) fails e and e.message.contains("already has")
    go_to("2027-08-31")
    admin().send(reissuing(id, "aasha", "क".repeat(500)))
    go_to("2027-09-01")
    expect admin().send(reissuing(id, "mal")) fails e and e.message.contains("date has come")
  })
}

test "a screen that's behind can't reissue an offer again" {
  play(() => {
    id = add_offer(add_september(), "ahsa")
    (first, second) = (reissuing(id, "asha"), reissuing(id, "aasha"))
    admin().send(first)
    expect admin().send(second) fails e and e.code == "changed_elsewhere"
  })
}

test "if two reissues and an answer come at once, one reissue is made, and takes any answer" {
  set_time_limit(2m)
  play(() => {
    id = add_graduate(add_september(), "ahsa")
    stranger = signed_in("ahsa")
    sent = [
      admin().new_call(reissuing(id, "asha")),
      admin().new_call(reissuing(id, "aasha")),
      stranger.new_call(answering(stranger, :withdrawing)),
    ]

    were_saved = simulate(only: [], () => tasks.map_index(3, i => sent[i].send().status() == 200))
    shown = admin().send(Server.profile.of_offer(id))
    expect were_saved[0] != were_saved[1] and shown.history.is_empty()
    expect shown.reissues is [reissue]
      and reissue.set_aside.size == if were_saved[2] { 1 } else { 0 }
  })
}

test "a reissue in the first week neither lengthens that week, nor undoes a reply's ending it" {
  play(() => {
    id = add_graduate(add_september(), "ahsa")
    has_reply = each(true, false)
    if has_reply { says("ahsa", :certain) }
    go_to("2027-03-05")
    admin().send(reissuing(id, "asha"))
    if not has_reply { go_to("2027-03-08") }
    expect_settled(id)
  })
}

test "a reissue ends the first week, though a name can be edited and it can be reissued again"
    with test_tabs {
  play(() => {
    _ = invited("riya", :recruiter)
    december = add_intake("December", "2027-12-15")
    go_to("2027-08-02")
    id = add_offer(december, "ahsa")
    go_to("2027-08-03")
    expect admin().open_tab("/offers/{id}").is_visible("Delete offer")
    admin().send(reissuing(id, "asha"))

    go_to("2027-08-04")
    for user in ["riya", "admin"] { expect_settled(id, by: user) }
    tab = admin().open_tab("/offers/{id}")
    expect not tab.is_visible("Delete offer")
    tab.click("Edit details")
    tab.type("Name", "Asha Rao")
    tab.click("Save")
    expect tab.texts(css("h1")) == ["Asha Rao"]
    admin().send(reissuing(id, "rao"))
    expect stored_rows("reissues").size == 2
  })
}

// ## Through the page

test "an admin reissues an offer, and recruiters see each time that was done" with test_tabs {
  play(() => {
    _ = invited("riya", :recruiter)
    id = mistype(add_september())
    tab = admin().open_tab("/offers/{id}")
    tab.click("Reissue")
    tab.type("New email", "Asha@example.com")
    tab.type("Reason", " ")
    tab.click("Reissue offer")
    expect tab.has_text(css("dialog"), "Give a reason of up to 500 characters.")
    tab.type("Reason", "Typo")
    tab.click("Reissue offer")
    expect tab.is_visible("asha@example.com") and tab.is_visible("There are no responses yet.")

    says("asha", :certain, "Use my new address")
    go_to("2027-06-20")
    admin().send(reissuing(id, "rao", "She asked"))
    riya = signed_in("riya").open_tab("/offers/{id}")
    expect riya.texts(css(".reissue h3"))
      == ["Reissued from asha@example.com", "Reissued from ahsa@example.com"]
    expect riya.texts(css(".reissue h3 + small"))
      == ["Admin · Jun 20, 2027", "Admin · Jun 10, 2027"]
    expect riya.texts(css(".reissue > p:not(.muted)")) == ["She asked", "Typo"]
    expect riya.texts(css(".reissue:last-child blockquote")) == ["Stop mailing me", "Who is this?"]
    expect riya.texts(css(".history b")) == ["Certain", "Withdrawing", "Withdrawing"]
    expect riya.texts(css(".history small")) == ["June 2027", "June 2027", "March 2027"]
    expect not riya.is_visible("Reissue")

    go_to("2027-09-01")
    expect not admin().open_tab("/offers/{id}").is_visible("Reissue")
  })
}
