import calls { ExportCall }
import test_tabs
import server/scenarios
import ./account { joined, signed_in }
import ./checks
import ./helpers {
  add_graduate, add_intake, add_offer, admin, contact, go_to, recording, reissuing, says,
  setting_date,
}
import ./main { play }
import ./notes
import ./people { invited }
import ./profile

with scenarios

fn changing(id: Str, from: Str, to: Str) -> ExportCall<Contact> {
  Server.corrections.edit_contact(id, Edit.of(contact(from), contact(to)))
}

fn deleting(id: Str, name: Str) -> ExportCall<()> {
  Server.corrections.delete(id, Seen.of(contact(name)))
}

test "a mistyped address is corrected, and the offer goes with it" with test_tabs {
  play(() => {
    id = add_graduate(add_intake("July", "2027-07-05"), "ahsa")
    tab = admin().open_tab("/offers/{id}")
    tab.click("Edit details")
    tab.type("Name", "Asha Rao")
    tab.type("Email", "Asha@example.com")
    tab.click("Save")
    expect tab.is_visible("Asha Rao") and tab.is_visible("asha@example.com")
    expect joined("asha").send(Server.checks.mine()) is not none
    expect signed_in("ahsa").send(Server.checks.mine()) is none
  })
}

test "correcting a name or a college keeps the outcome, and the months that were asked" {
  play(() => {
    april = add_intake("April", "2027-04-01")
    id = add_offer(april, "asha")
    go_to("2027-06-10")
    _ = admin().send(setting_date(april, "2027-08-01"))
    go_to("2027-08-01")
    admin().send(recording([id], :joined))

    was = contact("asha")
    corrected = each(Contact { ..was, name: "Asha Rao" }, Contact { ..was, college: "VIT" })
    _ = admin().send(Server.corrections.edit_contact(id, Edit.of(was, corrected)))
    shown = admin().send(Server.profile.of_offer(id))
    expect shown.contact == corrected and shown.graduate.outcome == some(:joined)
    expect shown.history.map(entry => Int(entry.month.month)) == [7, 6, 3]
  })
}

test "an address isn't changed after a reply, to one that's taken, or from a screen that's behind" {
  play(() => {
    july = add_intake("July", "2027-07-05")
    (asha, bala) = (add_graduate(july, "asha"), add_offer(july, "bala"))
    says("asha", :wavering)
    expect admin().send(changing(asha, "asha", "mal")) fails e
      and e.message.contains("has replied")
      and e.message.contains("An admin can reissue")
    expect admin().send(changing(bala, "bala", "asha")) fails e
      and e.message.contains("already has")
    _ = admin().send(changing(bala, "bala", "balan"))
    expect admin().send(changing(bala, "bala", "baala")) fails e and e.code == "changed_elsewhere"
    expect admin().send(deleting(bala, "bala")) fails e and e.code == "changed_elsewhere"
  })
}

test "an address is edited only in the first week, and a name or a college at any time" {
  play(() => {
    id = add_graduate(add_intake("September", "2027-09-01"), "ahsa")
    (riya, _) = invited("riya", :recruiter)
    go_to("2027-03-07")
    _ = riya.send(changing(id, "ahsa", "asha"))

    go_to(each("2027-03-08", "2027-06-10"))
    recruiter = signed_in(each("riya", "admin"))
    expect recruiter.send(changing(id, "asha", "mal")) fails e
      and e.message.contains("An admin can reissue")
    renamed = Contact { ..contact("asha"), name: "Asha Rao", college: "VIT Vellore" }
    change = Edit.of(contact("asha"), renamed)
    expect recruiter.send(Server.corrections.edit_contact(id, change)) == renamed
    expect joined("asha").send(Server.checks.mine()) is not none
  })
}

test "an offer is deleted only in its first week, and before any reply" with test_tabs {
  play(() => {
    july = add_intake("July", "2027-07-05")
    (asha, bala, dev) =
      (add_graduate(july, "asha"), add_offer(july, "bala"), add_offer(july, "dev"))
    says("asha", :certain)
    expect admin().send(deleting(asha, "asha")) fails e and e.message.contains("has a reply")

    go_to("2027-03-07")
    tab = admin().open_tab("/offers/{bala}")
    tab.click("Delete offer")
    tab.click("Delete")
    expect tab.is_visible("asha") and tab.is_visible("dev") and not tab.is_visible("bala")

    go_to("2027-03-08")
    tab.click("dev")
    expect not tab.is_visible("Delete offer")
    expect admin().send(deleting(dev, "dev")) fails e and e.message.contains("first week")
  })
}

test "an offer isn't deleted once it has a note or an outcome" {
  play(() => {
    march = add_intake("March", "2027-03-03")
    (asha, bala) = (add_offer(march, "asha"), add_offer(march, "bala"))
    admin().send(Server.notes.add(asha, "Called her"))
    go_to("2027-03-03")
    admin().send(recording([bala], :did_not_join))
    for call in [deleting(asha, "asha"), deleting(bala, "bala")] {
      expect admin().send(call) fails e and e.message.contains("a note or an outcome")
    }
  })
}

test "a refusal names a reissue first, then the end of the first week, and then a reply or a note" {
  play(() => {
    july = add_intake("July", "2027-07-05")
    (asha, bala, dev) =
      (add_graduate(july, "ahsa"), add_graduate(july, "bala"), add_offer(july, "dev"))
    for name in ["ahsa", "bala"] { says(name, :certain) }
    admin().send(reissuing(asha, "asha"))
    admin().send(Server.notes.add(dev, "Called him"))
    _ = admin().send(changing(dev, "dev", "deva"))
    expect admin().send(deleting(dev, "deva")) fails e
      and e.message == "This offer has a reply, a note or an outcome, so it can't be deleted."

    go_to("2027-03-08")
    ashas = admin().send(Server.profile.of_offer(asha)).contact
    expect admin().send(Server.corrections.delete(asha, Seen.of(ashas))) fails e
      and e.message == "This offer has been reissued, so it can't be deleted."
    expect admin()
        .send(Server.corrections.edit_contact(asha, Edit.of(ashas, contact("mal")))) fails e
      and e.message.starts_with("This offer has been reissued, so its address can't be edited.")
    expect admin().send(deleting(bala, "bala")) fails e
      and e.message
        == "An offer can only be deleted in its first week. This one stands until the joining date."
    expect admin().send(changing(bala, "bala", "mal")) fails e
      and e.message.starts_with("An address can only be edited in the offer's first week.")
  })
}
