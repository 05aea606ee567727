import calls { Edit, ExportCall, Seen }
import tasks
import test_tabs { BrowserTab, css, role }
import server/scenarios { Checkpoint, kill, start, wait }
import ../share/heads
import ./account { signed_in }
import ./breakdown
import ./checks
import ./corrections
import ./helpers {
  add_graduate, add_intake, add_offer, admin, after_mail, contact, day, go_to, history_of, mails_to,
  recording, reissuing, rows, says,
}
import ./history
import ./main { play }
import ./notes
import ./offers
import ./people { invited }
import ./profile
import ./roster

with scenarios

// The ids of two intakes, and of Asha's offer.
data Firm { july: Text, september: Text, asha: Text }

// It's 10 April. Asha and Bala are in July's intake, Chitra is in September's, and Dev has no
// offer.
fn set_up() -> Firm {
  (july, september) = (add_intake("July", "2027-07-15"), add_intake("September", "2027-09-15"))
  (asha, _) = (add_graduate(july, "asha"), add_graduate(july, "bala"))
  _ = add_graduate(september, "chitra")
  go_to("2027-03-05")
  for name in ["asha", "bala", "chitra"] { says(name, :certain) }
  admin().send(Server.notes.add(asha, "Called her"))
  go_to("2027-04-10")
  Firm { july, september, asha }
}

fn list_of(names: [Text]) -> Text { names.map(name => "{name}, {name}@example.com\n").join("") }

fn pasting(intake_id: Str, names: [Text], may_move: Bool = false) -> ExportCall<Counts> {
  Server.pasting.add_list(intake_id, list_of(names), may_move)
}

fn names_in(intake_id: Str) -> List<Text> {
  admin().send(Server.roster.graduates(intake_id)).map(it => Text(it.name))
}

fn Firm.is_as_set_up(self) -> Bool {
  names_in(@july) == ["asha", "bala"] and names_in(@september) == ["chitra"]
}

// How many mails have gone to anyone since then.
fn mails_since(since: Checkpoint) -> Int {
  wait(30s)
  since.outgoing_calls("MAIL ").size
}

test "only a list's new people are added and mailed, so pasting it again does nothing" {
  play(() => {
    (firm, since) = (set_up(), after_mail())
    expect admin().send(pasting(firm.july, ["asha", "bala", "dev"]))
      == Counts { added: 1, already_here: 2 }
    expect mails_since(since) == 1 and mails_to("dev", since).size == 1

    (before, again) = (admin().send(Server.roster.graduates(firm.july)), after_mail())
    expect admin().send(pasting(firm.july, ["asha", "bala", "dev"], may_move: each(false, true)))
      == Counts { already_here: 3 }
    expect mails_since(again) == 0
    expect admin().send(Server.roster.graduates(firm.july)) == before
  })
}

test "an offer keeps its name and college, and can't be added again as one graduate" {
  play(() => {
    firm = set_up()
    expect admin().send(Server.pasting.add_list(firm.july, "A. Rao, ASHA@EXAMPLE.COM, VIT", false))
      == Counts { already_here: 1 }
    expect admin().send(Server.profile.of_offer(firm.asha)).contact == contact("asha")
    for intake_id in [firm.july, firm.september] {
      expect admin().send(Server.offers.add(intake_id, contact("asha"))) fails e
        and e.message == "asha already has an offer at asha@example.com."
    }

    expect firm.is_as_set_up()
  })
}

test "an address on two lines is refused at the second, whether or not it holds an offer" {
  play(() => {
    (firm, since) = (set_up(), after_mail())
    (name, intake_id) = (each("asha", "esha"), each(firm.july, firm.september))
    again = each(name, name.upper_ascii())
    expect admin().send(pasting(intake_id, [name, "dev", again], may_move: true)) fails e
      and e.message.starts_with("Line 3: {name}@example.com is also on line 1.")
    expect firm.is_as_set_up() and mails_since(since) == 0
  })
}

test "an intake that has started takes no list, even of its own people" {
  play(() => {
    firm = set_up()
    go_to("2027-07-15")
    expect admin().send(pasting(firm.july, [each("asha", "chitra", "dev")], may_move: true)) fails e
      and e.message == "July has already started, so nobody can be added to it."
  })
}

// ## Moving people

test "someone in another intake is moved only with the box ticked, and keeps all that they had" {
  play(() => {
    (firm, since) = (set_up(), after_mail())
    list = "dev, dev@example.com\nA. Rao, Asha@example.com, VIT"
    expect admin().send(Server.pasting.add_list(firm.september, list, false)) fails e
      and e.message
        == "Line 2: asha is in July. To move them here, tick “Move anyone who's in another intake”. Nobody was added or moved."
    expect firm.is_as_set_up() and mails_since(since) == 0

    expect admin().send(Server.pasting.add_list(firm.september, list, true))
      == Counts { added: 1, moved: 1 }
    expect names_in(firm.july) == ["bala"] and names_in(firm.september) == ["asha", "chitra", "dev"]
    asha = admin().send(Server.profile.of_offer(firm.asha))
    expect asha.contact == contact("asha") and asha.notes.map(it => it.text) == ["Called her"]
    expect history_of("asha") == [(3, :certain)]
    expect signed_in("asha").send(Server.checks.mine())?.starts_on == day("2027-09-15")
    expect mails_since(since) == 2 and mails_to("dev", since).size == 1
    expect mails_to("asha", since) is [notice] and notice.contains("is now 15 September 2027.")

    again = after_mail()
    expect admin().send(Server.pasting.add_list(firm.september, list, each(false, true)))
      == Counts { already_here: 2 }
    expect mails_since(again) == 0
  })
}

test "any recruiter can move someone, who is mailed only if their date differs" {
  play(() => {
    (firm, (ravi, _)) = (set_up(), invited("ravi", :recruiter))
    since = after_mail()
    expect ravi.send(pasting(firm.july, ["chitra"], may_move: true)) == Counts { moved: 1 }
    twin = add_intake("July in Pune", "2027-07-15")
    expect ravi.send(pasting(twin, ["bala"], may_move: true)) == Counts { moved: 1 }
    expect names_in(firm.july) == ["asha", "chitra"] and names_in(twin) == ["bala"]
    expect mails_since(since) == 1
    expect mails_to("chitra", since) is [notice] and notice.contains("is now 15 July 2027.")
  })
}

test "a line that can't be read stops the moves before it" {
  play(() => {
    (firm, since) = (set_up(), after_mail())
    list = list_of(["asha", "dev"]) + "Nobody, nobody"
    expect admin().send(Server.pasting.add_list(firm.september, list, true)) fails e
      and e.message.starts_with("Line 3: That isn't an email address.")
    expect firm.is_as_set_up() and mails_since(since) == 0
  })
}

test "those who are moved or already here count toward the 1,000" {
  set_time_limit(2m)
  play(() => {
    firm = set_up()
    names = ["chitra", "asha"] + List.filled_by(999, i => "new{i}")
    expect admin().send(pasting(firm.july, names, may_move: true)) fails e
      and e.message == "Paste at most 1,000 graduates at a time."
    expect firm.is_as_set_up()
    expect admin().send(pasting(firm.july, names[..1_000], may_move: true))
      == Counts { added: 998, moved: 1, already_here: 1 }
  })
}

test "a list can't bring anyone's date forward to less than 14 days away" {
  play(() => {
    (firm, since) = (set_up(), after_mail())
    (too_soon, in_time) = (add_intake("Soon", "2027-04-23"), add_intake("Later", "2027-04-24"))
    expect admin().send(pasting(too_soon, ["dev", "asha"], may_move: true)) fails e
      and e.message.starts_with("Line 2: Nobody's joining date can be brought forward")
      and e.message.contains("The earliest day allowed is 24 April 2027.")
    expect firm.is_as_set_up() and names_in(too_soon).is_empty() and mails_since(since) == 0
    expect admin().send(pasting(in_time, ["dev", "asha"], may_move: true))
      == Counts { added: 1, moved: 1 }
  })
}

test "after their joining date, someone is moved unless they have an outcome, and the gap isn't silence" {
  play(() => {
    firm = set_up()
    go_to("2027-09-02")
    admin().send(recording([firm.asha], each(:joined, :did_not_join)))
    since = after_mail()
    expect admin().send(pasting(firm.september, ["bala", "asha"], may_move: true)) fails e
      and e.message.starts_with("Line 2: asha's outcome has been recorded.")
    expect firm.is_as_set_up() and mails_since(since) == 0

    expect admin().send(pasting(firm.september, ["bala"], may_move: true)) == Counts { moved: 1 }
    expect history_of("bala").map(it => it.0) == [7, 6, 5, 4, 3]
    says("bala", :certain)
  })
}

test "of three recruiters who paste the same list at once, one does the work and sends the mail" {
  play(() => {
    (firm, recruiter, since) = (set_up(), admin(), after_mail())
    call = pasting(firm.september, ["dev", "asha", "chitra"], may_move: true)
    replies = tasks.map_index(3, _ => recruiter.send(call))
    expect replies.has(Counts { added: 1, moved: 1, already_here: 1 })
    expect replies.count(it => it == Counts { already_here: 3 }) == 2
    expect mails_since(since) == 2
  })
}

test "two lists that claim the same people at once don't split them" {
  play(() => {
    (firm, recruiter) = (set_up(), admin())
    rivals = [firm.july, firm.september]
    names: List<Text> = ["asha", "bala", "chitra", "dev"]
    replies = tasks.map_index(2, i => recruiter.send(pasting(rivals[i], names, may_move: true)))
    last = replies.find(Counts { moved: 4 }) else panic("one of them came second")
    expect names_in(rivals[last]) == names and names_in(rivals[1 - last]).is_empty()
  })
}

// ## Addresses that an offer has left

fn expect_reissued(call: ExportCall<Counts>, line: Int, from: Str, to: Str) {
  expect admin().send(call) fails e
    and e.message
      == "Line {line}: The offer at {from}@example.com was reissued, and is now at {to}@example.com. Nobody was added or moved."
}

test "an old sheet doesn't undo a reissue, in any intake, with the box ticked or not" {
  play(() => {
    (july, september) = (add_intake("July", "2027-07-15"), add_intake("September", "2027-09-15"))
    (_, asha) = (add_offer(september, "bala"), add_offer(september, "ahsa"))
    go_to("2027-03-20")
    admin().send(reissuing(asha, "asha"))
    since = after_mail()
    if each(false, true) {
      kill()
      start([])
    }

    old_sheet: List<Text> = ["bala", "dev", "AHSA"]
    expect_reissued(pasting(september, old_sheet, may_move: each(false, true)), 3, "ahsa", "asha")
    expect_reissued(pasting(july, old_sheet, may_move: true), 3, "ahsa", "asha")
    expect names_in(september) == ["bala", "ahsa"] and names_in(july).is_empty()
    expect mails_since(since) == 0
    expect admin().send(pasting(september, ["bala", "dev", "asha"]))
      == Counts { added: 1, already_here: 2 }
  })
}

test "each old address gives the offer's present one, until one graduate is added there" {
  play(() => {
    september = add_intake("September", "2027-09-15")
    asha = add_offer(september, "ahsa")
    for name in ["aasha", "asha"] { admin().send(reissuing(asha, name)) }
    for name in ["ahsa", "aasha"] { expect_reissued(pasting(september, [name]), 1, name, "asha") }

    ahsa = add_offer(september, "ahsa")
    expect admin().send(pasting(september, ["ahsa"])) == Counts { already_here: 1 }
    admin().send(Server.corrections.delete(ahsa, Seen.of(contact("ahsa"))))
    expect_reissued(pasting(september, ["ahsa"]), 1, "ahsa", "asha")
  })
}

test "of several offers that have left an address, the latest to leave is named" {
  play(() => {
    september = add_intake("September", "2027-09-15")
    (older, newer) = (add_offer(september, "bala"), add_offer(september, "ahsa"))
    admin().send(reissuing(newer, "asha"))
    for name in ["ahsa", "chitra"] { admin().send(reissuing(older, name)) }
    expect_reissued(pasting(september, ["ahsa"]), 1, "ahsa", "chitra")

    // Being reissued from elsewhere doesn't make an offer the latest to leave here.
    admin().send(reissuing(newer, "dev"))
    expect_reissued(pasting(september, ["ahsa"]), 1, "ahsa", "chitra")
    for name in ["ahsa", "esha"] { admin().send(reissuing(newer, name)) }
    expect_reissued(pasting(september, ["ahsa"]), 1, "ahsa", "esha")
  })
}

test "an address that was corrected or deleted in its first week is added like any other" {
  play(() => {
    september = add_intake("September", "2027-09-15")
    (bala, dev) = (add_offer(september, "blaa"), add_offer(september, "dev"))
    go_to("2027-03-02")
    correction = Edit.of(contact("blaa"), contact("bala"))
    _ = admin().send(Server.corrections.edit_contact(bala, correction))
    admin().send(Server.corrections.delete(dev, Seen.of(contact("dev"))))
    expect admin().send(pasting(september, ["blaa", "dev"])) == Counts { added: 2 }
  })
}

// ## Which line is refused

test "a line of headings is skipped, but only above the first graduate" {
  play(() => {
    september = add_intake("September", "2027-09-15")
    for list in [
      "Name, Email ID\nDev, dev@example.com",
      "Name, E-mail Address\nEsha, esha@example.com",
    ] {
      expect admin().send(Server.pasting.add_list(september, list, false)) == Counts { added: 1 }
    }

    upside_down = "Farid, farid@example.com\nName, Email"
    expect admin().send(Server.pasting.add_list(september, upside_down, false)) fails e
      and e.message.starts_with("Line 2: That isn't an email address.")
  })
}

test "a refusal names the first line that can't be read, or else the first that's refused" {
  play(() => {
    (july, september) = (add_intake("July", "2027-07-15"), add_intake("September", "2027-09-15"))
    _ = add_offer(july, "bala")
    admin().send(reissuing(add_offer(september, "ahsa"), "asha"))

    unreadable = list_of(["ahsa", "bala"]) + "Dev, nobody"
    expect admin().send(Server.pasting.add_list(september, unreadable, false)) fails e
      and e.message.starts_with("Line 3: That isn't an email address.")
    expect admin().send(pasting(september, ["bala", "ahsa", "bala"])) fails e
      and e.message.starts_with("Line 1: bala is in July.")
    expect_reissued(pasting(september, ["bala", "ahsa", "bala"], may_move: true), 2, "ahsa", "asha")
  })
}

// ## Tabs and commas

test "one list can mix typed lines with a spreadsheet's, and a refusal names the line at fault" {
  play(() => {
    (september, soon) = (add_intake("September", "2027-09-15"), add_intake("Soon", "2027-03-10"))
    mixed = [
      "Asha Rao, asha@example.com, NIT Trichy",
      "Rao, Bala\tbala@example.com\tVIT, Vellore\t",
      "Chitra M, chitra@example.com, COEP\t",
    ]

    expect admin().send(Server.pasting.add_list(september, mixed.join("\n"), false))
      == Counts { added: 3 }
    expect admin().send(Server.roster.graduates(september)).map(it => "{it.name}|{it.college}")
      == ["Asha Rao|NIT Trichy", "Rao, Bala|VIT, Vellore", "Chitra M|COEP"]

    for (intake_id, list, refusal) in [
      (
        september,
        "Dev, dev@example.com\nEsha\tnobody\tCOEP",
        "Line 2: That isn't an email address.",
      ),
      (september, "\tdev@example.com\tVIT", "Line 1: Give a name of up to"),
      (
        soon,
        "Name, Email, College\n\nDev, dev@example.com\nAsha, asha@example.com",
        "Line 4: Nobody's joining date can be brought forward",
      ),
    ] {
      expect admin().send(Server.pasting.add_list(intake_id, list, true)) fails e
        and e.message.starts_with(refusal)
    }
  })
}

// ## Through the page

test "a pasted list is added whole or not at all" with test_tabs {
  play(() => {
    july = add_intake("July", "2027-07-05")
    tab = admin().open_tab("/intakes/{july}/graduates")
    tab.click("Add graduates")
    tab.click("Paste a list")
    tab.type(css("textarea"), "Bala, b@x.in\nAsha, a@x.in\nBalan, B@x.in")
    tab.click("Add all")
    expect tab.is_visible("Line 3: b@x.in is also on line 1. Nobody was added or moved.")
    expect admin().send(Server.roster.graduates(july)).is_empty()
    tab.type(css("textarea"), "Bala, b@x.in\nAsha, a@x.in")
    tab.click("Add all")
    expect tab.is_visible("2 added, 0 moved and 0 already here.")
    expect tab.texts(css(".person b")) == ["Asha", "Bala"]
  })
}

test "a pasted list is still there after a look at the other tab" with test_tabs {
  play(() => {
    tab = admin().open_tab("/intakes/{add_intake("July", "2027-07-05")}/graduates")
    tab.click("Add graduates")
    tab.click("Paste a list")
    tab.type(css("textarea"), "Bala, b@x.in")
    tab.click("One graduate")
    tab.click("Paste a list")
    expect tab.value(css("textarea")) == "Bala, b@x.in"
  })
}

test "each tab of the dialog adds just what was typed in it, however often they're changed"
    with test_tabs {
  play(() => {
    july = add_intake("July", "2027-07-05")
    tab = admin().open_tab("/intakes/{july}/graduates")
    tab.click("Add graduates")
    tab.type("Name", "Asha")
    tab.type("Email", "a@x.in")
    tab.type("College", "VIT")
    tab.click("Paste a list")
    tab.type(css("textarea"), "Bala, b@x.in, NIT")
    tab.click("One graduate")

    is_list = each(false, true)
    if is_list { tab.click("Paste a list") }
    expect tab.is_visible("Add all") == is_list and tab.is_visible(role(:button, "Add")) != is_list
    tab.click(if is_list { "Add all" } else { "Add" })
    added = admin().send(Server.roster.graduates(july))
    expect added.map(it => "{it.name} {it.address} {it.college}")
      == [if is_list { "Bala b@x.in NIT" } else { "Asha a@x.in VIT" }]
  })
}

test "the box starts unticked each time, and the recruiter is told the counts" with test_tabs {
  play(() => {
    (firm, box) = (set_up(), "Move anyone who's in another intake")
    tab = admin().open_tab("/intakes/{firm.september}/graduates")
    tab.click("Add graduates")
    tab.click("Paste a list")
    expect not tab.is_checked(box)
    tab.type(css("textarea"), list_of(["dev", "asha", "bala", "esha", "chitra", "farid"]))
    tab.click("Add all")
    expect tab.has_text(css("dialog"), "Line 2: asha is in July.")
    tab.click(box)
    tab.click("Add all")
    expect tab.is_visible("3 added, 2 moved and 1 already here.")
    expect tab.texts(css(".person b")) == ["asha", "bala", "chitra", "dev", "esha", "farid"]

    tab.click("Add graduates")
    tab.click("Paste a list")
    expect not tab.is_checked(box)
    tab.click(box)
    if each(true, false) { tab.click("Cancel") } else { tab.reload() }
    tab.click("Add graduates")
    tab.click("Paste a list")
    expect not tab.is_checked(box)
  })
}

test "someone who is moved takes their new intake's stage, and leaves the old one's workings"
    with test_tabs {
  set_time_limit(2m)
  play(() => {
    var firm = history.until("2027-10-10")
    for name in ["meera", "nila"] { says(name, :wavering) }
    firm.go_on_to("2027-11-01")
    tab = admin().open_tab("/cooled")
    expect intakes_and_rates(tab) == ["meera December 33%", "nila December 33%"]

    january = add_intake("January", "2028-01-31")
    expect admin().send(pasting(january, ["nila"], may_move: true)) == Counts { moved: 1 }
    tab.reload()
    expect intakes_and_rates(tab) == ["meera December 33%", "nila January Unknown"]
    tab.visit("/intakes/{firm.december}")
    expect rows(tab, "In the forecast", 5)
      == ["Certain → Certain|18|5|60%|10.8", "Certain → Wavering|1|3|33%|0.3"]
    total = admin().send(Server.breakdown.of_intake(firm.december)).outlook.forecast
    expect total.counted == 19 and heads.to_a_tenth(total.expected) == "11.1"
  })
}

// Each cooled graduate's name, intake and joining rate.
fn intakes_and_rates(tab: BrowserTab) -> List<Text> {
  cells = tab.texts(css("tbody td")).chunks(6).list()
  List.filled_by(cells.size, i => "{tab.texts(css(".person b"))[i]} {cells[i][1]} {cells[i][4]}")
}
