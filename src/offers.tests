import tasks
import test_tabs { css, role }
import server/scenarios { kill, start }
import ./account { joined }
import ./helpers { add_intake, add_offer, admin, contact, go_to }
import ./main { play }
import ./roster

with scenarios

test "a recruiter adds a graduate, but not twice" with test_tabs {
  play(() => {
    (july, august) = (add_intake("July", "2027-07-05"), add_intake("August", "2027-08-02"))
    _ = add_offer(august, "bala")
    tab = admin().open_tab("/intakes/{july}/graduates")
    expect tab.is_visible("Nobody holds an offer for this intake yet.")
    tab.click("Add graduates")
    tab.type("Name", "Asha Rao")
    tab.type("Email", "Bala@Example.com")
    tab.click("Add")
    expect tab.is_visible("bala already has an offer at bala@example.com.")
    tab.type("Email", "asha@example.com")
    tab.click("Add")
    expect tab.texts(css(".person b")) == ["Asha Rao"]
  })
}

test "of three recruiters who add the same graduate at once, one succeeds" {
  play(() => {
    (july, recruiter) = (add_intake("July", "2027-07-05"), admin())
    replies = tasks.map_index(3, _ => recruiter.post_call(Server.offers.add(july, contact("asha"))))
    expect replies.count(reply => reply.status() == 200) == 1
    expect replies.count(reply => reply.contains("already has an offer")) == 2
  })
}

test "an offer is added once, even if it's sent again after a restart" {
  play(() => {
    july = add_intake("July", "2027-07-05")
    same_call = admin().with_header("idempotency-key", "first-offer")
    id = same_call.send(Server.offers.add(july, contact("asha")))
    kill()
    start([])
    expect same_call.send(Server.offers.add(july, contact("asha"))) == id
    expect admin().send(Server.roster.graduates(july)).size == 1
  })
}

test "nobody is added to an intake that has started, or by a graduate" {
  play(() => {
    adding = Server.offers.add(add_intake("July", "2027-07-05"), contact("asha"))
    expect joined("asha").send(adding) fails e and e.kind is :forbidden
    go_to("2027-07-05")
    expect admin().send(adding) fails e
      and e.message == "July has already started, so nobody can be added to it."
  })
}

test "a pasted list is added whole or not at all" with test_tabs {
  play(() => {
    july = add_intake("July", "2027-07-05")
    tab = admin().open_tab("/intakes/{july}/graduates")
    tab.click("Add graduates")
    tab.click("Paste a list")
    tab.type(css("textarea"), "Bala, b@x.in\nAsha, a@x.in\nBalan, B@x.in")
    tab.click("Add all")
    expect tab.is_visible("Line 3: b@x.in is also on line 1. Nobody was added or moved.")
    expect admin().send(Server.roster.graduates(july)).is_empty()
    tab.type(css("textarea"), "Bala, b@x.in\nAsha, a@x.in")
    tab.click("Add all")
    expect tab.is_visible("2 added, 0 moved and 0 already here.")
    expect tab.texts(css(".person b")) == ["Asha", "Bala"]
  })
}

test "a pasted list is still there after a look at the other tab" with test_tabs {
  play(() => {
    tab = admin().open_tab("/intakes/{add_intake("July", "2027-07-05")}/graduates")
    tab.click("Add graduates")
    tab.click("Paste a list")
    tab.type(css("textarea"), "Bala, b@x.in")
    tab.click("One graduate")
    tab.click("Paste a list")
    expect tab.value(css("textarea")) == "Bala, b@x.in"
  })
}

test "each tab of the dialog adds just what was typed in it, however often they're changed"
    with test_tabs {
  play(() => {
    july = add_intake("July", "2027-07-05")
    tab = admin().open_tab("/intakes/{july}/graduates")
    tab.click("Add graduates")
    tab.type("Name", "Asha")
    tab.type("Email", "a@x.in")
    tab.type("College", "VIT")
    tab.click("Paste a list")
    tab.type(css("textarea"), "Bala, b@x.in, NIT")
    tab.click("One graduate")

    is_list = each(false, true)
    if is_list { tab.click("Paste a list") }
    expect tab.is_visible("Add all") == is_list and tab.is_visible(role(:button, "Add")) != is_list
    tab.click(if is_list { "Add all" } else { "Add" })
    added = admin().send(Server.roster.graduates(july))
    expect added.map(it => "{it.name} {it.address} {it.college}")
      == [if is_list { "Bala b@x.in NIT" } else { "Asha a@x.in VIT" }]
  })
}
