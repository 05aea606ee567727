import tasks
import test_tabs { css }
import server/scenarios { kill, start }
import ./account { joined }
import ./helpers { add_intake, add_offer, admin, contact, go_to }
import ./main { play }
import ./roster

with scenarios

test "a recruiter adds a graduate, but not twice" with test_tabs {
  play(() => {
    (july, august) = (add_intake("July", "2027-07-05"), add_intake("August", "2027-08-02"))
    _ = add_offer(august, "bala")
    tab = admin().open_tab("/intakes/{july}/graduates")
    expect tab.is_visible("Nobody holds an offer for this intake yet.")
    tab.click("Add graduates")
    tab.type("Name", "Asha Rao")
    tab.type("Email", "Bala@Example.com")
    tab.click("Add")
    expect tab.is_visible("bala already has an offer at bala@example.com.")
    tab.type("Email", "asha@example.com")
    tab.click("Add")
    expect tab.texts(css(".person b")) == ["Asha Rao"]
  })
}

test "of three recruiters who add the same graduate at once, one succeeds" {
  play(() => {
    (july, recruiter) = (add_intake("July", "2027-07-05"), admin())
    replies = tasks.map_index(3, _ => recruiter.post_call(Server.offers.add(july, contact("asha"))))
    expect replies.count(reply => reply.status() == 200) == 1
    expect replies.count(reply => reply.contains("already has an offer")) == 2
  })
}

test "an offer is added once, even if it's sent again after a restart" {
  play(() => {
    july = add_intake("July", "2027-07-05")
    same_call = admin().with_header("idempotency-key", "first-offer")
    id = same_call.send(Server.offers.add(july, contact("asha")))
    kill()
    start([])
    expect same_call.send(Server.offers.add(july, contact("asha"))) == id
    expect admin().send(Server.roster.graduates(july)).size == 1
  })
}

test "nobody is added to an intake that has started, or by a graduate" {
  play(() => {
    adding = Server.offers.add(add_intake("July", "2027-07-05"), contact("asha"))
    expect joined("asha").send(adding) fails e and e.kind is :forbidden
    go_to("2027-07-05")
    expect admin().send(adding) fails e
      and e.message == "July has already started, so nobody can be added to it."
  })
}
