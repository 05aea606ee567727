import calls { Edit, Seen }
import test_tabs
import server/access_test { Customer }
import server/scenarios { anonymous }
import server/two_worlds
import ./account { joined, signed_in }
import ./helpers {
  add_graduate, add_intake, add_offer, answering, contact, go_to, reissuing, setting_date,
}
import ./corrections
import ./rescheduling
import ./main { play }
import ./people { invited }
import ./pasting
import ./notes

// This fails if a user can see or change what's another's, or use what's only for staff. It finds
// each export by itself, so only one that's meant for everyone has to be listed here.
test "each route keeps users apart" with scenarios {
  set_time_limit(5m)
  access_test.run(play, set_up_users, [
    :shared("/_calls/account/join"),
    :shared("/_calls/reset/*"),
    // These only work on a server with no real intake. practice.tests tries them with each role.
    :untested("/_calls/practice/*"),
  ])
}

// The test above lets a `:shared` route send anything. This one plays a scene twice, changing only
// a secret, and fails if any route then sends an outsider something different. The tests after it
// do the same for a reply, a silence, a note and what a reissue sets aside.
test "only staff can tell what a member's email address is" with scenarios {
  set_time_limit(5m)
  two_worlds.run(play, worlds => {
    (admin, (bo, _)) = (signed_in("admin"), invited("bo"))
    _ = worlds.secretly_either(
      owner: admin,
      outsiders: [bo, anonymous()],
      () => admin.post_call(Server.people.invite("Ann", "ann@example.com", :graduate)),
      () => admin.post_call(Server.people.invite("Ann", "amy@example.com", :graduate)),
    )
  })
}

test "no other graduate can tell what someone has answered" with scenarios {
  set_time_limit(5m)
  two_worlds.run(play, worlds => {
    july = add_intake("July", "2027-07-05")
    _ = (add_graduate(july, "asha"), add_graduate(july, "bala"))
    (asha, bala) = (signed_in("asha"), signed_in("bala"))
    _ = worlds.secretly_either(
      owner: asha,
      outsiders: [bala, joined("stranger"), anonymous()],
      () => asha.post_call(answering(asha, :certain)),
      () => asha.post_call(answering(asha, :withdrawing, "I have another offer")),
    )
    bala.send(answering(bala, :wavering))
  })
}

// Asha's offer was first made to Mal's address by mistake, and she's then moved to Bala's intake.
test "nobody can tell a reply from silence months later, nor after a move or a new address"
    with scenarios {
  set_time_limit(5m)
  two_worlds.run(play, worlds => {
    (april, july) = (add_intake("April", "2027-04-20"), add_intake("July", "2027-07-05"))
    (id, _, _) = (add_graduate(april, "mal"), add_graduate(july, "bala"), joined("asha"))
    _ = signed_in("admin")
      .send(Server.corrections.edit_contact(id, Edit.of(contact("mal"), contact("asha"))))
    go_to("2027-04-19")

    // A session lasts 30 days, so these reach the end of the scene.
    (asha, bala, mal) = (signed_in("asha"), signed_in("bala"), signed_in("mal"))
    withdrawing = answering(asha, :withdrawing, "I have another offer")
    _ = worlds.secretly(owner: asha, outsiders: [bala, mal], () => asha.post_call(withdrawing))
    expect mal.send(withdrawing) fails e and e.kind is :not_found
    bala.send(withdrawing)

    go_to("2027-05-10")
    signed_in("admin").send(Server.rescheduling.move(id, Seen.of(april), july))
    _ = signed_in("admin").send(setting_date(july, "2027-08-02"))
    bala.send(answering(bala, :wavering))
  })
}

test "a graduate can't tell what recruiters have noted about them" with scenarios {
  set_time_limit(5m)
  two_worlds.run(play, worlds => {
    id = add_graduate(add_intake("July", "2027-07-05"), "asha")
    (admin, asha) = (signed_in("admin"), signed_in("asha"))
    _ = worlds.secretly(
      owner: admin,
      outsiders: [asha],
      () => admin.post_call(Server.notes.add(id, "I doubt that she'll come")),
    )
    asha.send(answering(asha, :wavering))
  })
}

test "a new holder can't tell what was said, or left unsaid, before a reissue" with scenarios {
  set_time_limit(5m)
  two_worlds.run(play, worlds => {
    (id, _) = (add_graduate(add_intake("July", "2027-07-05"), "mal"), joined("asha"))
    go_to("2027-03-31")
    (admin, asha, mal) = (signed_in("admin"), signed_in("asha"), signed_in("mal"))
    withdrawing = answering(mal, :withdrawing, "Who is this?")

    // The admin is the owner, since Mal can't read his reply by the end.
    _ = worlds.secretly(owner: admin, outsiders: [asha], () => mal.post_call(withdrawing))
    go_to("2027-04-10")
    admin.send(reissuing(id, "asha"))
    asha.send(answering(asha, :wavering))
    expect asha.send(reissuing(id, "mal")) fails e and e.kind is :forbidden
  })
}

test "a graduate who opens a recruiter's address is refused, and sent nothing"
    with scenarios, test_tabs {
  play(() => {
    july = add_intake("July", "2027-07-05")
    id = add_graduate(july, "bala")
    path = each(
      "/cooled",
      "/patterns",
      "/people",
      "/intakes/{july}",
      "/intakes/{july}/graduates",
      "/offers/{id}",
    )
    tab = joined("asha").open_tab(path)
    expect tab.is_visible("Go to the home page") and not tab.received_text().contains("bala@")
  })
}

// List what a lower role may use after `except`, so that a route that's added later is refused too.
// Before you add one here that reads the firm's records, add it to the proof in privacy.stet.
const only_for_recruiters = """
  /_calls/* except /_calls/account/me /_calls/checks/mine /_calls/checks/answer
  /_calls/account/join /_calls/account/sign_in /_calls/account/change_password
  /_calls/reset/send_link /_calls/reset/set_password /_calls/session /_calls/sign_out
  """

const only_for_admins = """
  /_calls/patterns/set_min_cases /_calls/practice/* /_calls/reissues/*
  /_calls/people/* except /_calls/people/list /_calls/people/invite /_calls/people/withdraw
  /_calls/people/set_disabled
  """

// This is called for each of two users, on one server. If the test can't make an export work, it
// prints a line to add here, and a release waits for that.
fn set_up_users(name: Str) -> Customer {
  (user, signed_out, admin) = (joined(name), joined("old-{name}"), signed_in("admin"))
  expect signed_out.post("/_calls/sign_out", "").status() == 204
  ((clerk, _), (leaver, leaver_id)) =
    (invited("clerk-{name}", :recruiter), invited("left-{name}", :recruiter))
  intake_id = add_intake("Intake of {name}", "2027-07-05")
  _ = add_offer(intake_id, name)
  list = "Pasted {name}, pasted-{name}@example.com"
  _ = admin.send(Server.pasting.add_list(intake_id, list, false))
  user.send(answering(user, :wavering, "A comment by {name}"))
  Customer {
    people: [user],
    staff: [copy admin, copy clerk],  // They may see every user's data.
    staff_only: [only_for_recruiters],
    refused: [(signed_out, "/_calls/account/me"), (clerk, only_for_admins)],
    leavers: [(leaver, admin.new_call(Server.people.set_disabled(leaver_id, true)))],
  }
}
