import tasks
import test_tabs { css, in_row, role }
import server/scenarios
import ./account { signed_in }
import ./helpers { add_graduate, add_intake, add_offer, admin, go_to, recording, says }
import ./main { play }
import ./roster

with scenarios

fn outcomes_in(intake_id: Str) -> List<Outcome?> {
  admin().send(Server.roster.graduates(intake_id)).map(it => it.outcome)
}

test "silence never withdraws an offer, before the joining date or long after it" {
  play(() => {
    july = add_intake("July", "2027-07-05")
    asha = add_graduate(july, "asha")
    go_to("2027-07-04")
    expect admin().send(recording([asha], :did_not_join)) fails e
      and e.message == "asha's offer stands until their joining date. Record it then."
    go_to("2029-01-01")
    expect outcomes_in(july) == [none]
    expect signed_in("asha").send(recording([asha], :joined)) fails e and e.kind is :forbidden
    admin().send(recording([asha], :joined))
    expect outcomes_in(july) == [some(:joined)]
  })
}

test "a screen that's behind doesn't overwrite a colleague's outcome, or save part of its list" {
  play(() => {
    july = add_intake("July", "2027-07-05")
    (asha, bala) = (add_offer(july, "asha"), add_offer(july, "bala"))
    go_to("2027-07-05")
    admin().send(recording([bala], :did_not_join))
    expect admin().send(recording([asha, bala], :joined)) fails e
      and e.message.starts_with("Someone else has just changed bala's outcome")
    expect outcomes_in(july) == [none, some(:did_not_join)]
  })
}

test "of two recruiters who disagree at the same moment, one is told" {
  play(() => {
    asha = add_offer(add_intake("July", "2027-07-05"), "asha")
    go_to("2027-07-05")
    recruiters = [admin(), admin()]
    replies = tasks.map_index(2, i => recruiters[i].post_call(recording([asha], Outcome.all[i])))
    expect replies.count(reply => reply.status() == 200) == 1
  })
}

test "a recruiter sees each trail, and records, corrects and clears outcomes" with test_tabs {
  play(() => {
    may = add_intake("May", "2027-05-03")
    _ = (add_graduate(may, "asha"), add_offer(may, "bala"), add_offer(may, "chitra"))
    says("asha", :wavering)
    expect not admin().open_tab("/intakes/{may}/graduates").is_visible("Mark joined")

    go_to("2027-05-03")
    tab = admin().open_tab("/intakes/{may}/graduates")
    expect tab.count(role(:img, "March 2027: Wavering")) == 1
    expect tab.count(role(:img, "March 2027: Silent")) == 2
    expect tab.count(role(:img, "April 2027: Silent")) == 3
    tick = css("input[type=checkbox]")
    for name in ["asha", "chitra"] { tab.click(in_row(name, tick)) }
    tab.click("Mark joined")
    expect tab.texts(css("tbody td:last-child")) == ["Joined", "To record", "Joined"]
    expect tab.has_text(css(".alert"), "1 outcome is still to be recorded.")

    tab.click(in_row("chitra", tick))
    tab.click("Mark didn't join")
    tab.click(in_row("asha", tick))
    tab.click("Clear outcome")
    expect outcomes_in(may) == [none, none, some(:did_not_join)]
    tab.click("Only those to record")
    expect tab.texts(css(".person b")) == ["asha", "bala"]
  })
}

test "a long trail shows its last six months" with test_tabs {
  play(() => {
    december = add_intake("December", "2027-12-06")
    _ = add_offer(december, "asha")
    go_to("2027-11-01")
    tab = admin().open_tab("/intakes/{december}/graduates")
    expect tab.attribute(css(".trail .mark:first-child"), "aria-label") == "May 2027: Silent"
    expect tab.attribute(css(".trail .mark:last-child"), "aria-label") == "October 2027: Silent"
  })
}
