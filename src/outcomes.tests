import tasks
import test_tabs { BrowserTab, becomes_true, css, in_row, role }
import server/scenarios
import ../share/heads
import ./account { signed_in }
import ./breakdown
import ./helpers {
  add_graduate, add_intake, add_offer, admin, go_to, make_three_cases_enough, recording, rows, says,
}
import ./main { play }
import ./roster
import ./story

with scenarios

fn outcomes_in(intake_id: Str) -> List<Outcome?> {
  admin().send(Server.roster.graduates(intake_id)).map(it => it.outcome)
}

test "silence never withdraws an offer, before the joining date or long after it" {
  play(() => {
    july = add_intake("July", "2027-07-05")
    asha = add_graduate(july, "asha")
    go_to("2027-07-04")
    expect admin().send(recording([asha], :did_not_join)) fails e
      and e.message == "asha's offer stands until their joining date. Record it then."
    go_to("2029-01-01")
    expect outcomes_in(july) == [none]
    expect signed_in("asha").send(recording([asha], :joined)) fails e and e.kind is :forbidden
    admin().send(recording([asha], :joined))
    expect outcomes_in(july) == [some(:joined)]
  })
}

test "a screen that's behind doesn't overwrite a colleague's outcome, or save part of its list" {
  play(() => {
    july = add_intake("July", "2027-07-05")
    (asha, bala) = (add_offer(july, "asha"), add_offer(july, "bala"))
    go_to("2027-07-05")
    admin().send(recording([bala], :did_not_join))
    expect admin().send(recording([asha, bala], :joined)) fails e
      and e.message.starts_with("Someone else has just changed bala's outcome")
    expect outcomes_in(july) == [none, some(:did_not_join)]
  })
}

test "of two recruiters who disagree at the same moment, one is told" {
  play(() => {
    asha = add_offer(add_intake("July", "2027-07-05"), "asha")
    go_to("2027-07-05")
    recruiters = [admin(), admin()]
    replies = tasks.map_index(2, i => recruiters[i].post_call(recording([asha], Outcome.all[i])))
    expect replies.count(reply => reply.status() == 200) == 1
  })
}

test "a recruiter sees each trail, and records, corrects and clears outcomes" with test_tabs {
  play(() => {
    may = add_intake("May", "2027-05-03")
    _ = (add_graduate(may, "asha"), add_offer(may, "bala"), add_offer(may, "chitra"))
    says("asha", :wavering)
    expect not admin().open_tab("/intakes/{may}/graduates").is_visible("Mark joined")

    go_to("2027-05-03")
    tab = admin().open_tab("/intakes/{may}/graduates")
    expect tab.count(role(:img, "March 2027: Wavering")) == 1
    expect tab.count(role(:img, "March 2027: Silent")) == 2
    expect tab.count(role(:img, "April 2027: Silent")) == 3
    tick = css("input[type=checkbox]")
    for name in ["asha", "chitra"] { tab.click(in_row(name, tick)) }
    tab.click("Mark joined")
    expect tab.texts(css("tbody td:last-child")) == ["Joined", "To record", "Joined"]
    expect tab.has_text(css(".alert"), "1 outcome is still to be recorded.")

    tab.click(in_row("chitra", tick))
    tab.click("Mark didn't join")
    tab.click("Change")
    tab.click(in_row("asha", tick))
    tab.click("Clear outcome")
    tab.click("Clear")
    expect outcomes_in(may) == [none, none, some(:did_not_join)]
    tab.click("Only those to record")
    expect tab.texts(css(".person b")) == ["asha", "bala"]
  })
}

test "an open list's count of those to record follows a colleague's outcomes" with test_tabs {
  play(() => {
    may = add_intake("May", "2027-05-03")
    ids = ["asha", "bala"].map(name => add_offer(may, name))
    go_to("2027-05-03")
    tab = admin().open_tab("/intakes/{may}/graduates")
    expect tab.has_text(css(".alert"), "2 outcomes are still to be recorded.")
    admin().send(recording(ids[..1], :joined))
    expect becomes_true(15s, () => tab.has_text(css(".alert"), "1 outcome is still"))
    expect tab.texts(css("tbody td:last-child")) == ["Joined", "To record"]
    admin().send(recording(ids[1..], :did_not_join))
    expect becomes_true(15s, () => tab.count(css(".alert")) == 0)
  })
}

test "a long trail shows its last six months" with test_tabs {
  play(() => {
    december = add_intake("December", "2027-12-06")
    _ = add_offer(december, "asha")
    go_to("2027-11-01")
    tab = admin().open_tab("/intakes/{december}/graduates")
    expect tab.attribute(css(".trail .mark:first-child"), "aria-label") == "May 2027: Silent"
    expect tab.attribute(css(".trail .mark:last-child"), "aria-label") == "October 2027: Silent"
  })
}

// ## Changing what's recorded

// The ids of two intakes, and of May's five offers.
data Firm { may: Text, late_may: Text, offers: List<Text> }

const first_recorded: List<Outcome?> = [:joined, :joined, :joined, :did_not_join, none]

// It's 10 May, everyone has been certain twice, and May's outcomes are `first_recorded`.
fn set_up() -> Firm {
  make_three_cases_enough()
  (may, late_may) = (add_intake("May", "2027-05-03"), add_intake("Late May", "2027-05-31"))
  names = ["asha", "bala", "chitra", "dev", "esha", "farid", "gita", "hari", "indu"]
  offers = names[..5].map(name => add_graduate(may, name))
  for name in names[5..] { _ = add_graduate(late_may, name) }
  for date in ["2027-03-10", "2027-04-10"] {
    go_to(date)
    for name in names { says(name, :certain) }
  }

  go_to("2027-05-10")
  admin().send(recording(offers[..3], :joined))
  admin().send(recording([offers[3]], :did_not_join))
  Firm { may, late_may, offers }
}

fn Firm.late_may_forecast(self) -> Text {
  summary = admin().send(Server.breakdown.of_intake(@late_may))
  heads.to_a_tenth(summary.outlook.forecast.expected)
}

fn tick_each(tab: BrowserTab, names: [Text]) {
  for name in names { tab.click(in_row(name, css("input[type=checkbox]"))) }
}

test "a workings row's link lists just the people whom that row counts" with test_tabs {
  play(() => {
    firm = set_up()
    tab = admin().open_tab("/intakes/{firm.may}")
    expect rows(tab, "In the forecast", 5) == ["Certain → Certain|1|4|75%|0.8"]
    tab.click("Certain → Certain")
    expect tab.texts(css(".person b")) == ["esha"]
    tab.reload()
    expect tab.texts(css(".person b")) == ["esha"]
    tab.click("Only those to record")
    expect tab.count(css(".person b")) == 5
  })
}

test "replacing recorded outcomes asks first, and cancelling saves nothing" with test_tabs {
  play(() => {
    firm = set_up()
    tab = admin().open_tab("/intakes/{firm.may}/graduates")
    tick_each(tab, ["asha", "bala", "chitra", "dev", "esha"])
    tab.click("Mark didn't join")
    expect tab.is_visible("Change 3 recorded outcomes?")
    tab.click("Cancel")
    expect outcomes_in(firm.may) == first_recorded and firm.late_may_forecast() == "3.0"

    tab.click("Mark didn't join")
    tab.click("Change")
    expect outcomes_in(firm.may) == List.filled(5, some(Outcome.did_not_join))
    expect firm.late_may_forecast() == "0.0"
  })
}

test "marking asks nothing if no recorded outcome would change, and clearing one asks"
    with test_tabs {
  play(() => {
    firm = set_up()
    tab = admin().open_tab("/intakes/{firm.may}/graduates")
    tick_each(tab, ["asha", "bala", "chitra", "esha"])
    tab.click("Mark joined")
    expect tab.is_visible("Saved for 4 graduates.") and firm.late_may_forecast() == "3.2"

    tick_each(tab, ["dev"])
    tab.click("Clear outcome")
    expect tab.is_visible("Clear 1 recorded outcome?") and firm.late_may_forecast() == "3.2"
    tab.click("Clear")
    expect outcomes_in(firm.may) == [:joined, :joined, :joined, none, :joined]
  })
}

test "an outcome that a colleague records while the question is open isn't replaced"
    with test_tabs {
  play(() => {
    firm = set_up()
    tab = admin().open_tab("/intakes/{firm.may}/graduates")
    tick_each(tab, ["asha", "esha"])
    tab.click("Mark didn't join")
    expect tab.is_visible("Change 1 recorded outcome?")
    admin().send(recording([firm.offers[4]], :joined))
    tab.click("Change")
    expect tab.screen().contains("Someone else has just changed esha's outcome")
    expect outcomes_in(firm.may) == [:joined, :joined, :joined, :did_not_join, :joined]
  })
}

test "nothing is asked about a change that a colleague has made since it was ticked"
    with test_tabs {
  play(() => {
    firm = set_up()
    tab = admin().open_tab("/intakes/{firm.may}/graduates")
    tick_each(tab, ["dev", "esha"])
    devs = ShownOutcome { id: firm.offers[3], outcome: :did_not_join, may_replace: true }
    admin().send(Server.outcomes.record([devs], :joined))
    expect becomes_true(15s, () => not tab.is_visible("Didn't join"))
    tab.click("Mark joined")
    expect outcomes_in(firm.may) == List.filled(5, some(Outcome.joined))
  })
}

test "once a row's people are all recorded, its link lists nobody else" with test_tabs {
  play(() => {
    told = story.tell()
    silent = ShownOutcome { id: told.offers["m11"], outcome: :joined, may_replace: true }
    admin().send(Server.outcomes.record([silent], none))
    tab = admin().open_tab("/intakes/{told.may}")
    tab.click("Certain → Certain")
    expect tab.texts(css(".person b")) == ["m5"]
    tick_each(tab, ["m5"])
    tab.click("Mark joined")
    expect tab.count(css(".person b")) == 0
  })
}

// `ticked` has a box for each of three graduates.
data Press { ticked: [Bool; 3], outcome: Outcome?, is_confirmed: Bool }

table button_for(outcome: Outcome?) -> Str {
  some(:joined)       => "Mark joined"
  some(:did_not_join) => "Mark didn't join"
  none                => "Clear outcome"
}

// Those three are silent throughout, so they make one row of the workings until all are recorded.
test "whatever is pressed, only confirming changes what's recorded, and a row lists its own people" (
  at_first: [Outcome?; 3],
  presses: [Press; 3],
) with test_tabs {
  set_time_limit(5m)
  play(() => {
    may = add_intake("May", "2027-05-03")
    names: List<Text> = ["asha", "bala", "chitra"]
    ids = names.map(name => add_offer(may, name))
    go_to("2027-05-03")
    var recorded = at_first.map(it => it)
    for i, outcome in recorded {
      if outcome is some(first) { admin().send(recording([ids[i]], first)) }
    }

    tab = admin().open_tab("/intakes/{may}/graduates")
    for press in presses {
      ticked = [0, 1, 2].filter(i => press.ticked[i])
      if ticked.is_empty() { continue }
      tab.visit("/intakes/{may}/graduates")
      tick_each(tab, ticked.map(i => names[i]))
      tab.click(button_for(press.outcome))
      lost = ticked.count(i => recorded[i] is not none and recorded[i] != press.outcome)
      expect tab.is_visible("Cancel") == (lost > 0)
      if lost > 0 {
        expect tab.has_text(css("dialog"), " {lost} recorded outcome")
        expect outcomes_in(may) == recorded
        accept = if press.outcome is none { "Clear" } else { "Change" }
        tab.click(if press.is_confirmed { accept } else { "Cancel" })
      }

      if lost == 0 or press.is_confirmed {
        for i in ticked { recorded[i] = press.outcome }
      }

      expect outcomes_in(may) == recorded
    }

    awaited = [0, 1, 2].filter(i => recorded[i] is none).map(i => names[i])
    if awaited.is_empty() { return }
    tab.visit("/intakes/{may}")
    expect rows(tab, "Unknown patterns", 3)
      == ["Silent → Silent|{awaited.size}|{names.size - awaited.size}"]
    tab.click("Silent → Silent")
    expect tab.texts(css(".person b")) == awaited
  })
}
