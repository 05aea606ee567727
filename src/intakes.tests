import test_tabs { css }
import server/scenarios
import ./account { joined }
import ./helpers { add_intake, admin, day }
import ./main { play }
import ./outlooks

test "a recruiter adds an intake, but not one that has started" with scenarios, test_tabs {
  play(() => {
    _ = add_intake("Pune", "2027-09-01")
    tab = admin().open_tab("/")
    tab.click("New intake")
    tab.type("Name", "Kochi")
    tab.type("Joining date", "2027-03-01")
    tab.type("Seats to fill", "40")
    tab.click("Add intake")
    expect tab.is_visible("Choose a joining date that's still to come.")
    tab.type("Joining date", "2027-07-05")
    tab.click("Add intake")
    expect admin().send(Server.outlooks.all()).map(it => it.heading.plan.name) == ["Kochi", "Pune"]
  })
}

test "a graduate can't see or add intakes" with scenarios {
  play(() => {
    asha = joined("asha")
    plan = Plan { name: "Mine", starts_on: day("2027-07-05"), seats: 1 }
    expect asha.send(Server.outlooks.all()) fails e and e.kind is :forbidden
    expect asha.send(Server.intakes.add(plan)) fails e and e.kind is :forbidden
  })
}
