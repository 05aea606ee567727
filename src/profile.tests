import test_tabs { css }
import server/scenarios
import ./helpers { add_intake, add_offer, admin }
import ./main { play }
import ./people

with scenarios

test "inviting a mistyped address doesn't hide the warning about it" with test_tabs {
  play(() => {
    id = add_offer(add_intake("July", "2027-07-05"), "ahsa")
    admin().send(Server.people.invite("Asha", "ahsa@example.com", :graduate))
    expect admin().open_tab("/offers/{id}").texts(css(".alert"))
      == ["Nobody has created an account with this address yet. Check that it's right."]
  })
}
