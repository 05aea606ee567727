import test_tabs { becomes_true, css }
import server/scenarios { anonymous }
import ./account { joined }
import ./helpers { add_intake, add_offer, admin, says }
import ./main { play }
import ./people { id_of, invited }

with scenarios

test "inviting a mistyped address doesn't hide the warning about it" with test_tabs {
  play(() => {
    id = add_offer(add_intake("July", "2027-07-05"), "ahsa")
    admin().send(Server.people.invite("Asha", "ahsa@example.com", :graduate))
    expect admin().open_tab("/offers/{id}").texts(css(".alert"))
      == ["Nobody has created an account with this address yet. Check that it's right."]
  })
}

test "an open profile follows a new account and a new reply" with test_tabs {
  play(() => {
    id = add_offer(add_intake("July", "2027-07-05"), "asha")
    tab = admin().open_tab("/offers/{id}")
    _ = invited("asha")
    expect becomes_true(15s, () => tab.count(css(".alert")) == 0)
    says("asha", :wavering)
    expect becomes_true(15s, () => tab.texts(css(".history b")) == ["Wavering"])
  })
}

// Each thing that can have happened to an address, and whether its owner then made an account.
table Stage            | has_account: Bool {
  untouched            | false
  asked_for_a_code     | false
  joined               | true
  joined_and_disabled  | true
  invited              | false
  invited_and_disabled | false
  invitation_withdrawn | false
  invitation_accepted  | true
}

fn reach(stage: Stage) {
  match stage {
    :untouched => {}
    :asked_for_a_code =>
      anonymous().send(Server.account.join("Asha", "asha@example.com", "a-password", none))
    :joined | :joined_and_disabled => _ = joined("asha")
    :invitation_accepted => _ = invited("asha")
    else => admin().send(Server.people.invite("Asha", "asha@example.com", :graduate))
  }

  if stage is :joined_and_disabled | :invited_and_disabled {
    admin().send(Server.people.set_disabled(id_of(admin(), "asha"), true))
  }

  if stage is :invitation_withdrawn { admin().send(Server.people.withdraw(id_of(admin(), "asha"))) }
}

test "an address has an account just when someone has shown that it's theirs" {
  play(() => {
    id = add_offer(add_intake("July", "2027-07-05"), "asha")
    stage = Stage.all[each(0..Stage.all.size)]
    reach(stage)
    expect admin().send(Server.profile.of_offer(id)).has_account == stage.has_account
  })
}
