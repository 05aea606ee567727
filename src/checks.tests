import test_tabs { css, wait }
import server/scenarios { anonymous, kill, start }
import ./account { joined, signed_in }
import ./helpers { add_graduate, add_intake, add_offer, admin, answering, go_to, history_of, says }
import ./main { play }

with scenarios

test "a graduate has only their own replies, and a month's last one is kept" {
  play(() => {
    july = add_intake("July", "2027-07-05")
    _ = (add_graduate(july, "asha"), add_graduate(july, "bala"))
    says("asha", :certain)
    says("asha", :wavering)
    says("bala", :withdrawing)
    kill()
    start([])
    expect history_of("asha") == [(3, :wavering)] and history_of("bala") == [(3, :withdrawing)]
  })
}

test "after months of silence, or saying that they'll withdraw, a graduate can still answer" {
  play(() => {
    _ = add_graduate(add_intake("July", "2027-07-05"), "asha")
    says("asha", :withdrawing)
    go_to("2027-07-04")
    says("asha", :certain)
    expect history_of("asha")
      == [(7, :certain), (6, :silent), (5, :silent), (4, :silent), (3, :withdrawing)]
  })
}

test "an offer is found whatever the capitals in its address" {
  play(() => {
    _ = add_offer(add_intake("July", "2027-07-05"), "aSHA")
    expect joined("Asha").send(Server.checks.mine())?.intake_name == "July"
  })
}

test "a page that's behind can't answer a closed check, or undo a newer reply" {
  play(() => {
    _ = add_graduate(add_intake("July", "2027-07-05"), "asha")
    late = answering(signed_in("asha"), :withdrawing)
    says("asha", :certain)
    expect signed_in("asha").send(late) fails e and e.message.contains("on another device")
    go_to("2027-04-01")
    expect signed_in("asha").send(late) fails e and e.message.contains("check has closed")

    go_to("2027-07-04")
    on_the_eve = answering(signed_in("asha"), :withdrawing)
    go_to("2027-07-05")
    expect signed_in("asha").send(on_the_eve) fails e and e.message.contains("no more checks")
    expect history_of("asha") == [(6, :silent), (5, :silent), (4, :silent), (3, :certain)]
  })
}

test "someone with no offer can't answer, even if they're an admin" {
  play(() => {
    _ = add_graduate(add_intake("July", "2027-07-05"), "asha")
    call = answering(signed_in("asha"), :withdrawing)
    for stranger in [joined("mal"), admin()] {
      expect stranger.send(Server.checks.mine()) is none
      expect stranger.send(call) fails e and e.kind is :not_found
    }

    expect anonymous().send(call) fails e and e.kind is :signed_out
  })
}

// ## Through the page

test "a graduate answers, changes their mind, and sees their own history" with test_tabs {
  play(() => {
    _ = add_graduate(add_intake("Pune", "2027-05-20"), "asha")
    says("asha", :certain)
    go_to("2027-05-10")
    tab = signed_in("asha").open_tab("/")
    expect tab.is_visible("10 days to go") and tab.is_visible("This check is open until May 19.")
    tab.click("Wavering")
    tab.type("The main reason (optional)", "studies")
    tab.type(css("textarea"), "GATE results are due")
    tab.click("Send my answer")
    expect tab.is_visible("Thank you. You said that you're wavering.")
    expect tab.texts(css(".history b")) == ["Wavering", "No reply", "Certain"]
    expect tab.texts(css(".history small")) == ["May 2027", "April 2027", "March 2027"]
    expect tab.is_visible("Higher studies") and tab.is_visible("GATE results are due")

    tab.click("Change my answer")
    expect tab.is_checked("Wavering") and tab.value(css("textarea")) == "GATE results are due"
    expect tab.value("The main reason (optional)") == "studies"
    tab.click("Certain")
    tab.click("Send my answer")
    expect tab.texts(css(".history b")) == ["Certain", "No reply", "Certain"]
    expect not tab.is_visible("Higher studies")
  })
}

test "a page that's left open past midnight moves on to the new month's check" with test_tabs {
  play(() => {
    _ = add_graduate(add_intake("July", "2027-07-05"), "asha")
    go_to("2027-03-31")
    tab = signed_in("asha").open_tab("/")
    tab.click("Certain")
    go_to("2027-04-01")
    tab.click("Send my answer")
    expect tab.has_text(css("body"), "That month's check has closed.")
    expect tab.is_visible("This check is open until Apr 30.")
    tab.click("Certain")
    tab.click("Send my answer")
    expect history_of("asha") == [(4, :certain), (3, :silent)]
  })
}

test "someone who's told to send their answer again still has it to send" with test_tabs {
  play(() => {
    _ = add_graduate(add_intake("July", "2027-07-05"), "asha")
    tab = signed_in("asha").open_tab("/")
    says("asha", :certain)
    tab.click("Withdrawing")
    tab.click("Send my answer")
    expect tab.has_text(css("body"), "Send this again to replace that.")
    expect not tab.is_visible("Thank you. You said that you're certain.")
    tab.click("Send my answer")
    expect tab.is_visible("Thank you. You said that you're withdrawing.")
  })
}

test "whatever another device has said, sending again saves just what the form had" with test_tabs {
  play(() => {
    _ = add_graduate(add_intake("July", "2027-07-05"), "asha")
    (asha, has_answered) = (signed_in("asha"), each(false, true))
    if has_answered { says("asha", :certain) }
    tab = asha.open_tab("/")
    if has_answered { tab.click("Change my answer") }

    var typed = Said { answer: each(:wavering, :withdrawing), reason: none, comment: "" }
    tab.click(typed.answer.response().label)
    if each(false, true) {
      typed = Said { ..typed, reason: :studies, comment: "From my laptop" }
      tab.type("The main reason (optional)", "studies")
      tab.type(css("textarea"), typed.comment)
    }

    elsewhere: Answer = each(:certain, :wavering)
    asha.send(answering(asha, elsewhere, "From my phone", reason: :pay))
    tab.click("Send my answer")
    expect history_of("asha") == [(3, elsewhere.response())]
    tab.click("Send my answer")
    expect asha.send(Server.checks.mine())?.check?.said == typed
  })
}

test "an answer is saved once, even if the server crashes or its disk fails" {
  play(() => {
    _ = add_graduate(add_intake("July", "2027-07-05"), "asha")
    asha = signed_in("asha").with_header("idempotency-key", "march")
    call = answering(signed_in("asha"), :wavering)
    _ = simulate(() => asha.post_call(call))
    asha.send(call)
    expect history_of("asha") == [(3, :wavering)]
  })
}

test "an answer is saved, whatever the network does" with test_tabs {
  play(() => {
    _ = add_graduate(add_intake("July", "2027-07-05"), "asha")
    tab = signed_in("asha").open_tab("/")
    tab.click("Certain")
    tab.set_network(each(:lost_request(1), :lost_reply(1), :repeat(5s)))
    tab.click("Send my answer")
    wait(45s)
    expect tab.is_visible("Thank you. You said that you're certain.")
    expect history_of("asha") == [(3, :certain)]
  })
}

test "someone with no offer, or no more checks, is told so" with test_tabs {
  play(() => {
    expect joined("mal").open_tab("/").is_visible("There's no offer for your address yet")
    _ = add_graduate(add_intake("July", "2027-07-05"), "asha")
    go_to("2027-07-05")
    tab = signed_in("asha").open_tab("/")
    expect tab.is_visible("Your joining date has come") and not tab.is_visible("Send my answer")
  })
}
