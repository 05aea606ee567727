import server/scenarios { anonymous, kill, start }
import ./account { joined, signed_in }
import ./helpers { add_graduate, add_intake, add_offer, admin, answering, go_to, says }
import ./main { play }

with scenarios

fn responses_of(name: Str) -> List<Response> {
  offer = signed_in(name).send(Server.checks.mine()) else panic("they have no offer")
  offer.history.map(entry => entry.response)
}

test "a graduate has only their own replies, and a month's last one is kept" {
  play(() => {
    july = add_intake("July", "2027-07-05")
    _ = (add_graduate(july, "asha"), add_graduate(july, "bala"))
    says("asha", :certain)
    says("asha", :wavering)
    says("bala", :withdrawing)
    kill()
    start([])
    expect responses_of("asha") == [:wavering] and responses_of("bala") == [:withdrawing]
  })
}

test "after months of silence, or saying that they'll withdraw, a graduate can still answer" {
  play(() => {
    _ = add_graduate(add_intake("July", "2027-07-05"), "asha")
    says("asha", :withdrawing)
    go_to("2027-07-04")
    says("asha", :certain)
    expect responses_of("asha") == [:certain, :silent, :silent, :silent, :withdrawing]
  })
}

test "an offer is found whatever the capitals in its address" {
  play(() => {
    _ = add_offer(add_intake("July", "2027-07-05"), "aSHA")
    expect joined("Asha").send(Server.checks.mine())?.intake_name == "July"
  })
}

test "a page that's behind can't answer a closed check, or undo a newer reply" {
  play(() => {
    _ = add_graduate(add_intake("July", "2027-07-05"), "asha")
    late = answering(signed_in("asha"), :withdrawing)
    says("asha", :certain)
    expect signed_in("asha").send(late) fails e and e.message.contains("on another device")
    go_to("2027-04-01")
    expect signed_in("asha").send(late) fails e and e.message.contains("check has closed")

    go_to("2027-07-04")
    on_the_eve = answering(signed_in("asha"), :withdrawing)
    go_to("2027-07-05")
    expect signed_in("asha").send(on_the_eve) fails e and e.message.contains("no more checks")
    expect responses_of("asha") == [:silent, :silent, :silent, :certain]
  })
}

test "someone with no offer can't answer, even if they're an admin" {
  play(() => {
    _ = add_graduate(add_intake("July", "2027-07-05"), "asha")
    call = answering(signed_in("asha"), :withdrawing)
    for stranger in [joined("mal"), admin()] {
      expect stranger.send(Server.checks.mine()) is none
      expect stranger.send(call) fails e and e.kind is :not_found
    }

    expect anonymous().send(call) fails e and e.kind is :signed_out
  })
}
