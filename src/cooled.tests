import calls { Seen }
import test_tabs { becomes_true, css }
import server/scenarios
import ../share/answers { Answer }
import ./account { signed_in }
import ./checks { Check, Said }
import ./helpers { add_graduate, add_intake, add_offer, admin, day, go_to, says }
import ./notes
import ./outlooks
import ./main { play }
import ./story

with scenarios

test "the list has those who've cooled and are still to join, the coldest first" with test_tabs {
  play(() => {
    _ = story.tell()
    tab = admin().open_tab("/")
    tab.click("Cooled")
    expect tab.texts(css(".person b")) == ["farid", "gita", "hari", "dev"]
    expect tab.texts(css(".change b")) == [
      "Has never answered",
      "Has never answered",
      "Silent, was certain",
      "Wavering, was certain",
    ]
    expect tab.texts(css(".change .month"))
      == ["March 2027", "March 2027", "April 2027", "May 2027"]
    expect tab.is_visible("Unknown") and tab.is_visible("33%")

    says("hari", :certain)
    says("esha", :withdrawing, "I'm going abroad")
    expect becomes_true(15s, () => tab.texts(css(".person b")) == ["esha", "farid", "gita", "dev"])
    expect tab.is_visible("“I'm going abroad”")

    go_to("2027-05-31")
    expect admin().open_tab("/cooled").is_visible("Nobody's answers have cooled.")
  })
}

test "someone who has cooled is listed on the eve of their joining date, and not on the day" {
  play(() => {
    _ = add_graduate(add_intake("March", "2027-03-20"), "asha")
    says("asha", :withdrawing)
    go_to("2027-03-19")
    expect admin().send(Server.cooled.list()).map(it => it.graduate.name) == ["asha"]
    go_to("2027-03-20")
    expect admin().send(Server.cooled.list()).is_empty()
  })
}

test "silence is listed with the reason and the comment from the reply before it" {
  play(() => {
    _ = add_graduate(add_intake("July", "2027-07-05"), "asha")
    seen = Seen.of(Check { month: day("2027-03-01").year_month(), said: none })
    said = Said { answer: :wavering, reason: :pay, comment: "It's low" }
    signed_in("asha").send(Server.checks.answer(seen, said))
    expect admin().send(Server.cooled.list()) is [listed]
      and (listed.reason, listed.comment) == (said.reason, said.comment)
    go_to("2027-05-01")
    expect admin().send(Server.cooled.list()) is [listed]
      and listed.latest is :silent
      and (listed.reason, listed.comment) == (said.reason, said.comment)
  })
}

fn september() -> Text { add_intake("September", "2027-09-01") }

fn says_because(name: Str, answer: Answer, reason: Reason, comment: Str = "") {
  graduate = signed_in(name)
  check = graduate.send(Server.checks.mine())?.check else panic("no check is open")
  graduate.send(Server.checks.answer(Seen.of(check), Said { answer, reason, comment }))
}

// The list, which the one intake's count has to agree with.
fn rows() -> List<Cooled> {
  listed = admin().send(Server.cooled.list())
  expect admin().send(Server.outlooks.all()).map(it => it.cooled) == [listed.size]
  listed
}

fn follow_ups_on(date: Str) -> List<FollowUp> {
  go_to(date)
  rows().map(it => it.follow_up)
}

test "saying it again doesn't take someone off the list, but a note or a warmer answer does" {
  play(() => {
    chitra = add_graduate(september(), "chitra")
    go_to("2027-03-31")
    says_because("chitra", :withdrawing, :other_offer)
    go_to("2027-04-01")
    says_because("chitra", :withdrawing, :studies)
    expect follow_ups_on("2027-04-02") == [:to_do]
    expect rows() is [row]
      and (row.latest, row.was) == (:withdrawing, :certain)
      and (Int(row.month.month), row.reason) == (3, some(:studies))
    if each(true, false) {
      admin().send(Server.notes.add(chitra, "Called her"))
    } else {
      says("chitra", :wavering)
    }

    expect rows().is_empty()
  })
}

test "someone who never answers is listed until there's a note, or their joining date" {
  play(() => {
    dev = add_offer(september(), "dev")
    expect follow_ups_on("2027-03-31").is_empty()
    expect follow_ups_on("2027-04-01") == [:to_do]
    expect rows() is [row] and Int(row.month.month) == 3 and not row.has_answered
    if each(true, false) {
      expect follow_ups_on("2027-08-31") == [:to_do]
      expect follow_ups_on("2027-09-01").is_empty()
    } else {
      go_to("2027-04-05")
      admin().send(Server.notes.add(dev, "Left a message"))
      expect follow_ups_on("2027-04-05") == [:done] and follow_ups_on("2027-04-30") == [:done]
      expect follow_ups_on("2027-05-01").is_empty()
    }
  })
}

test "an answer closes a silence, and leaves open the cooling before it" {
  play(() => {
    _ = add_graduate(september(), "esha")
    says("esha", :certain)
    go_to("2027-04-10")
    says_because("esha", :wavering, :location)
    expect follow_ups_on("2027-06-01") == [:to_do]
    expect rows() is [silence]
      and (silence.latest, silence.was) == (:silent, :wavering)
      and (Int(silence.month.month), silence.reason) == (5, some(:location))

    go_to("2027-06-03")
    says("esha", :wavering)
    expect rows() is [row]
      and (row.latest, row.was, row.follow_up) == (:wavering, :certain, :to_do)
      and (Int(row.month.month), row.reason) == (4, none)
    says("esha", :certain)
    expect rows().is_empty()
  })
}
