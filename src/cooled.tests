import test_tabs { becomes_true, css }
import server/scenarios
import ./helpers { add_graduate, add_intake, add_offer, add_september, admin, go_to, says }
import ./notes
import ./outlooks
import ./main { play }
import ./story

with scenarios

test "the list has those who've cooled and are still to join, the coldest first" with test_tabs {
  play(() => {
    _ = story.tell()
    tab = admin().open_tab("/")
    tab.click("Cooled")
    expect tab.texts(css(".person b")) == ["farid", "gita", "hari", "dev"]
    expect tab.texts(css(".change b")) == [
      "Has never answered",
      "Has never answered",
      "Silent, was certain",
      "Wavering, was certain",
    ]
    expect tab.texts(css(".change .month"))
      == ["March 2027", "March 2027", "April 2027", "May 2027"]
    expect tab.is_visible("Unknown") and tab.is_visible("33%")

    says("hari", :certain)
    says("esha", :withdrawing, "I'm going abroad")
    expect becomes_true(15s, () => tab.texts(css(".person b")) == ["esha", "farid", "gita", "dev"])
    expect tab.is_visible("“I'm going abroad”")

    go_to("2027-05-31")
    expect admin().open_tab("/cooled").is_visible("Nobody's answers have cooled.")
  })
}

test "someone who has cooled is listed on the eve of their joining date, and not on the day" {
  play(() => {
    _ = add_graduate(add_intake("March", "2027-03-20"), "asha")
    says("asha", :withdrawing)
    go_to("2027-03-19")
    expect admin().send(Server.cooled.list()).map(it => it.graduate.name) == ["asha"]
    go_to("2027-03-20")
    expect admin().send(Server.cooled.list()).is_empty()
  })
}

test "silence is listed with the reason and the comment from the reply before it" {
  play(() => {
    _ = add_graduate(add_intake("July", "2027-07-05"), "asha")
    says("asha", :wavering, "It's low", reason: :pay)
    expect admin().send(Server.cooled.list()) is [listed]
      and (listed.reason, listed.comment) == (some(:pay), "It's low")
    go_to("2027-05-01")
    expect admin().send(Server.cooled.list()) is [listed]
      and listed.latest is :silent
      and (listed.reason, listed.comment) == (some(:pay), "It's low")
  })
}

// The list, which the one intake's count has to agree with.
fn cooled_list() -> List<Cooled> {
  listed = admin().send(Server.cooled.list())
  expect admin().send(Server.outlooks.all()).map(it => it.cooled) == [listed.size]
  listed
}

fn follow_ups_on(date: Str) -> List<FollowUp> {
  go_to(date)
  cooled_list().map(it => it.follow_up)
}

test "saying it again doesn't take someone off the list, but a note or a warmer answer does" {
  play(() => {
    chitra = add_graduate(add_september(), "chitra")
    go_to("2027-03-31")
    says("chitra", :withdrawing, reason: :other_offer)
    go_to("2027-04-01")
    says("chitra", :withdrawing, reason: :studies)
    expect follow_ups_on("2027-04-02") == [:to_do]
    expect cooled_list() is [row]
      and (row.latest, row.was) == (:withdrawing, :certain)
      and (Int(row.month.month), row.reason) == (3, some(:studies))
    if each(true, false) {
      admin().send(Server.notes.add(chitra, "Called her"))
    } else {
      says("chitra", :wavering)
    }

    expect cooled_list().is_empty()
  })
}

test "someone who never answers is listed until there's a note, or their joining date" {
  play(() => {
    dev = add_offer(add_september(), "dev")
    expect follow_ups_on("2027-03-31").is_empty()
    expect follow_ups_on("2027-04-01") == [:to_do]
    expect cooled_list() is [row] and Int(row.month.month) == 3 and not row.has_answered
    if each(true, false) {
      expect follow_ups_on("2027-08-31") == [:to_do]
      expect follow_ups_on("2027-09-01").is_empty()
    } else {
      go_to("2027-04-05")
      admin().send(Server.notes.add(dev, "Left a message"))
      expect follow_ups_on("2027-04-05") == [:done] and follow_ups_on("2027-04-30") == [:done]
      expect follow_ups_on("2027-05-01").is_empty()
    }
  })
}

test "an answer closes a silence, and leaves open the cooling before it" {
  play(() => {
    _ = add_graduate(add_september(), "esha")
    says("esha", :certain)
    go_to("2027-04-10")
    says("esha", :wavering, reason: :location)
    expect follow_ups_on("2027-06-01") == [:to_do]
    expect cooled_list() is [silence]
      and (silence.latest, silence.was) == (:silent, :wavering)
      and (Int(silence.month.month), silence.reason) == (5, some(:location))

    go_to("2027-06-03")
    says("esha", :wavering)
    expect cooled_list() is [row]
      and (row.latest, row.was, row.follow_up) == (:wavering, :certain, :to_do)
      and (Int(row.month.month), row.reason) == (4, none)
    says("esha", :certain)
    expect cooled_list().is_empty()
  })
}
