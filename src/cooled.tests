import calls { Seen }
import test_tabs { becomes_true, css }
import server/scenarios
import ./account { signed_in }
import ./checks { Check, Said }
import ./helpers { add_graduate, add_intake, admin, day, go_to, says }
import ./main { play }
import ./story

with scenarios

test "the list has those who've cooled and are still to join, the coldest first" with test_tabs {
  play(() => {
    _ = story.tell()
    tab = admin().open_tab("/")
    tab.click("Cooled")
    expect tab.texts(css(".person b")) == ["hari", "dev"]
    expect tab.texts(css(".change b")) == ["Silent, was certain", "Wavering, was certain"]
    expect tab.is_visible("Unknown") and tab.is_visible("33%")

    says("hari", :certain)
    says("esha", :withdrawing, "I'm going abroad")
    expect becomes_true(15s, () => tab.texts(css(".person b")) == ["esha", "dev"])
    expect tab.is_visible("“I'm going abroad”")

    go_to("2027-09-06")
    expect admin().open_tab("/cooled").is_visible("Nobody's answers have cooled.")
  })
}

test "someone who has cooled is listed on the eve of their joining date, and not on the day" {
  play(() => {
    _ = add_graduate(add_intake("March", "2027-03-20"), "asha")
    says("asha", :withdrawing)
    go_to("2027-03-19")
    expect admin().send(Server.cooled.list()).map(it => it.graduate.name) == ["asha"]
    go_to("2027-03-20")
    expect admin().send(Server.cooled.list()).is_empty()
  })
}

test "silence is listed without the reason or the comment from the reply before it" {
  play(() => {
    _ = add_graduate(add_intake("July", "2027-07-05"), "asha")
    seen = Seen.of(Check { month: day("2027-03-01").year_month(), said: none })
    said = Said { answer: :wavering, reason: :pay, comment: "It's low" }
    signed_in("asha").send(Server.checks.answer(seen, said))
    expect admin().send(Server.cooled.list()) is [listed]
      and (listed.reason, listed.comment) == (said.reason, said.comment)
    go_to("2027-05-01")
    expect admin().send(Server.cooled.list()) is [listed]
      and listed.latest is :silent
      and listed.reason is none
      and listed.comment == ""
  })
}
