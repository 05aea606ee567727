import test_tabs { BrowserTab, css }
import server/scenarios { wait }
import ../share/answers { Answer }
import ./cooled
import ./helpers { add_graduate, add_intake, add_offer, admin, go_to, says }
import ./main { play }
import ./people { invited }
import ./profile
import ./story

with scenarios

test "a recruiter reads someone's history, and adds and deletes a note" with test_tabs {
  play(() => {
    told = story.tell()
    tab = admin().open_tab("/cooled")
    tab.click("dev")
    expect tab.texts(css(".history b")) == ["Wavering", "Certain", "Certain"]
    expect tab.texts(css(".facts dd:nth-of-type(1)")) == ["Late May", "Certain → Wavering", "33%"]
    expect tab.count(css(".alert")) == 0
    for text in ["No answer", "Will call back"] {
      tab.type("New note", text)
      tab.click("Add note")
    }

    expect tab.texts(css(".notes span")) == ["Will call back", "No answer"]
    tab.click(css(".notes li:first-child button"))
    tab.click("Delete")
    expect tab.texts(css(".notes span")) == ["No answer"]

    tab.visit("/offers/{told.offers["farid"]}")
    expect tab.has_text(css(".alert"), "Nobody has created an account with this address yet.")
  })
}

fn follow_ups() -> List<Text> {
  admin().open_tab("/cooled").texts(css("tbody td:last-child .status"))
}

test "only a note since someone cooled is a follow-up" with test_tabs {
  play(() => {
    asha = add_graduate(add_intake("July", "2027-07-05"), "asha")
    admin().send(Server.notes.add(asha, "Met at the campus day"))
    go_to("2027-03-02")
    says("asha", :wavering)
    expect follow_ups() == ["To do"]
    go_to("2027-04-30")
    admin().send(Server.notes.add(asha, "Called her"))
    expect follow_ups() == ["Done"]

    // April's silence cools her again as May begins.
    go_to("2027-05-01")
    expect follow_ups() == ["To do"]
    admin().send(Server.notes.add(asha, "Left a message"))
    expect follow_ups() == ["Done"]
  })
}

test "thanking a recruiter for their call doesn't undo the follow-up" with test_tabs {
  play(() => {
    asha = add_graduate(add_intake("July", "2027-07-05"), "asha")
    says("asha", :wavering)
    admin().send(Server.notes.add(asha, "Called her"))
    go_to("2027-03-02")
    says("asha", :wavering, "Thank you for calling")
    expect follow_ups() == ["Done"]
  })
}

// Asha answers three times in one month, with a note after the first or the second.
test "a follow-up stays done until an answer gets colder" {
  set_time_limit(2m)
  play(() => {
    asha = add_graduate(add_intake("July", "2027-07-05"), "asha")
    noted_after = each(0, 1)
    var previous = Answer.certain, is_done = false
    for turn in 0..3 {
      answer = Answer.all[each(0..3)]
      says("asha", answer, "Reply {turn}")
      if (previous, answer) is (:certain, :wavering | :withdrawing) | (:wavering, :withdrawing) {
        is_done = false
      }

      wait(1s)
      if turn == noted_after {
        admin().send(Server.notes.add(asha, "Called her"))
        is_done = true
        wait(1s)
      }

      listed = admin().send(Server.cooled.list()).map(it => it.follow_up is :done)
      expect if answer is :certain { listed.is_empty() } else { listed == [is_done] }
      previous = answer
    }
  })
}

test "only its author can delete a note, and only recruiters can write one" with test_tabs {
  play(() => {
    asha = add_offer(add_intake("July", "2027-07-05"), "asha")
    ((riya, _), (graduate, _)) = (invited("riya", :recruiter), invited("asha"))
    riya.send(Server.notes.add(asha, "Called her"))
    id = riya.send(Server.profile.of_offer(asha)).notes[0].id
    expect not admin().open_tab("/offers/{asha}").is_visible("Delete this note")
    expect admin().send(Server.notes.delete(asha, id)) fails e and e.kind is :forbidden
    expect graduate.send(Server.notes.add(asha, "Hire her")) fails e and e.kind is :forbidden
    expect graduate.send(Server.profile.of_offer(asha)) fails e and e.kind is :forbidden
  })
}
