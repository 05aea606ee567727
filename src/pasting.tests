// Pasting a list that names people who already have offers.
import calls { ExportCall }
import server/scenarios { Checkpoint, wait }
import ./helpers { add_graduate, add_intake, admin, after_mail, contact, go_to, mails_to, says }
import ./main { play }
import ./notes
import ./offers { Tally }
import ./profile
import ./roster

with scenarios

// The ids of two intakes, and of Asha's offer.
data Firm { july: Text, september: Text, asha: Text }

// It's 10 April. Asha and Bala are in July's intake, Chitra is in September's, and Dev has no
// offer.
fn set_up() -> Firm {
  (july, september) = (add_intake("July", "2027-07-15"), add_intake("September", "2027-09-15"))
  (asha, _) = (add_graduate(july, "asha"), add_graduate(july, "bala"))
  _ = add_graduate(september, "chitra")
  go_to("2027-03-05")
  for name in ["asha", "bala", "chitra"] { says(name, :certain) }
  admin().send(Server.notes.add(asha, "Called her"))
  go_to("2027-04-10")
  Firm { july, september, asha }
}

fn list_of(names: [Text]) -> Text { names.map(name => "{name}, {name}@example.com\n").join("") }

fn pasting(intake_id: Str, names: [Text]) -> ExportCall<Tally> {
  Server.offers.add_list(intake_id, list_of(names))
}

fn names_in(intake_id: Str) -> List<Text> {
  admin().send(Server.roster.graduates(intake_id)).map(it => Text(it.name))
}

fn Firm.is_as_set_up(self) -> Bool {
  names_in(@july) == ["asha", "bala"] and names_in(@september) == ["chitra"]
}

// How many mails have gone to anyone since then.
fn mails_since(since: Checkpoint) -> Int {
  wait(30s)
  since.outgoing_calls("MAIL ").size
}

test "only a list's new people are added and mailed, so pasting it again does nothing" {
  play(() => {
    (firm, since) = (set_up(), after_mail())
    expect admin().send(pasting(firm.july, ["asha", "bala", "dev"]))
      == Tally { added: 1, already_here: 2 }
    expect mails_since(since) == 1 and mails_to("dev", since).size == 1

    (before, again) = (admin().send(Server.roster.graduates(firm.july)), after_mail())
    expect admin().send(pasting(firm.july, ["asha", "bala", "dev"])) == Tally { already_here: 3 }
    expect mails_since(again) == 0
    expect admin().send(Server.roster.graduates(firm.july)) == before
  })
}

test "an offer keeps its name and college, and can't be added again as one graduate" {
  play(() => {
    firm = set_up()
    expect admin().send(Server.offers.add_list(firm.july, "A. Rao, ASHA@EXAMPLE.COM, VIT"))
      == Tally { already_here: 1 }
    expect admin().send(Server.profile.of_offer(firm.asha)).contact == contact("asha")
    for intake_id in [firm.july, firm.september] {
      expect admin().send(Server.offers.add(intake_id, contact("asha"))) fails e
        and e.message == "asha already has an offer at asha@example.com."
    }

    expect firm.is_as_set_up()
  })
}

test "an address on two lines is refused at the second, whether or not it holds an offer" {
  play(() => {
    (firm, since) = (set_up(), after_mail())
    name = each("asha", "esha")
    expect admin().send(pasting(firm.july, [name, "dev", name.upper_ascii()])) fails e
      and e.message.starts_with("Line 3: {name}@example.com is also on line 1.")
    expect firm.is_as_set_up() and mails_since(since) == 0
  })
}

test "an intake that has started takes no list, even of its own people" {
  play(() => {
    firm = set_up()
    go_to("2027-07-15")
    expect admin().send(pasting(firm.july, [each("asha", "chitra", "dev")])) fails e
      and e.message == "July has already started, so nobody can be added to it."
  })
}
