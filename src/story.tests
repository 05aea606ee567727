// A small firm's first months, whose figures can be worked out by hand. Three cases are enough, and
// the story ends on 10 May 2027, when Late May's intake has 0 months to go. May's has started, and
// has taught these rates, which are the same at that stage as at the final one:
//
//   certain → certain    3 of 4 (and one whose outcome isn't recorded)
//   certain → wavering   1 of 3
//   silent → silent      1 of 5
//   wavering → certain   2 of 2, which is too few
import ../share/answers { Answer, Outcome }
import ./helpers {
  add_graduate, add_intake, add_offer, admin, go_to, make_three_cases_enough, recording, says,
}

// `answers` has a letter for each month from March: c for certain, w for wavering, x for
// withdrawing, and - for no reply.
pub data Part { name: Str, answers: Str, outcome: Outcome? = none }

const may: List<Part> = [
  Part { name: "m1", answers: "cc-", outcome: :joined },
  Part { name: "m2", answers: "cc-", outcome: :joined },
  Part { name: "m3", answers: "cc-", outcome: :joined },
  Part { name: "m4", answers: "cc-", outcome: :did_not_join },
  Part { name: "m5", answers: "cc-" },
  Part { name: "m6", answers: "cw-", outcome: :joined },
  Part { name: "m7", answers: "cw-", outcome: :did_not_join },
  Part { name: "m8", answers: "cw-", outcome: :did_not_join },
  Part { name: "m9", answers: "wc-", outcome: :joined },
  Part { name: "m10", answers: "wc-", outcome: :joined },
  Part { name: "m11", answers: "---", outcome: :joined },
  Part { name: "m12", answers: "---", outcome: :did_not_join },
  Part { name: "m13", answers: "---", outcome: :did_not_join },
  Part { name: "m14", answers: "---", outcome: :did_not_join },
  Part { name: "m15", answers: "---", outcome: :did_not_join },
]

// Indu is added to these on the last day, so she's too new.
const late_may: List<Part> = [
  Part { name: "asha", answers: "cc-" },
  Part { name: "bala", answers: "cc-" },
  Part { name: "chitra", answers: "wcc" },
  Part { name: "dev", answers: "ccw" },
  Part { name: "esha", answers: "wc-" },
  Part { name: "farid", answers: "---" },
  Part { name: "gita", answers: "---" },
  Part { name: "hari", answers: "c--" },
]

// The intakes' ids, and each offer's by its holder's name.
pub data Story { may: Text, late_may: Text, offers: Map<Text, Text> }

pub fn tell() -> Story {
  make_three_cases_enough()
  var story = Story {
    may: add_intake("May", "2027-05-03", seats: 8),
    late_may: add_intake("Late May", "2027-05-31", seats: 5),
    offers: Map(),
  }

  for part in may { story.offers[part.name] = cast(story.may, part) }
  for part in late_may { story.offers[part.name] = cast(story.late_may, part) }
  for month, date in ["2027-03-10", "2027-04-10", "2027-05-10"] {
    go_to(date)
    for part in may + late_may {
      if answer_for(part.answers[month]) is some(answer) { says(part.name, answer) }
    }
  }

  for part in may {
    if part.outcome is some(outcome) { admin().send(recording([story.offers[part.name]], outcome)) }
  }

  story.offers["indu"] = add_graduate(story.late_may, "indu")
  story
}

fn cast(intake_id: Str, part: Part) -> Text {
  if part.answers == "---" { return add_offer(intake_id, part.name) }
  add_graduate(intake_id, part.name)
}

pub table answer_for(letter: u8) -> Answer? {
  'c'  => :certain
  'w'  => :wavering
  'x'  => :withdrawing
  else => none
}
