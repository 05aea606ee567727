// Whose answers have cooled.
import ../share/answers { Response }
import ./responses { MonthResponse }

// Whether there's an answer at that position, and only silence from there to the last response.
// Accepting the offer is at -1.
spec fn is_answer_before_last(trail: [MonthResponse], at: Int) -> Bool {
  (at == -1 or trail[at].response is not :silent)
    and every i in at + 1..trail.size - 1 { trail[i].response is :silent }
}

// The code goes by the order of Response's cases, so this doesn't.
spec fn is_colder(answer: Response, than: Response) -> Bool {
  (answer, than) is (:wavering, :certain) | (:withdrawing, :certain) | (:withdrawing, :wavering)
}

// Returns what someone has cooled from, or none if they haven't.
pub fn cooled_from(trail: [MonthResponse]) -> Response? {
  // Nobody is chased for being certain, or before they've had a check.
  claim if trail.is_empty() or trail[trail.size - 1].response is :certain { result is none }

  // Nobody who was keen and has gone quiet or got colder is missed.
  claim if responses.last_two(trail) is some(pattern) and pattern.earlier is :certain | :wavering {
    (result == some(pattern.earlier)) == (Int(pattern.latest) > Int(pattern.earlier))
  }

  // Silence is a cooling only straight after a keen answer.
  claim if trail.last()?.response == some(:silent) {
    (result is not none) == (responses.last_two(trail)?.earlier is some(:certain | :wavering))
  }

  // An answer is a cooling if it's colder than the one before, however long the silence between.
  claim if trail.last() is some(newest) and newest.response is not :silent {
    every at in -1..trail.size - 1 {
      if is_answer_before_last(trail, at) {
        previous = if at < 0 { Response.certain } else { trail[at].response }
        result == if is_colder(newest.response, previous) { some(previous) } else { none }
      }
    }
  }

  latest = (try trail.last()).response
  before = trail[..trail.size - 1]
  if latest is :silent {
    previous = (try before.last()).response
    return if previous is :certain | :wavering { previous } else { none }
  }

  // An answer is compared with the one before it, across any silence. Accepting the offer stands
  // for a first "certain".
  earlier = before.last_where(it => it.response is not :silent)?.response else :certain
  if Int(latest) > Int(earlier) { earlier } else { none }
}
