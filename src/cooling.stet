// Whose answers have cooled, and who is still to be followed up.
import time { YearMonth }
import ../share/answers { Response }
import ./responses { MonthResponse }

// Whether there's an answer at that position, and only silence from there to the last response.
// Accepting the offer is at -1.
spec fn is_answer_before_last(trail: [MonthResponse], at: Int) -> Bool {
  (at == -1 or trail[at].response is not :silent)
    and every i in at + 1..trail.size - 1 { trail[i].response is :silent }
}

// The code goes by the order of Response's cases, so this doesn't.
spec fn is_colder(answer: Response, than: Response) -> Bool {
  (answer, than) is (:wavering, :certain) | (:withdrawing, :certain) | (:withdrawing, :wavering)
}

// Returns what the last response has cooled from, or none if it isn't a cooling.
pub fn cooled_from(trail: [MonthResponse]) -> Response? {
  // Nobody is chased for being certain, or before they've had a check.
  claim if trail.is_empty() or trail[trail.size - 1].response is :certain { result is none }

  // Nobody who was keen and has gone quiet or got colder is missed.
  claim if responses.last_two(trail) is some(pattern) and pattern.earlier is :certain | :wavering {
    (result == some(pattern.earlier)) == (Int(pattern.latest) > Int(pattern.earlier))
  }

  // Silence is a cooling only as a first response, or straight after a keen answer.
  claim if trail.last()?.response == some(:silent) {
    (result is not none)
      == (trail.size == 1 or responses.last_two(trail)?.earlier is some(:certain | :wavering))
  }

  // An answer is a cooling if it's colder than the one before, however long the silence between.
  claim if trail.last() is some(newest) and newest.response is not :silent {
    every at in -1..trail.size - 1 {
      if is_answer_before_last(trail, at) {
        previous = if at < 0 { Response.certain } else { trail[at].response }
        result == if is_colder(newest.response, previous) { some(previous) } else { none }
      }
    }
  }

  latest = (try trail.last()).response
  before = trail[..trail.size - 1]

  // Accepting the offer stands for a first "certain".
  if latest is :silent {
    previous = before.last()?.response else :certain
    return if previous is :certain | :wavering { previous } else { none }
  }

  // An answer is compared with the one before it, across any silence.
  earlier = before.last_where(it => it.response is not :silent)?.response else :certain
  if Int(latest) > Int(earlier) { earlier } else { none }
}

pub type FollowUp = to_do | done

// The cooling that someone is on the list for.
pub data Cooling { month: YearMonth, was: Response, response: Response, follow_up: FollowUp }

// Whether the response at that position is a cooling, and nothing has closed it.
spec fn is_open(trail: [MonthResponse], at: Int, is_noted: fn(YearMonth) -> Bool) -> Bool {
  cooled_from(trail[..at + 1]) is not none
    and not is_noted(trail[at].month)
    and every i in at + 1..trail.size {
      trail[i].response is :silent
        or not (trail[at].response is :silent or is_colder(trail[at].response, trail[i].response))
    }
}

// `is_noted` says whether there's a note since that month's response.
pub fn to_list(trail: [MonthResponse], is_noted: fn(YearMonth) -> Bool) -> Cooling? {
  // Anyone with an open cooling is to do, for the newest of those.
  claim (result?.follow_up == some(:to_do))
    == any at in 0..trail.size { is_open(trail, at, is_noted) }
  claim every at in 0..trail.size {
    if is_open(trail, at, is_noted)
        and every i in at + 1..trail.size { not is_open(trail, i, is_noted) } {
      result is some(shown)
        and (shown.month, shown.response) == (trail[at].month, trail[at].response)
        and cooled_from(trail[..at + 1]) == some(shown.was)
        and shown.follow_up is :to_do
    }
  }

  // Anyone else is done while their latest response is a cooling, and otherwise isn't listed.
  claim if every at in 0..trail.size { not is_open(trail, at, is_noted) } {
    result == cooled_from(trail).map(was => {
      newest = trail[trail.size - 1]
      Cooling { month: newest.month, was, response: newest.response, follow_up: :done }
    })
  }

  for at in reverse 0..trail.size {
    invariant every i in at + 1..trail.size { not is_open(trail, i, is_noted) }

    MonthResponse { month, response } = trail[at]
    was = cooled_from(trail[..at + 1]) else continue
    if is_noted(month) or trail[at + 1..].any(later => closes(later.response, response)) {
      continue
    }

    return Cooling { month, was, response, follow_up: :to_do }
  }

  newest = try trail.last()
  Cooling {
    month: newest.month,
    was: try cooled_from(trail),
    response: newest.response,
    follow_up: :done,
  }
}

// Any answer closes a silence, and a warmer one closes an answer.
table closes(later: Response, cooled_to: Response) -> Bool {
  :silent   | _            => false
  _         | :silent      => true
  :certain  | _            => true
  :wavering | :withdrawing => true
  _         | _            => false
}

// Until there's a note, time never takes me off the list if I've never answered, or if my last
// answer was that I'm withdrawing.
pub proof fn nobody_is_forgotten(trail: [MonthResponse]) {
  require trail.size > 0
  claim if trail.last_where(it => it.response is not :silent)?.response is none
      | some(:withdrawing) {
    to_list(trail, _ => false)?.follow_up == some(:to_do)
  }

  // The open cooling is the first "withdrawing" since the last keen answer, or else the first
  // silence.
  keen = trail.find_last_where(it => it.response is :certain | :wavering) else -1
  if trail[keen + 1..].find_where(it => it.response is :withdrawing) is some(offset) {
    at = keen + 1 + offset
    prove is_answer_before_last(trail[..at + 1], keen)
    prove is_open(trail, at, _ => false)
  } else if keen < 0 {
    prove is_open(trail, 0, _ => false)
  }
}
