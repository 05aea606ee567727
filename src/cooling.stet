// Whose answers have cooled.
import ../share/answers { Response }
import ./responses { MonthResponse }

// Returns what someone has cooled from, or none if they haven't.
pub fn cooled_from(trail: [MonthResponse]) -> Response? {
  // Nobody is chased for being certain, or before they've had a check.
  claim if trail.is_empty() or trail[trail.size - 1].response is :certain { result is none }

  // Nobody who was keen and has gone quiet or got colder is missed.
  claim if responses.last_two(trail) is some(pattern) and pattern.earlier is :certain | :wavering {
    (result == some(pattern.earlier)) == (Int(pattern.latest) > Int(pattern.earlier))
  }

  latest = (try trail.last()).response
  before = trail[..trail.size - 1]
  if latest is :silent {
    previous = (try before.last()).response
    return if previous is :certain | :wavering { previous } else { none }
  }

  // An answer is compared with the one before it, across any silence. Accepting the offer stands
  // for a first "certain".
  earlier = before.last_where(it => it.response is not :silent)?.response else :certain
  if Int(latest) > Int(earlier) { earlier } else { none }
}
