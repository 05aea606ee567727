// A forecast counts in millionths of a person, so that its sums are exact.

pub const one_head = 1_000_000

// Rounds to the nearest whole person.
pub fn whole(millionths: Int) -> Int { (millionths + one_head / 2) / one_head }

// Rounds to a tenth of a person, as in "12.5".
pub fn to_a_tenth(millionths: Int) -> Text {
  tenths = whole(millionths * 10)
  "{tenths / 10}.{tenths % 10}"
}

// Only a rate with no exceptions is shown as 0% or 100%.
pub fn percent(chance: Int) -> Int {
  rounded = whole(chance * 100)
  if 0 < chance < one_head { rounded.clamp(1, 99) } else { rounded }
}

expect whole(2_499_999) == 2 and whole(2_500_000) == 3
expect to_a_tenth(2_666_667) == "2.7" and to_a_tenth(0) == "0.0"
expect [0, 1_000, 666_667, 999_000, one_head].map(percent) == [0, 1, 67, 99, 100]
