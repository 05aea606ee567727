// What a graduate can say, and the patterns that their responses make.

pub type Answer = certain | wavering | withdrawing

// Why someone isn't certain.
pub table Reason | label: Str {
  other_offer    | "Another offer"
  studies        | "Higher studies"
  joining_date   | "The joining date"
  location       | "The location"
  pay            | "The pay or the role"
  personal       | "Family or personal"
}

// What a month's check came to. The cases run from the warmest to the coldest.
pub table Response | label: Str {
  certain          | "Certain"
  wavering         | "Wavering"
  silent           | "Silent"
  withdrawing      | "Withdrawing"
}

pub table Answer.response(self) -> Response {
  :certain     => :certain
  :wavering    => :wavering
  :withdrawing => :withdrawing
}

pub fn Answer.is_colder_than(self, other: Answer) -> Bool {
  Int(@response()) > Int(other.response())
}

// Someone's last two responses.
pub data Pattern { earlier: Response, latest: Response }

pub fn all_patterns() -> List<Pattern> {
  claim every pattern: Pattern { result.count(it => it == pattern) == 1 }

  Response.all.flat_map(earlier => Response.all.map(latest => Pattern { earlier, latest }))
}

pub fn Pattern.label(self) -> Text { "{@earlier.label} → {@latest.label}" }

// What a recruiter records once the joining date has come.
pub table Outcome | label: Str {
  joined          | "Joined"
  did_not_join    | "Didn't join"
}
