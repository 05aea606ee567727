// How far an intake has got.

// It has started from its joining date. Each of its offers is either `recorded`, which means that
// it has an outcome, or still `to_record`.
pub data Progress { has_started: Bool, recorded: Int, to_record: Int }

// The outcomes that come first may be only the arrivals, so the rates that such an intake teaches
// can't be trusted yet.
pub fn Progress.is_half_recorded(self) -> Bool { @recorded > 0 and @to_record > 0 }

// Whether it has offers and every outcome is recorded, which leaves nothing to forecast.
pub fn Progress.is_settled(self) -> Bool { @recorded > 0 and @to_record == 0 }
