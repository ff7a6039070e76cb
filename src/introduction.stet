// An introduction of two singles. It's saved under the couple for good, which is what keeps them
// from being offered again.

// One single's half. The reason is a copy, so it stays as it was when they were introduced.
pub data Side { matchmaker: Text, reason: Text }

// The sides are in the order of the couple's ids.
pub data Introduction { first: Side, second: Side, made_at: Moment }
