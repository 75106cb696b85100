// The temperatures and times that the rest of the program works with.

// Degrees, on whichever scale the user keeps.
pub type Degrees = Decimal(6)

// This range begins at absolute zero in Fahrenheit, and keeps the arithmetic from overflowing. It's
// too wide to catch a failed probe, which is the job of --coldest and --hottest.
pub type Temperature = Degrees where -459.67 <= it <= 1_000_000

// Wide enough for the years 0 to 9999. A Moment's arithmetic is clamped at the ends of its range,
// and this keeps well clear of them.
pub type Time = Moment where -(1 << 58) <= it.micros() <= 1 << 58
