// Hours are exact to a hundredth, so sums of them never drift.

pub type Hours = Decimal(2)

// The upper limit is about 500 years of work, and keeps every sum far from overflowing.
pub type Balance = Hours where 0.0 <= it <= 1_000_000.0

// What someone allots, logs, asks for or grants.
pub type Amount = Hours
  where 0.0 < it <= 1_000_000.0, "Enter a number of hours above 0, and up to a million."

// Gives "7.5 h" or "1,200 h".
pub fn in_hours(hours: Hours) -> Text { "{hours.text().without_trailing_zeros().with_commas()} h" }

// Gives "+7.5 h", "−2 h" or "0 h".
pub fn with_sign(hours: Hours) -> Text {
  sign = if hours > 0.0 { "+" } else if hours < 0.0 { "−" } else { "" }
  "{sign}{in_hours(hours.abs())}"
}

expect in_hours(0.0) == "0 h"
expect in_hours(7.5) == "7.5 h"
expect in_hours(1200.0) == "1,200 h"
