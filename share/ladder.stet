// A contest's levels of dilution. Level 1 is the strongest, and each one after it is fainter.

pub const max_levels = 12

// A form shows the message that follows each `where`.
pub type Level = Int where 1 <= it <= max_levels, "Choose one of the contest's levels."
pub type LevelCount = Int where 2 <= it <= max_levels, "Choose from 2 to 12 levels."
pub type Strongest = Int where 1 <= it <= 1_000_000, "Enter a number from 1 to 1,000,000."
pub type Factor = Int where 2 <= it <= 10, "Enter a factor from 2 to 10."
pub type MissLimit = Int where 2 <= it <= 10, "Allow from 2 to 10 misses."

// Level 1 is one part in `strongest`, and each level is `factor` times fainter than the last. A
// chemist's run ends when they've missed `miss_limit` times.
pub data Ladder {
  levels: LevelCount = 6,
  strongest: Strongest = 100,
  factor: Factor = 3,
  miss_limit: MissLimit = 4,
}

// The dilution at a level, such as "1:2,700" or "1:2.43 million".
pub fn Ladder.dilution(self, level: Int) -> Text {
  var parts: Int = @strongest
  for _ in 1..level { parts *= @factor }
  "1:{in_words(parts)}"
}

const large_units: List<(Int, Text)> = [
  (1_000_000_000_000_000, "quadrillion"),
  (1_000_000_000_000, "trillion"),
  (1_000_000_000, "billion"),
  (1_000_000, "million"),
]

// Large numbers are rounded to two decimals of their unit.
fn in_words(number: Int) -> Text {
  (unit, name) =
    large_units.first_where(large => number >= large.0) else return number.with_commas()

  hundredths = (number + unit / 200) / (unit / 100)
  (whole, fraction) = (hundredths / 100, hundredths % 100)
  if fraction == 0 { return "{whole} {name}" }
  if fraction % 10 == 0 { return "{whole}.{fraction / 10} {name}" }
  "{whole}.{fraction.zero_pad(2)} {name}"
}
