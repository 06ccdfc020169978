// What the lab measures. A form shows the message that follows each `where`.

// This is a large carboy. The limit catches a slipped digit, and keeps the sums small.
pub const max_bottle_ml = 20_000

// Some of a bottle's water, in whole milliliters.
pub type Milliliters = Int
  where 0 <= it <= max_bottle_ml, "Enter whole milliliters, from 0 to 20,000."

// The same, where there has to be some.
pub type Volume = Int where 1 <= it <= max_bottle_ml, "Enter whole milliliters, from 1 to 20,000."

// The size of a mixture. This is all the water in the most bottles that mixing.stet takes.
pub type Amount = Int
  where 1 <= it <= 100 * max_bottle_ml, "Enter whole milliliters, from 1 to 2,000,000."

pub type CubicMeters = Decimal(1)

// How much a stream flowed in a week. The limit is that of a large river.
pub type Flow = CubicMeters
  where 0 <= it <= 1_000_000_000, "Enter the week's flow in cubic meters, such as 1250.5."

pub type Note = Text where it.char_count() <= 500, "Keep the note to 500 characters."

pub type Reason = Text
  where not it.is_blank() and it.char_count() <= 200, "Say why, in up to 200 characters."

pub type Purpose = Text
  where not it.is_blank() and it.char_count() <= 100, "Say what it's for, in up to 100 characters."
