// How long a road may be, and how a distance is written.

pub const longest = 100_000

pub type Length = Int where 1 <= it <= longest, "Give a whole number of meters, from 1 to 100,000."

pub fn meters(distance: Int) -> Text { "{distance.with_commas()} m" }
pub fn span_text(from: Int, to: Int) -> Text { "{from.with_commas()}–{meters(to)}" }
