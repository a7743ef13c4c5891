// How figures are written on the page.

pub fn kilograms(kg: Int) -> Text { "{kg.with_commas()} kg" }

// A figure that rounds to nothing has no sign, and a minus is a real one.
pub fn fixed(value: F64, places: Int) -> Text {
  require 0 <= places <= 15

  digits = value.abs().to_fixed(places)
  if value < 0.0 and digits != 0.0.to_fixed(places) { "−{digits}" } else { digits }
}

pub fn in_metres(value: F64) -> Text { "{fixed(value, 2)} m" }

pub fn angle(degrees: F64) -> Text { "{fixed(degrees.abs(), 1)}°" }

pub fn direction(degrees: F64) -> Str {
  if angle(degrees) == angle(0.0) { return "upright" }
  if degrees > 0.0 { "to starboard" } else { "to port" }
}

expect in_metres(-0.004) == "0.00 m" and in_metres(-0.016) == "−0.02 m"
expect direction(-0.04) == "upright" and direction(-0.06) == "to port"
