// Numbers that are kept as a whole count of their last decimal place.

// With two places, 1250 is "12.5", and 1200 is "12".
pub fn write(units: Int, places: Int) -> Text {
  require places >= 1

  (size, one) = (units.abs(), 10.pow(places))
  number = "{size / one}.{(size % one).zero_pad(places)}".without_trailing_zeros()
  if units < 0 { "-{number}" } else { number }
}

expect write(1250, 2) == "12.5" and write(1200, 2) == "12" and write(10_000, 2) == "100"
expect write(-5, 2) == "-0.05" and write(0, 6) == "0"
