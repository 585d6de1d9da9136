expect read_coordinate("1.25") == 1_250_000_000
expect read_coordinate("-.5") == -500_000_000
expect read_coordinate("+7.") == 7_000_000_000
expect read_coordinate("1.5E+3") == 1_500_000_000_000
expect read_coordinate("-3e-4") == -300_000
expect read_coordinate("0e2000000000") == 0
expect read_coordinate("-4000000000") == -max_coordinate

test "digits beyond a billionth round down" {
  expect read_coordinate("0.12345678999999999999999999") == 123_456_789
  expect read_coordinate("-0.1234567890000000000000001") == -123_456_790
  expect read_coordinate("6.1e-17") == 0
  expect read_coordinate("-6.1e-17") == -1
}

test "what isn't a number in range is refused" {
  word =
    each("", "-", ".", "e3", "1e", "1.2.3", "--1", "1,5", "nan", "inf", "0x1", "4.1e9", "1e400")
  expect read_coordinate(word) is none
}

test "a coordinate reads back, with a point or an exponent" (coordinate: Coordinate) {
  sign = if coordinate < 0 { "-" } else { "" }
  whole = coordinate.abs() / 1_000_000_000
  fraction = coordinate.abs() % 1_000_000_000
  expect read_coordinate("{sign}{whole}.{fraction.zero_pad(9)}") == coordinate
  expect read_coordinate("{coordinate}e-9") == coordinate
}

fn snapped(word: Str, step: Step) -> Int? { snap(try read_coordinate(word), step) }

test "a tie goes up, and a number just below one goes down" {
  expect snapped("0.15", 0.1) == 2  // In floats, 0.15 / 0.1 is below 1.5.
  expect snapped("0.14999999999999999999", 0.1) == 1
  expect snapped("-0.15", 0.1) == -1
  expect snapped("-0.15000000000000000001", 0.1) == -2
  expect snapped("0.000000005", 0.00000001) == 1
}
