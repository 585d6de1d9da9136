// Exact coordinates, and the grid that they're rounded onto. No float is involved, so a coordinate
// goes to the grid line that's nearest to the number as it was written.

// A coordinate counts billionths of the model's unit. The bound is what lets the cross product of
// two differences fit in an i128.
const places = 9
const max_coordinate = 4_000_000_000_000_000_000

pub type Coordinate = Int where -max_coordinate <= it <= max_coordinate
pub type Point = [Coordinate; 3]
pub type Spot = [Coordinate; 2]

// The distance between grid lines. It has one place less than a coordinate, so each halfway point
// is a whole coordinate, and digits that `read_coordinate` drops can't change how a number rounds.
pub type Length = Decimal(8)
pub type Step = Length where 0 < it <= 1_000_000, "must be above 0 and at most 1000000"

// Reads a number such as -1.25 or 3e-4, rounded down to a billionth. Returns none if it isn't a
// number, or is out of range.
pub fn read_coordinate(word: [u8]) -> Coordinate? {
  is_negative = word.starts_with("-")
  unsigned = if is_negative or word.starts_with("+") { word[1..] } else { word }
  (digits, exponent) = try split_exponent(unsigned)
  (whole, fraction) = digits.cut('.')
  if digits.size == Int(fraction is not none) { return none }

  var wanted = whole.size + exponent + places, magnitude = 0, has_remainder = false
  for at, byte in digits {
    if at == whole.size { continue }  // This is the decimal point.
    digit = Int(try byte.to_digit(10))
    if wanted > 0 {
      magnitude = try append_digit(magnitude, digit)
      wanted -= 1
    } else if digit != 0 {
      has_remainder = true
    }
  }

  while wanted > 0 and magnitude != 0 {
    magnitude = try append_digit(magnitude, 0)
    wanted -= 1
  }

  Coordinate.of(if is_negative { -magnitude - Int(has_remainder) } else { magnitude })
}

fn split_exponent(word: [u8]) -> ([u8], i32)? {
  at = word.find_where(byte => byte is 'e' | 'E') else return (word, 0)
  (word[..at], try i32.of(try word[at + 1..].to_int()))
}

fn append_digit(magnitude: Int, digit: Int) -> Int? {
  if magnitude > max_coordinate / 10 { none } else { magnitude * 10 + digit }
}

// Returns the number of the nearest grid line. Line 0 is at the model's origin. A tie goes up, even
// below zero, so that moving a model by whole steps doesn't change its shape.
pub fn snap(coordinate: Coordinate, step: Step) -> Coordinate {
  claim -5 * step.units <= coordinate - result * 10 * step.units < 5 * step.units

  (coordinate + 5 * step.units).floor_div(10 * step.units)
}

pub fn snap_point(point: Point, step: Step) -> Point {
  claim every axis in 0..3 { result[axis] == snap(point[axis], step) }

  [snap(point[0], step), snap(point[1], step), snap(point[2], step)]
}

pub fn snap_spot(spot: Spot, step: Step) -> Spot {
  claim every axis in 0..2 { result[axis] == snap(spot[axis], step) }

  [snap(spot[0], step), snap(spot[1], step)]
}
