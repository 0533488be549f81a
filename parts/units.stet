// The numbers that the package works with. All are whole, and in the sensor's own unit.

// This leaves room in an Int to add and subtract a few readings, offsets and limits.
pub const max_value = 100_000_000_000_000_000

pub type Value = Int where -max_value <= it <= max_value
pub type Amount = Int where 0 <= it <= max_value
pub type Step = Int where 1 <= it <= max_value
pub type Period = Duration where it >= 0s

// The reading that counts as no weight: the zero point, plus any container.
pub type Base = Int where -7 * max_value <= it <= 7 * max_value

pub data Reading { time: Duration, value: Value }

pub fn distance(a: Value, b: Value) -> Int {
  claim result == max(a - b, b - a)

  (a - b).abs()
}

// How far something may drift in any number of intervals.
pub type Allowance = i128 where it >= 0

// Moves a number toward a target, by no more than `most`.
pub fn toward(from: Value, target: Value, most: Allowance) -> Value {
  claim min(from, target) <= result <= max(from, target)
  claim distance(from, result) == min(distance(from, target), most)

  move = Int(min(distance(from, target), most))
  if target < from { from - move } else { from + move }
}
