// Finds the level that a pan is swinging about, long before it comes to rest there.
import ./units { Amount, Value, distance }

// A swing out and back, through three turning points.
pub data Swing {
  middle: Value,  // Where it would come to rest.
  doubt: Amount,  // How far off that may be, since readings seldom fall right on a turning point.
}

// The last two turning points, and the furthest that the readings have gone since.
pub type Swings { older: Value, newer: Value, furthest: Value }

pub fn Swings.new(start: Value) -> Swings { Swings { older: start, newer: start, furthest: start } }

// Takes a reading, and returns the swing that it completes, if it does. The readings have turned
// once they've come back by more than the tolerance.
pub fn Swings.add(edit self, value: Value, tolerance: Amount) -> Swing? {
  come_back = if @furthest >= @newer { @furthest - value } else { value - @furthest }
  if come_back < 0 { @furthest = value }
  if come_back <= tolerance { return none }

  swing = swing_through(@older, @newer, @furthest)
  self = Swings { older: @newer, newer: @furthest, furthest: value }
  swing
}

fn swing_through(start: Value, turn: Value, end: Value) -> Swing? {
  out: i128 = distance(start, turn)
  back: i128 = distance(turn, end)

  // A swing that doesn't shrink was pushed on the way, and says nothing of where it will stop.
  if back >= out { return none }

  // A free swing overshoots its middle by the same fraction each time, which is back / out.
  Swing { middle: Int(turn + (end - turn) * out / (out + back)), doubt: Int(back / 100) }
}
