// Finds the level that a pan is swinging about, long before it comes to rest there.
import ./units { Amount, Reading, Value, distance }

// A swing out and back.
pub data Swing {
  middle: Value,  // Where it would come to rest.
  doubt: Amount,  // How far off that may be, since readings seldom fall right on a turning point.
}

// The reading at a turning point, and those on either side of it.
data Turn { at: Reading, before: Reading, after: Reading? = none }

pub type Swings {
  turns: [Turn; 4],  // The last four, oldest first.
  furthest: Turn,    // The furthest that the readings have gone since.
  latest: Reading,
}

pub fn Swings.new(start: Value) -> Swings {
  latest = Reading { time: 0s, value: start }
  turn = Turn { at: latest, before: latest }
  Swings { turns: [turn; 4], furthest: turn, latest }
}

// Takes a reading, and returns the swing that it completes, if it does. The readings have turned
// once they've come back by more than the tolerance.
pub fn Swings.add(edit self, reading: Reading, tolerance: Amount) -> Swing? {
  (older, newer, furthest) = (@turns[2].at.value, @turns[3].at.value, @furthest.at.value)
  come_back = if furthest >= newer { furthest - reading.value } else { reading.value - furthest }
  next = Turn { at: reading, before: replace(edit @latest, reading) }
  if come_back < 0 { @furthest = next } else { @furthest.after = @furthest.after else reading }

  // A low peak is slow to come back that far, and by then the next load may have come.
  if come_back <= tolerance {
    return if come_back > 0 and @is_peak_due() { @clipped_swing(tolerance) } else { none }
  }

  swing = @clipped_swing(tolerance) else swing_through(older, newer, furthest)
  @turns = [@turns[1], @turns[2], @turns[3], @furthest]
  @furthest = next
  swing
}

fn swing_through(start: Value, turn: Value, end: Value) -> Swing? {
  out: i128 = distance(start, turn)
  back: i128 = distance(turn, end)

  // A swing that doesn't shrink was pushed on the way, and says nothing of where it will stop.
  if back >= out { return none }

  // A free swing overshoots its middle by the same fraction each time, which is back / out.
  Swing { middle: Int(turn + (end - turn) * out / (out + back)), doubt: Int(back / 100) }
}

// If the peaks shrink and the troughs between them don't, the sensor can't read any lower. The
// middle then has to come from the last three peaks alone.
fn Swings.clipped_swing(self, tolerance: Amount) -> Swing? {
  (floor, top) = (@turns[3].at.value, @furthest.at.value)
  is_shrinking = floor < top < @turns[2].at.value - tolerance
  if not is_shrinking or distance(@turns[1].at.value, floor) > tolerance { return none }

  height = @furthest.peak_above(floor)
  last_height = @turns[2].peak_above(floor)
  (drop, last_drop) = (last_height - height, @turns[0].peak_above(floor) - last_height)
  if not (0.0 < drop < last_drop) { return none }

  // Each drop is the same fraction of the one before, so this takes off all those to come.
  middle = height - drop * drop / (last_drop - drop)

  // No pan rests below the floor. A little of that is error, and more means that it was pushed.
  if middle < -height { return none }
  Swing {
    middle: floor + middle.to_int_clamped(0, top - floor),
    doubt: distance(@turns[2].at.value, floor) / 100,
  }
}

// Whether it has been as long since the last peak as it was between the last two.
fn Swings.is_peak_due(self) -> Bool {
  @latest.time - @turns[2].at.time >= @turns[2].at.time - @turns[0].at.time
}

// The top of the parabola through a peak's readings, unless their times are too uneven to tell.
// Working from peaks alone magnifies their errors, so the highest reading isn't near enough.
fn Turn.peak_above(self, floor: Value) -> F64 {
  height = F64(@at.value - floor)
  after = @after else return height
  left = (@at.time - @before.time).float_seconds()
  right = (after.time - @at.time).float_seconds()
  if 2.0 * min(left, right) <= max(left, right) { return height }

  rise = F64(@at.value - @before.value) / left
  fall = F64(@at.value - after.value) / right
  slope = (rise * right - fall * left) / (left + right)
  bend = (rise + fall) / (left + right)
  height + slope * slope / (4.0 * bend)
}
