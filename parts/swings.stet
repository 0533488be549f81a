// Finds the level that a pan is swinging about, long before it comes to rest there.
import ./units { Amount, Reading, Value, distance }

// A swing out and back.
pub data Swing {
  middle: Value,  // Where it would come to rest.
  doubt: Amount,  // How far off that may be, since readings seldom fall right on a turning point.
}

// The reading at a turning point, and those on either side of it.
data Turn { at: Reading, before: Reading, after: Reading? = none }

// The last two peaks, or the last two troughs.
data LastTwo { older: Turn, newer: Turn }

fn LastTwo.add(edit self, turn: Turn) { @older = replace(edit @newer, turn) }

pub type Swings {
  peaks: LastTwo,
  troughs: LastTwo,

  // Whether the last turn was a trough, so that the readings are on their way to a peak.
  is_rising: Bool = true,

  furthest: Turn,  // The furthest that they've gone that way.
  latest: Reading,
}

pub fn Swings.new(start: Value) -> Swings {
  latest = Reading { time: 0s, value: start }
  turn = Turn { at: latest, before: latest }
  flat = LastTwo { older: turn, newer: turn }
  Swings { peaks: flat, troughs: flat, furthest: turn, latest }
}

// Takes a reading, and returns the swing that it completes, if it does. The readings have turned
// once they've come back by more than the tolerance.
pub fn Swings.add(edit self, reading: Reading, tolerance: Amount) -> Swing? {
  furthest = @furthest.at.value
  come_back = if @is_rising { furthest - reading.value } else { reading.value - furthest }
  next = Turn { at: reading, before: replace(edit @latest, reading) }
  if come_back < 0 { @furthest = next } else { @furthest.after = @furthest.after else reading }

  // A low peak is slow to come back that far, and by then the next load may have come.
  if come_back <= tolerance {
    is_past_peak = @is_rising and come_back > 0 and @is_peak_due()
    return if is_past_peak { @clipped_swing(tolerance) } else { none }
  }

  swing = @swing_to_furthest(tolerance)
  if @is_rising { @peaks.add(@furthest) } else { @troughs.add(@furthest) }
  @is_rising = not @is_rising
  @furthest = next
  swing
}

// The swing from peak to peak, or from trough to trough, that ends at the furthest reading.
fn Swings.swing_to_furthest(self, tolerance: Amount) -> Swing? {
  (peak, trough) = (@peaks.newer.at.value, @troughs.newer.at.value)
  if @is_rising {
    @clipped_swing(tolerance) else swing_through(peak, trough, @furthest.at.value)
  } else {
    swing_through(trough, peak, @furthest.at.value)
  }
}

fn swing_through(start: Value, turn: Value, end: Value) -> Swing? {
  out: i128 = distance(start, turn)
  back: i128 = distance(turn, end)

  // A swing that doesn't shrink was pushed on the way, and says nothing of where it will stop.
  if back >= out { return none }

  // A free swing overshoots its middle by the same fraction each time, which is back / out.
  Swing { middle: Int(turn + (end - turn) * out / (out + back)), doubt: Int(back / 100) }
}

// Takes the furthest reading as a peak. If the peaks shrink and the troughs between them don't,
// those are at the sensor's cutoff, which is the lowest that it can read. The middle then has to
// come from the last three peaks alone.
fn Swings.clipped_swing(self, tolerance: Amount) -> Swing? {
  (cutoff, top) = (@troughs.newer.at.value, @furthest.at.value)
  is_shrinking = cutoff < top < @peaks.newer.at.value - tolerance
  if not is_shrinking or distance(@troughs.older.at.value, cutoff) > tolerance { return none }

  height = @furthest.peak_above(cutoff)
  last_height = @peaks.newer.peak_above(cutoff)
  (drop, last_drop) = (last_height - height, @peaks.older.peak_above(cutoff) - last_height)
  if not (0.0 < drop < last_drop) { return none }

  // Each drop is the same fraction of the one before, so this takes off all those to come.
  middle = height - drop * drop / (last_drop - drop)

  // No pan rests below the cutoff. A little of that is error, and more means that it was pushed.
  if middle < -height { return none }
  Swing {
    middle: cutoff + middle.to_int_clamped(0, top - cutoff),
    doubt: distance(@peaks.newer.at.value, cutoff) / 100,
  }
}

// Whether it has been as long since the last peak as it was between the last two.
fn Swings.is_peak_due(self) -> Bool {
  @latest.time - @peaks.newer.at.time >= @peaks.newer.at.time - @peaks.older.at.time
}

// The top of the parabola through a peak's readings, unless their times are too uneven to tell.
// Working from peaks alone magnifies their errors, so the highest reading isn't near enough.
fn Turn.peak_above(self, level: Value) -> F64 {
  height = F64(@at.value - level)
  after = @after else return height
  left = (@at.time - @before.time).float_seconds()
  right = (after.time - @at.time).float_seconds()
  if 2.0 * min(left, right) <= max(left, right) { return height }

  rise = F64(@at.value - @before.value) / left
  fall = F64(@at.value - after.value) / right
  slope = (rise * right - fall * left) / (left + right)
  bend = (rise + fall) / (left + right)
  height + slope * slope / (4.0 * bend)
}
