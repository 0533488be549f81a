// What a sensor reads over time, to the nearest unit, for tests to play on a bench.
import math { tau }

// The usual time between readings.
pub const interval = 10ms

// The time constant of a swing, in seconds.
const swing_lag = 0.2

// A faster vibration that makes up part of a swing.
pub data Ring { percent: Int = 0, hertz: Int = 0 }

// Goes from one level to another as a springy pan does, swinging four times a second.
pub fn swinging(from: Int, to: Int, time: Duration, ring: Ring = Ring {}) -> Int {
  (turns, share) = (tau * time.float_seconds(), F64(ring.percent) / 100.0)
  wave = (1.0 - share) * (4.0 * turns).cos() + share * (F64(ring.hertz) * turns).cos()
  to + nearest(left_of(from - to, swing_lag, time) * wave)
}

// How long such a swing takes to shrink below this size.
pub fn time_to_shrink(swing: Int, size: Int) -> Duration {
  var time = 0s
  while left_of(swing, swing_lag, time) >= F64(size) { time += interval }
  time
}

// Goes from one level toward another without swinging, with a time constant in seconds.
pub fn creeping(from: Int, to: Int, lag: F64, time: Duration) -> Int {
  to + nearest(left_of(from - to, lag, time))
}

// How far something has gone at so much a second.
pub fn rising(rate: F64, time: Duration) -> Int { nearest(rate * time.float_seconds()) }

// Gives two values in turn.
pub fn hum(first: Int, second: Int, time: Duration, each_for: Duration = interval) -> Int {
  if time / each_for % 2 == 0 { first } else { second }
}

pub fn nearest(value: F64) -> Int { value.round().to_int() else panic("a signal is finite") }

fn left_of(amount: Int, lag: F64, time: Duration) -> F64 {
  F64(amount) * (-time.float_seconds() / lag).exp()
}
