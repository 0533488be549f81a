import ./units { Amount, Period, Step, Value, max_value }

// How a scale behaves. `Settings(step, tolerance)` chooses the other fields, and you can then
// change any of them. Amounts are in the unit of the readings.
pub data Settings {
  // Weights are rounded to a multiple of this.
  step: Step,

  // Steady readings differ from each other by no more than this.
  tolerance: Amount,

  // How long the readings have to stay that close.
  window: Period,

  // Steady readings rise or fall by no more than this across the window.
  max_slope: Amount,

  // The lightest load, and the least change to a captured load, that's worth a capture.
  min_change: Int,

  // How long the readings have to stay off the sensor's empty level for a load to have come, or on
  // it or swinging about it for one to have gone. Make it longer than half a swing of the sensor.
  // However short it is, a load is reported only if it was there without a break for readings at
  // three different times.
  debounce: Period,

  // What the sensor reads with nothing on it, before any drift.
  zero: Value,

  // The zero point is never corrected by more than this, either way. 0 turns correction off.
  zero_limit: Amount,

  // A steady level this near the zero point is taken for drift.
  zero_band: Amount,

  // Drift is followed by up to `max_drift` for each `drift_interval`. Whatever moves faster is a
  // real change.
  max_drift: Amount,
  drift_interval: Period,

  // Whether to zero once, at the first steady reading that's within `zero_limit` of `zero`.
  zero_at_start: Bool = false,

  // If there's one, the scale zeroes once it has rested this long more than `zero_band` below the
  // zero point, and is within `zero_limit` of `zero`.
  recovery_wait: Period? = none,
}
  where min_change >= tolerance + step, "noise alone could pass for a load",
    zero_band < min_change, "a load could pass for drift"

pub fn Settings.new(step: Step, tolerance: Amount) -> Settings {
  Settings {
    step,
    tolerance,
    window: 500ms,
    max_slope: tolerance.ceil_div(2),
    min_change: max(tolerance, step) + step,
    debounce: 200ms,
    zero: 0,
    zero_limit: min(10 * step, max_value),
    zero_band: step,
    max_drift: step.ceil_div(2),
    drift_interval: 1s,
  }
}
