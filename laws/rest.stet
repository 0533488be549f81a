// When a scale is steady.
part of proved

// A scale at rest becomes steady, whatever state it was in. Its readings are any that stay between
// `low` and `high`, and come at most `gap` apart. They're steady once they've gone on for a window
// and a quarter, and four such gaps.
pub fn is_steady_at_rest(
  edit scale: Scale,
  low: Value,
  high: Value,
  gap: Period,
  readings: [(Duration, Value)],
) -> Bool {
  require not readings.is_empty()
  require high - low <= scale.settings.tolerance, 2 * (high - low) <= scale.settings.max_slope
  require every reading in readings { low <= reading.1 <= high }
  require every at in 1..readings.size {
    0 <= readings[at].0.micros() - readings[at - 1].0.micros() <= gap.micros()
  }

  spec length = readings[readings.size - 1].0.micros() - readings[0].0.micros()
  claim if succeeds and 4 * length > 5 * scale.settings.window.micros() + 16 * gap.micros() {
    result
  }

  for at, (time, value) in readings {
    invariant scale.settings == (old scale).settings
    invariant if at > 0 {
      scale.is_at(readings[at - 1].0)
        and scale.window_now().is_renewed_since(readings[0].0, readings[at - 1].0, gap, low, high)
    }

    _ = scale.feed(time, value)
  }

  scale.is_steady()
}
