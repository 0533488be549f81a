// When a scale is steady.
part of proved

// A scale is steady only if any two readings in its last `window` of time are within the tolerance.
// This feeds it any readings, and then looks back at two of them.
pub fn is_steady_after(
  edit scale: Scale,
  readings: [(Duration, Value)],
  one: Size,
  other: Size,
) -> Bool {
  require one < readings.size, other < readings.size

  spec start = readings[readings.size - 1].0.micros() - (old scale).settings.window.micros()
  claim if succeeds
      and result
      and readings[one].0.micros() > start
      and readings[other].0.micros() > start {
    readings[one].1 - readings[other].1 <= scale.settings.tolerance
  }

  for at, (time, value) in readings {
    invariant if at > 0 { scale.latest?.time == readings[at - 1].0 }
    invariant if at > one { accounts_for(scale, readings[one].0, readings[one].1) }
    invariant if at > other { accounts_for(scale, readings[other].0, readings[other].1) }

    _ = scale.feed(time, value)
  }

  scale.is_steady()
}

// Whether a reading has been fed in, and hasn't been dropped before its time.
spec fn accounts_for(scale: Scale, time: Duration, value: Int) -> Bool {
  scale.latest is some(latest) and time <= latest.time and scale.window.accounts_for(time, value)
}

// A scale at rest becomes steady, whatever state it was in. Its readings are any that stay between
// `low` and `high`, and come at most `gap` apart. They're steady once they've gone on for a window
// and a quarter, and four such gaps.
pub fn is_steady_at_rest(
  edit scale: Scale,
  low: Value,
  high: Value,
  gap: Period,
  readings: [(Duration, Value)],
) -> Bool {
  require not readings.is_empty()
  require high - low <= scale.settings.tolerance, 2 * (high - low) <= scale.settings.max_slope
  require every reading in readings { low <= reading.1 <= high }
  require every at in 1..readings.size {
    0 <= readings[at].0.micros() - readings[at - 1].0.micros() <= gap.micros()
  }

  spec length = readings[readings.size - 1].0.micros() - readings[0].0.micros()
  claim if succeeds and 4 * length > 5 * scale.settings.window.micros() + 16 * gap.micros() {
    result
  }

  for at, (time, value) in readings {
    invariant if at > 0 {
      scale.latest?.time == readings[at - 1].0
        and scale.window.is_renewed_since(readings[0].0, readings[at - 1].0, gap, low, high)
    }

    _ = scale.feed(time, value)
  }

  scale.is_steady()
}

// A scale is steady just when the spread and the slope of its latest readings are small, and then
// shows their mean. This feeds any readings to a new scale, with any saved correction that's
// accepted, and returns the weight if it's steady.
pub fn weight_at_rest(settings: Settings, correction: Int, readings: [(Duration, Value)]) -> Rest? {
  spec quarters = quarters_of(readings, settings.window)
  claim if succeeds { (result is not none) == is_still(quarters, settings) }
  claim if succeeds and result is some(rest) {
    is_nearest(rest.shown, level_of(quarters) - rest.zero, settings.step)
  }

  var scale = Scale.with_correction(settings, correction)
  for at, (time, value) in readings {
    invariant scale.settings == settings and scale.container == 0
    invariant scale.window.sums_up(quarters_of(readings[..at], settings.window))

    _ = scale.feed(time, value)
  }

  if scale.is_steady() { Rest { shown: try scale.weight(), zero: scale.zero } } else { none }
}

pub data Rest { shown: Weight, zero: Value }

// All of the readings, in groups. A group ends once a quarter of the window has passed since it
// began.
spec fn quarters_of(readings: [(Duration, Value)], window: Duration) -> [Quarter] {
  claim every quarter in result { quarter.values.size > 0 }

  (time, value) = readings.last() else return []
  before = quarters_of(readings[..readings.size - 1], window)
  if before.last() is some(open) and 4 * (time.micros() - open.start.micros()) < window.micros() {
    before[..before.size - 1] + [Quarter { start: open.start, values: open.values + [value] }]
  } else {
    before + [Quarter { start: time, values: [value] }]
  }
}

// The window is the last five groups. Its slope is twice the difference between the means of the
// first two and the next two, whose middles are half a window apart.
spec fn is_still(quarters: [Quarter], settings: Settings) -> Bool {
  if quarters.size < 5 { return false }
  last = quarters[quarters.size - 5..]
  rise = thousandths_of(last[2], last[3]) - thousandths_of(last[0], last[1])
  2 * rise.abs() <= 1000 * settings.max_slope and every one in last {
    every other in last {
      every a in one.values {
        every b in other.values { a - b <= settings.tolerance }
      }
    }
  }
}

// The mean of two groups, in thousandths of a unit.
spec fn thousandths_of(one: Quarter, other: Quarter) -> Int {
  (1000 * (one.values.sum() + other.values.sum())).floor_div(
    max(one.values.size + other.values.size, 1)
  )
}

// The mean of the window, to the nearest unit.
spec fn level_of(quarters: [Quarter]) -> Int {
  if quarters.size < 5 { return 0 }
  last = quarters[quarters.size - 5..]
  all = last[0].values + last[1].values + last[2].values + last[3].values + last[4].values
  (2 * all.sum() + all.size).floor_div(max(2 * all.size, 1))
}
