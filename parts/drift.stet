// Tells whether a captured load has done nothing but drift, whether or not its readings are steady.
// That's so while no reading is further from an earlier one than noise and `max_drift` explain.
import ./settings { Settings }
import ./units { Base, Reading, Value, max_value }
import ./window { Summary }

type Noise = Int where 0 <= it <= 4 * max_value

// Watches for a rise that's too fast for drift. Given each value negated, it watches for a fall.
type Rise {
  from: Reading,  // The reading that leaves the least room to rise.
  peak: Value,    // The highest in the window, apart from any from before the watch began.
  noise: Noise,   // How far two readings may differ with no drift at all.
}

pub type Drift {
  // The base that the load lies on.
  pub readonly above: Base,

  // Whether the latest reading is just drift, given the noise that has been seen.
  pub readonly explains_latest: Bool = true,

  // The extremes of the last window that ended with such a reading, and of the readings since.
  pub readonly low: Value,
  pub readonly high: Value,

  up: Rise,
  down: Rise,
} where low <= high

pub fn Drift.new(reading: Reading, window: Summary, above: Base, settings: Settings) -> Drift {
  Drift {
    above,
    low: window.low,
    high: window.high,
    up: Rise(reading, settings),
    down: Rise(negated(reading), settings),
  }
}

// Takes a reading and its window, and returns false if it's too far for drift with any noise that
// makes no jump. Short of that, it may be a hum's first rise, which looks just like a pour's.
pub fn Drift.watch(edit self, reading: Reading, window: Summary, settings: Settings) -> Bool {
  claim @follows_from(old self, reading.time, reading.value)
  claim if settings.drift_interval > 0s
      and (old self).expects(reading.time, reading.value, settings) {
    result and @explains_latest
  }

  @up.watch(reading, window.high, settings)
  @down.watch(negated(reading), -window.low, settings)

  // The extra unit is for rounding.
  @explains_latest = @is_within(reading, @up.noise + 1, @down.noise + 1, settings)
  if @explains_latest {
    self = Drift { ..self, low: window.low, high: window.high }
    return true
  }

  @low = min(@low, reading.value)
  @high = max(@high, reading.value)
  @is_within(reading, settings.min_change, settings.min_change, settings)
}

fn Drift.is_within(self, reading: Reading, up: Int, down: Int, settings: Settings) -> Bool {
  @up.is_under(reading, up, settings) and @down.is_under(negated(reading), down, settings)
}

fn Rise.new(from: Reading, settings: Settings) -> Rise {
  Rise { from, peak: from.value, noise: settings.tolerance }
}

fn Rise.watch(edit self, reading: Reading, high: Value, settings: Settings) {
  // Noise goes back down, which a pour doesn't. One window may show only part of it, and any that
  // makes no jump is less than `min_change`.
  @peak = min(max(@peak, reading.value), high)
  @noise = max(@noise, min(2 * (@peak - reading.value), settings.min_change - 1))
  if @is_under(reading, 0, settings) { @from = reading }
}

// Whether this reading is less than `slack` above where the fastest drift would have got to.
fn Rise.is_under(self, reading: Reading, slack: Int, settings: Settings) -> Bool {
  rise = i128(reading.value - @from.value) - slack
  rise * max(settings.drift_interval.micros(), 1)
    < i128(settings.max_drift) * (reading.time - @from.time).micros()
}

fn negated(reading: Reading) -> Reading { Reading { ..reading, value: -reading.value } }

// Whether this reading would be drift even with no more noise than the tolerance.
pub spec fn Drift.expects(self, time: Duration, value: Int, settings: Settings) -> Bool {
  @up.expects(time, value, settings) and @down.expects(time, -value, settings)
}

// Whether each side measures from where it did before, or else from this reading.
pub spec fn Drift.follows_from(self, before: Drift, time: Duration, value: Int) -> Bool {
  @above == before.above
    and @up.follows_from(before.up, time, value)
    and @down.follows_from(before.down, time, -value)
}

spec fn Rise.expects(self, time: Duration, value: Int, settings: Settings) -> Bool {
  @noise >= settings.tolerance
    and (value - @from.value - settings.tolerance) * settings.drift_interval.micros()
      <= settings.max_drift * (time - @from.time).micros()
}

spec fn Rise.follows_from(self, before: Rise, time: Duration, value: Int) -> Bool {
  @noise >= before.noise and (@from == before.from or (@from.time == time and @from.value == value))
}
