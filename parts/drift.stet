// Tells whether a captured load has done nothing but drift, whether or not its readings are steady.
// That's so while no reading is further from an earlier one than noise and `max_drift` explain.
import ./settings { Settings }
import ./units { Base, Reading, Value, max_value }
import ./window { Summary }

type Noise = Int where 0 <= it <= 4 * max_value

// Watches for a rise that's too fast for drift. Given each value negated, it watches for a fall.
type Rise {
  from: Reading,  // The reading that leaves the least room to rise.
  peak: Value,    // The highest in the window, apart from any from before the watch began.
  noise: Noise,   // How far two readings may differ with no drift at all.
}

pub type Drift {
  // The base that the load lies on.
  pub readonly above: Base,

  // Whether the latest reading is just drift, given the noise that has been seen.
  pub readonly explains_latest: Bool = true,

  // The extremes of the last window that ended with such a reading, and of the readings since.
  pub readonly low: Value,
  pub readonly high: Value,

  up: Rise,
  down: Rise,
} where low <= high

pub fn Drift.new(reading: Reading, window: Summary, above: Base, settings: Settings) -> Drift {
  Drift {
    above,
    low: window.low,
    high: window.high,
    up: Rise(reading, settings),
    down: Rise(negated(reading), settings),
  }
}

// Takes a reading and its window, and returns false if it's too far for drift with any noise that
// makes no jump. Short of that, it may be a hum's first rise, which looks just like a pour's.
pub fn Drift.watch(edit self, reading: Reading, window: Summary, settings: Settings) -> Bool {
  claim @follows_from(old self, reading.time, reading.value)
  claim if settings.drift_interval > 0s
      and (old self).expects(reading.time, reading.value, settings) {
    result and @explains_latest
  }

  @up.watch(reading, window.high, settings)
  @down.watch(negated(reading), -window.low, settings)

  @explains_latest = @up.is_drift(reading, settings) and @down.is_drift(negated(reading), settings)
  if @explains_latest {
    self = Drift { ..self, low: window.low, high: window.high }
    return true
  }

  @low = min(@low, reading.value)
  @high = max(@high, reading.value)
  @up.may_be_drift(reading, settings) and @down.may_be_drift(negated(reading), settings)
}

fn Rise.new(from: Reading, settings: Settings) -> Rise {
  Rise { from, peak: from.value, noise: settings.tolerance }
}

fn Rise.watch(edit self, reading: Reading, high: Value, settings: Settings) {
  // Noise goes back down, which a pour doesn't, so a fall from the peak shows how wide it is. But
  // the falls so far may only have reached the middle of the noise, which goes as far again below
  // that. So each is doubled, short of a jump, which is never taken for noise.
  @peak = min(max(@peak, reading.value), high)
  fall = @peak - reading.value
  @noise = max(@noise, min(2 * fall, settings.min_change - 1))
  if @is_under(reading, slack: 0, settings) { @from = reading }
}

// Whether drift and the noise that has been seen explain this reading. The extra unit is for
// rounding.
fn Rise.is_drift(self, reading: Reading, settings: Settings) -> Bool {
  @is_under(reading, slack: @noise + 1, settings)
}

// Whether they would if the noise were as wide as it can be without making a jump.
fn Rise.may_be_drift(self, reading: Reading, settings: Settings) -> Bool {
  @is_under(reading, slack: settings.min_change, settings)
}

// Whether this reading is less than `slack` above where the fastest drift would have got to.
fn Rise.is_under(self, reading: Reading, slack: Int, settings: Settings) -> Bool {
  rise = i128(reading.value - @from.value) - slack
  rise * max(settings.drift_interval.micros(), 1)
    < i128(settings.max_drift) * (reading.time - @from.time).micros()
}

fn negated(reading: Reading) -> Reading { Reading { ..reading, value: -reading.value } }

// Whether this reading would be drift even with no more noise than the tolerance.
pub spec fn Drift.expects(self, time: Duration, value: Int, settings: Settings) -> Bool {
  @up.expects(time, value, settings) and @down.expects(time, -value, settings)
}

// Whether each side measures from where it did before, or else from this reading.
pub spec fn Drift.follows_from(self, before: Drift, time: Duration, value: Int) -> Bool {
  @above == before.above
    and @up.follows_from(before.up, time, value)
    and @down.follows_from(before.down, time, -value)
}

spec fn Rise.expects(self, time: Duration, value: Int, settings: Settings) -> Bool {
  @noise >= settings.tolerance
    and (value - @from.value - settings.tolerance) * settings.drift_interval.micros()
      <= settings.max_drift * (time - @from.time).micros()
}

spec fn Rise.follows_from(self, before: Rise, time: Duration, value: Int) -> Bool {
  @noise >= before.noise and (@from == before.from or (@from.time == time and @from.value == value))
}
