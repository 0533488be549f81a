// Says when the zero point may be put at the window's mean, all at once.
import ./presence { Sample }
import ./settings { Settings }
import ./units { Value, distance }
import ./window { Summary }

// What the scale is waiting for, to zero by itself.
pub type AutoZero {
  pub readonly awaits_start: Bool,
  pub readonly low_since: Duration? = none,  // When the wait for recovery began.
}

pub fn AutoZero.new(settings: Settings) -> AutoZero {
  AutoZero { awaits_start: settings.zero_at_start }
}

// Takes the window as it is after a reading.
pub fn AutoZero.watch(edit self, sample: Sample, window: Summary, settings: Settings) {
  if sample.rest is not none {
    @low_since = if is_low(window, sample.zero, settings) {
      @low_since else sample.reading.time
    } else {
      none
    }
  } else if window.is_jump(settings) {
    @low_since = none
  }
}

// Whether the scale should zero at this time, if the reading allows it.
pub fn AutoZero.is_due(self, time: Duration, settings: Settings) -> Bool {
  @awaits_start
    or (settings.recovery_wait is some(wait) and @low_since is some(since) and time - since >= wait)
}

pub fn AutoZero.call_off_start(edit self) { @awaits_start = false }

pub fn AutoZero.call_off_both(edit self) { self = AutoZero { awaits_start: false } }

pub fn is_in_range(window: Summary, settings: Settings) -> Bool {
  distance(window.level, settings.zero) <= settings.zero_limit
}

// Whether the mean is too far below the zero point to be followed as drift.
pub fn is_low(window: Summary, zero: Value, settings: Settings) -> Bool {
  zero - window.level > settings.zero_band
}
