// Says when the zero point may be put at the window's mean, all at once.
import ./settings { Settings }
import ./units { Value, distance }
import ./window { Summary }

// What the scale is waiting for, to zero by itself.
pub type AutoZero { pub readonly awaits_start: Bool }

pub fn AutoZero.new(settings: Settings) -> AutoZero {
  AutoZero { awaits_start: settings.zero_at_start }
}

// Whether the scale should zero now, if the reading allows it.
pub fn AutoZero.is_due(self) -> Bool { @awaits_start }

pub fn AutoZero.call_off_start(edit self) { @awaits_start = false }

pub fn is_in_range(window: Summary, settings: Settings) -> Bool {
  distance(window.level, settings.zero) <= settings.zero_limit
}

// Whether the mean is too far below the zero point to be followed as drift.
pub fn is_low(window: Summary, zero: Value, settings: Settings) -> Bool {
  zero - window.level > settings.zero_band
}
