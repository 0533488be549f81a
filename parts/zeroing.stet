// Says when the zero point may be put at the window's mean, all at once.
import ./settings { Settings }
import ./units { Value, distance }
import ./window { Summary }

pub fn is_in_range(window: Summary, settings: Settings) -> Bool {
  distance(window.level, settings.zero) <= settings.zero_limit
}

// Whether the mean is too far below the zero point to be followed as drift.
pub fn is_low(window: Summary, zero: Value, settings: Settings) -> Bool {
  zero - window.level > settings.zero_band
}
