// Tells whether there's a load on the pan, though a knock or a swing can throw a reading anywhere.
import ./settings { Settings }
import ./swings { Swing }
import ./units { Base, Reading, Value }
import ./window { Summary }

// A reading, and what the scale knows about it.
pub data Sample {
  reading: Reading,
  zero: Value,
  base: Base,
  rest: Summary?,  // The window, if it's steady.
  swing: Swing?,   // The swing that this reading completes, if any.
}

pub spec fn Sample.is_in_window(self, settings: Settings) -> Bool {
  if @rest is some(rest) {
    rest.low <= @reading.value <= rest.high <= rest.low + settings.tolerance
  }
}

// Whether this reading fits a load that lies between these levels.
pub spec fn Sample.shows(self, bottom: Int, top: Int, settings: Settings) -> Bool {
  min(@reading.value, top) - bottom >= settings.min_change
    and if @rest is some(rest) { top <= @reading.value <= rest.high }
}

// A light load is within the tolerance of the lightest. It's captured like any other, but noise can
// make it seem to come and go, so only a heavy reading can start a report.
pub type Zone = empty | light | heavy

// Readings in a row that are all empty, or of which none is.
pub data Run { is_empty: Bool, since: Duration, low: Value, peak: Value }

pub type Finding = empty | loaded(Run)

pub type Presence {
  pub readonly run: Run? = none,

  // When the readings fell to empty, if they haven't been back up to the load or at rest since.
  pub readonly fell_at: Duration? = none,
}

pub fn Presence.new() -> Presence { Presence {} }

// Takes a sample, and returns none while the readings leave it open. `load` is what the pan would
// read if the load that was last known to be on it were still there.
pub fn Presence.watch(edit self, sample: Sample, load: Base?, settings: Settings) -> Finding? {
  Reading { time, value } = sample.reading
  run = continued(@run, sample, settings)
  @run = run

  // However hard a load is knocked, the pan swings back past its level every time.
  is_short = load is some(level) and level - value > settings.tolerance
  if not is_short or sample.rest is not none {
    @fell_at = none
  } else if run.is_empty and @fell_at is none {
    @fell_at = time
  }

  if @is_swinging_empty(sample, settings) { return :empty }
  if sample.rest is none and time - run.since < settings.debounce { return none }
  match zone_of(value, sample.base, settings) {
    :empty => :empty
    :light => none
    :heavy => :loaded(run)
  }
}

fn Presence.is_swinging_empty(self, sample: Sample, settings: Settings) -> Bool {
  @fell_at is some(time)
    and sample.reading.time - time >= settings.debounce
    and sample.swing is some(swing)
    and swing.middle - sample.base < max(settings.min_change, swing.doubt)
}

pub fn continued(run: Run?, sample: Sample, settings: Settings) -> Run {
  Reading { time, value } = sample.reading
  is_empty = zone_of(value, sample.base, settings) == :empty

  // A new container may have put some of the earlier readings on the other side, as taring does.
  if run is some(same)
      and same.is_empty == is_empty
      and (zone_of(same.low, sample.base, settings) == :empty) == is_empty
      and (zone_of(same.peak, sample.base, settings) == :empty) == is_empty {
    Run { ..same, low: min(same.low, value), peak: max(same.peak, value) }
  } else {
    Run { is_empty, since: time, low: value, peak: value }
  }
}

pub fn zone_of(value: Value, base: Base, settings: Settings) -> Zone {
  net = value - base
  if net < settings.min_change {
    :empty
  } else if net - settings.tolerance < settings.min_change {
    :light
  } else {
    :heavy
  }
}
