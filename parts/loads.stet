// Tells one load from the next, so that each is captured once, or else reported as missed.
import ./settings { Settings }
import ./units { Amount, Base, Value, distance, toward }
import ./window { Summary }

// A reading, and what the scale knows about it.
pub data Sample {
  time: Duration,
  value: Value,
  base: Base,
  rest: Summary?,  // The window, if it's steady.
}

// A load that hasn't been captured: when it came, and its highest reading so far.
pub data Visit { since: Duration, peak: Value }

pub type Change = settled(Summary) | left_early(Visit)

// A light load is within the tolerance of the lightest. It's captured like any other, but noise can
// make it seem to come and go, so it's never reported as missed.
type Zone = empty | light | heavy

// Readings in a row that are all in one zone.
data Run { zone: Zone, since: Duration, peak: Value, last: Value }

pub type Loads {
  // A reading of the load that was captured last, for as long as that lies on the sensor. It's a
  // raw reading, so that a new zero point or container can't make the same load look like another.
  pub readonly held: Value? = none,

  pub readonly unsettled: Visit? = none,
  run: Run? = none,
}

pub fn Loads.new() -> Loads { Loads {} }

pub fn Loads.watch(edit self, sample: Sample, settings: Settings) -> Change? {
  run = continued(@run, sample, settings)
  @run = run
  if edit @unsettled is some(visit) { visit.peak = max(visit.peak, sample.value) }

  if run.zone != :empty and sample.rest is some(rest) and @is_new(rest, settings) {
    @held = sample.value
    @unsettled = none
    return :settled(rest)
  }

  // A knock or a swing can throw readings into any zone, but not for long.
  if sample.rest is none and sample.time - run.since < settings.debounce { return none }
  match run.zone {
    :empty => return :left_early(try @leave(sample, settings))
    :light => {}
    :heavy => if @unsettled is none and not @has_captured_load(sample.base, settings) {
      @unsettled = Visit { since: run.since, peak: run.peak }
    }
  }

  none
}

// Keeps up with a captured load's drift, which would otherwise add up to a real change.
pub fn Loads.follow(edit self, value: Value, most: Amount) {
  if @held is some(held) { @held = toward(held, value, most) }
}

// Forgets a load that hasn't settled. If it's still a load at the next reading, it's found again.
pub fn Loads.forget_unsettled(edit self) { @unsettled = none }

// Whether there's been a real change since the last capture. The whole window has to have moved, so
// that noise can't make up part of the distance.
fn Loads.is_new(self, rest: Summary, settings: Settings) -> Bool {
  held = @held else return true
  rest.low - held >= settings.min_change or held - rest.high >= settings.min_change
}

fn Loads.has_captured_load(self, base: Base, settings: Settings) -> Bool {
  @held is some(held) and zone_of(held, base, settings) != :empty
}

// Notes that the sensor is empty, and returns the load that left it uncaptured, if one did.
fn Loads.leave(edit self, sample: Sample, settings: Settings) -> Visit? {
  // Noise alone can make a very light load look like an empty sensor.
  if @held is some(held) and distance(held, sample.value) > settings.tolerance { @held = none }
  @unsettled.take()
}

fn continued(run: Run?, sample: Sample, settings: Settings) -> Run {
  zone = zone_of(sample.value, sample.base, settings)

  // A new container may have put the last reading in another zone, as taring does.
  if run is some(same) and same.zone == zone and zone_of(same.last, sample.base, settings) == zone {
    Run { ..same, peak: max(same.peak, sample.value), last: sample.value }
  } else {
    Run { zone, since: sample.time, peak: sample.value, last: sample.value }
  }
}

fn zone_of(value: Value, base: Base, settings: Settings) -> Zone {
  net = value - base
  if net < settings.min_change {
    :empty
  } else if net - settings.tolerance < settings.min_change {
    :light
  } else {
    :heavy
  }
}
