// Tells one load from the next, so that each is captured once.
import ./settings { Settings }
import ./units { Value, distance }
import ./weight { Net }
import ./window { Summary }

// A reading, and what the scale knows about it.
pub data Sample {
  time: Duration,
  value: Value,
  net: Net,
  rest: Summary?,  // The window, if it's steady.
}

pub type Change = settled(Summary)

type Zone = empty | loaded

// Readings in a row that are all in one zone.
data Run { zone: Zone, since: Duration }

pub type Loads {
  // A reading of the load that was captured last, for as long as that lies on the sensor. It's a
  // raw reading, so that a new zero point or container can't make the same load look like another.
  pub readonly held: Value? = none,

  run: Run? = none,
}

pub fn Loads.new() -> Loads { Loads {} }

pub fn Loads.watch(edit self, sample: Sample, settings: Settings) -> Change? {
  run = continued(@run, sample, settings)
  @run = run

  if run.zone != :empty and sample.rest is some(rest) and @is_new(rest, settings) {
    @held = sample.value
    return :settled(rest)
  }

  // A knock or a swing can throw readings into any zone, but not for long.
  if sample.rest is none and sample.time - run.since < settings.debounce { return none }
  if run.zone == :empty { @leave(sample, settings) }
  none
}

// Whether there's been a real change since the last capture. The whole window has to have moved, so
// that noise can't make up part of the distance.
fn Loads.is_new(self, rest: Summary, settings: Settings) -> Bool {
  held = @held else return true
  rest.low - held >= settings.min_change or held - rest.high >= settings.min_change
}

fn Loads.leave(edit self, sample: Sample, settings: Settings) {
  // Noise alone can make a very light load look like an empty sensor.
  if @held is some(held) and distance(held, sample.value) > settings.tolerance { @held = none }
}

fn continued(run: Run?, sample: Sample, settings: Settings) -> Run {
  zone = zone_of(sample.net, settings)
  if run is some(same) and same.zone == zone { same } else { Run { zone, since: sample.time } }
}

fn zone_of(net: Int, settings: Settings) -> Zone {
  if net < settings.min_change { :empty } else { :loaded }
}
