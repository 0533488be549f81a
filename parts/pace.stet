// Says how far drift may be followed at a reading, which is `max_drift` for each `drift_interval`.
import ./settings { Settings }
import ./units { Allowance }

pub type Pace {
  // When the interval began in which drift was last followed.
  pub readonly followed_at: Duration? = none,
}

pub fn Pace.new() -> Pace { Pace {} }

// Takes the time of a steady reading, and of the reading before it. Returns none if drift has
// already been followed in this interval.
pub fn Pace.take_allowance(
  edit self,
  previous: Duration,
  time: Duration,
  settings: Settings,
) -> Allowance? {
  interval = settings.drift_interval
  if @followed_at is some(last) and time - last < interval { return none }

  // Time that's spent waiting for a reading still counts. Time that's spent waiting for a steady
  // one doesn't, or it would add up to a rush.
  var most: Allowance = settings.max_drift
  if @followed_at is some(last) and 0s <= previous - last < interval {
    intervals = (time - last) / interval
    most *= intervals
    @followed_at = last + interval * intervals
  } else {
    @followed_at = time
  }

  most
}
