// Follows a load that hasn't been captured, and says whether it's reported when it leaves.
//
// A few readings can catch an empty pan's swing at its peaks, and look like a load. So as well as
// lasting for `debounce`, a load has to be there without a break for readings at three different
// times. All of that rule is in this file.
import ./presence { Run }
import ./settings { Settings }
import ./units { Reading, Value }
import ./window { Window }

// The second and third of the last different times that readings had. The latest has the first.
pub type EarlierTimes {
  pub readonly second: Duration? = none,
  pub readonly third: Duration? = none,
}

pub fn EarlierTimes.new() -> EarlierTimes { EarlierTimes {} }

// Takes the times of the reading before the latest, and of the latest.
pub fn EarlierTimes.add(edit self, previous: Duration, time: Duration) {
  if previous < time { @third = replace(edit @second, previous) }
}

// Whether a run that ends with the latest reading shows a load at three or more different times.
pub fn has_three_times(run: Run, earlier: EarlierTimes) -> Bool {
  not run.is_empty and earlier.third is some(time) and run.since <= time
}

pub data Unsettled {
  since: Duration,
  peak: Value,   // Its highest reading so far.
  level: Value,  // Roughly where it would settle. Unlike the peak, a later knock can't raise this.

  // The highest level that the readings are known to have kept up for `debounce` and for three
  // times. It says whether the load would still be due a report above a heavier container.
  sustained: Value,

  // Whether it has been there for three times. Until then, it leaves with no report.
  is_due_a_report: Bool,
}

// Takes a run that has outlasted `debounce`, and the value that it ends with.
pub fn Unsettled.new(run: Run, value: Value, earlier: EarlierTimes) -> Unsettled {
  Unsettled {
    since: run.since,
    peak: run.peak,
    level: value,
    sustained: run.low,
    is_due_a_report: has_three_times(run, earlier),
  }
}

// Takes the latest reading, and the run and the window that end with it.
pub fn Unsettled.watch(
  edit self,
  reading: Reading,
  run: Run?,
  window: Window,
  earlier: EarlierTimes,
  settings: Settings,
) {
  proved require not window.is_empty()

  @peak = max(@peak, reading.value)
  @level = max(@level, window.lowest())

  // What it had kept up for fewer times may have been a swing.
  if not @is_due_a_report and run is some(loaded) and has_three_times(loaded, earlier) {
    @is_due_a_report = true
    @sustained = min(@sustained, loaded.low)
  }

  if earlier.third is some(third)
      and window.sustained_since(min(reading.time - settings.debounce, third)) is some(level) {
    @sustained = max(@sustained, level)
  }
}
