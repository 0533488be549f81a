// Laws about many calls, each as a function that makes them. This file is only here for its proofs,
// and the package's users can't import it.
part laws/containers, laws/creep, laws/next_load, laws/reports, laws/rest

import ./parts/creep { Mark }
import ./parts/presence { Zone }
import ./parts/units { Base, distance }
import ./parts/weight { is_nearest }
import ./parts/window { Quarter, Window }
import ./settle { Event, Offset, Period, Scale, Settings, Value, Weight, max_value }

pub type Call = feed(Duration, Value) | tare | set_container(Offset)

// Makes a call as a program would that ignores failures, and returns the event, if there is one.
inline fn make(edit scale: Scale, call: Call) -> Event? {
  match call {
    :feed(time, value) => return scale.feed(time, value) catch _ { none }
    :tare => scale.tare() catch _ {}
    :set_container(container) => scale.set_container(container)
  }

  none
}

// An undisturbed load is captured at most once. Its readings are any that stay within one
// tolerance. They may begin in any state of the scale, and come at any times, with any changes of
// container.
pub fn count_captures(edit scale: Scale, low: Value, calls: [Call]) -> Int {
  require every call in calls {
    if call is :feed(_, value) { low <= value <= low + scale.settings.tolerance }
  }

  claim result <= 1

  var captures = 0
  for call in calls {
    invariant captures == 0
      or (captures == 1 and scale.holds_between(low, low + scale.settings.tolerance))

    if make(edit scale, call) is some(:captured(_)) { captures += 1 }
  }

  captures
}

// A scale is steady only if any two readings in its last `window` of time are within the tolerance.
// This feeds it any readings, and then looks back at two of them.
pub fn is_steady_after(
  edit scale: Scale,
  readings: [(Duration, Value)],
  one: Size,
  other: Size,
) -> Bool {
  require one < readings.size, other < readings.size

  spec start = readings[readings.size - 1].0.micros() - (old scale).settings.window.micros()
  claim if succeeds
      and result
      and readings[one].0.micros() > start
      and readings[other].0.micros() > start {
    readings[one].1 - readings[other].1 <= scale.settings.tolerance
  }

  for at, (time, value) in readings {
    invariant if at > 0 { scale.is_at(readings[at - 1].0) }
    invariant if at > one { scale.accounts_for(readings[one].0, readings[one].1) }
    invariant if at > other { scale.accounts_for(readings[other].0, readings[other].1) }

    _ = scale.feed(time, value)
  }

  scale.is_steady()
}

// The zero point moves at most once in each `drift_interval`, and only on a reading. This returns
// the times at which it moved.
pub fn corrections(edit scale: Scale, calls: [Call]) -> List<Duration> {
  claim every at in 1..result.size { result[at] - result[at - 1] >= scale.settings.drift_interval }
  claim distance(scale.zero, (old scale).zero) <= result.size * scale.settings.max_drift

  var times = List<Duration>()
  for call in calls {
    invariant if times.last() is some(last) { scale.has_followed_drift_since(last) }

    zero = scale.zero
    _ = make(edit scale, call)
    if call is :feed(time, _) and scale.zero != zero { times.push(time) }
  }

  times
}
