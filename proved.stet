// Laws about many calls, each as a function that makes them. This file is only here for its proofs,
// and the package's users can't import it.
part laws/containers
part laws/creep
part laws/drift
part laws/next_load
part laws/reports
part laws/rest
part laws/restart
part laws/zeroing

import ./parts/creep { Mark }
import ./parts/presence { Zone }
import ./parts/units { Base, distance }
import ./parts/weight { is_nearest }
import ./parts/window { Quarter, Window }
import ./settle { Event, Offset, Period, Scale, Settings, Value, Weight, max_value }

pub type Call = feed(Duration, Value) | tare | set_container(Offset) | set_zero

// Makes a call as a program would that ignores failures, and returns the event, if there is one.
inline fn make(edit scale: Scale, call: Call) -> Event? {
  match call {
    :feed(time, value) => return scale.feed(time, value) catch _ { none }
    :tare => scale.tare() catch _ {}
    :set_container(container) => scale.set_container(container)
    :set_zero => scale.set_zero() catch _ {}
  }

  none
}

// The same, but it also returns whether the call zeroed the scale.
inline fn make_noting_zeroing(edit scale: Scale, call: Call) -> (Event?, Bool) {
  if call is :set_zero {
    scale.set_zero() catch _ { return (none, false) }
    return (none, true)
  }

  before = ZeroPoint.of(scale)
  event = make(edit scale, call)
  (event, call is :feed(_, _) and has_zeroed_itself(scale, before))
}

// An undisturbed load is captured at most once. Its readings are any that stay within one
// tolerance. They may begin in any state of the scale, and come at any times, with any changes of
// container. If it's zeroed away, it counts as bare pan, so the count ends if those readings could
// be a new load on that.
pub fn count_captures(edit scale: Scale, low: Value, calls: [Call]) -> Int {
  require every call in calls {
    if call is :feed(_, value) { low <= value <= low + scale.settings.tolerance }
  }

  claim result <= 1

  var captures = 0, is_zeroed_away = false
  high = low + scale.settings.tolerance
  for call in calls {
    invariant captures == 0
      or (captures == 1 and (is_zeroed_away or scale.holds_between(low, high)))
    invariant if is_zeroed_away {
      high - scale.zero - scale.container < scale.settings.min_change
    }

    (event, is_zeroed) = make_noting_zeroing(edit scale, call)

    // These steps keep the proof quick.
    prove if is_zeroed_away or is_zeroed { event is not some(:captured(_)) }
    prove if captures == 1 { event is not some(:captured(_)) }
    if event is some(:captured(_)) { captures += 1 }
    if is_zeroed and captures > 0 { is_zeroed_away = true }
    if is_zeroed_away and high - scale.zero - scale.container >= scale.settings.min_change { break }
  }

  captures
}

// A scale is steady only if any two readings in its last `window` of time are within the tolerance.
// This feeds it any readings, and then looks back at two of them.
pub fn is_steady_after(
  edit scale: Scale,
  readings: [(Duration, Value)],
  one: Size,
  other: Size,
) -> Bool {
  require one < readings.size, other < readings.size

  spec start = readings[readings.size - 1].0.micros() - (old scale).settings.window.micros()
  claim if succeeds
      and result
      and readings[one].0.micros() > start
      and readings[other].0.micros() > start {
    readings[one].1 - readings[other].1 <= scale.settings.tolerance
  }

  for at, (time, value) in readings {
    invariant if at > 0 { scale.is_at(readings[at - 1].0) }
    invariant if at > one { scale.accounts_for(readings[one].0, readings[one].1) }
    invariant if at > other { scale.accounts_for(readings[other].0, readings[other].1) }

    _ = scale.feed(time, value)
  }

  scale.is_steady()
}
