// The laws about many calls are in laws/, each as a function that makes those calls. This file has
// what they share. They're only here for their proofs, and the package's users can't import them.
part laws/captures
part laws/containers
part laws/creep
part laws/drift
part laws/next_load
part laws/reports
part laws/rest
part laws/restart
part laws/zeroing

import ./parts/creep { Mark }
import ./parts/presence { Zone }
import ./parts/units { Base, distance }
import ./parts/weight { is_nearest }
import ./parts/window { Quarter, Window }
import ./settle { Event, Offset, Period, Scale, Settings, Value, Weight, max_value }

pub type Call = feed(Duration, Value) | tare | set_container(Offset) | set_zero

// Makes a call as a program would that ignores failures, and returns the event, if there is one.
inline fn make(edit scale: Scale, call: Call) -> Event? {
  match call {
    :feed(time, value) => return scale.feed(time, value) catch _ { none }
    :tare => scale.tare() catch _ {}
    :set_container(container) => scale.set_container(container)
    :set_zero => scale.set_zero() catch _ {}
  }

  none
}

// The same, but it also returns whether the call zeroed the scale.
inline fn make_noting_zeroing(edit scale: Scale, call: Call) -> (Event?, Bool) {
  if call is :set_zero {
    scale.set_zero() catch _ { return (none, false) }
    return (none, true)
  }

  before = ZeroPoint.of(scale)
  event = make(edit scale, call)
  (event, call is :feed(_, _) and has_zeroed_itself(scale, before))
}
