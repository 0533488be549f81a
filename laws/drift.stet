// A load that only drifts is captured once.
part of proved

// A load that drifts within `max_drift` with no jump is captured at most once. Its readings are any
// of which no two differ by more than the tolerance plus what that rate allows between them. They
// may begin in any state of the scale, and come at any times, steady or not, with any changes of
// container. The count ends if the load is zeroed away, or comes to rest as an empty pan.
pub fn count_captures_of_drift(edit scale: Scale, calls: [Call]) -> Int {
  require scale.settings.max_drift > 0, scale.settings.drift_interval > 0s
  require every later in 0..calls.size {
    every earlier in 0..later {
      is_drift_between(calls[earlier], calls[later], scale.settings)
    }
  }

  claim result <= 1

  settings = scale.settings
  var captures = 0, captured_above: Base = 0
  for at, call in calls {
    invariant captures == 0
      or (captures == 1
        and scale.loads.drift is some(drift)
        and drift.above == captured_above
        and every later in at..calls.size {
          if calls[later] is :feed(time, value) { drift.expects(time, value, settings) }
        })

    base = scale.zero + scale.container
    (event, is_zeroed) = make_noting_zeroing(edit scale, call)
    if event is some(:captured(_)) {
      captures += 1
      captured_above = base
    }

    if captures > 0 and (is_zeroed or has_jumped_or_left(scale, min(captured_above, base))) {
      break
    }
  }

  captures
}

fn is_drift_between(earlier: Call, later: Call, settings: Settings) -> Bool {
  :feed(start, from) = earlier else return true
  :feed(end, to) = later else return true
  i128((to - from).abs() - settings.tolerance) * settings.drift_interval.micros()
    <= i128(settings.max_drift) * (end - start).micros()
}

fn has_jumped_or_left(scale: Scale, base: Base) -> Bool {
  least = scale.settings.min_change
  scale.window.summary() is some(now)
    and (now.high - now.low >= least or (scale.is_steady() and now.level - base < least))
}
