// How the zero point moves.
part of proved

// What the laws note before a reading, to see what it does to the zero point.
data ZeroPoint { zero: Value, awaits_start: Bool }

fn ZeroPoint.of(scale: Scale) -> ZeroPoint {
  ZeroPoint { zero: scale.zero, awaits_start: scale.auto_zero.awaits_start }
}

// Recovery lowers the zero point by more than the band, which drift never does.
fn has_zeroed_itself(scale: Scale, before: ZeroPoint) -> Bool {
  (before.awaits_start and not scale.auto_zero.awaits_start)
    or before.zero - scale.zero > scale.settings.zero_band
}

fn has_drifted(scale: Scale, before: ZeroPoint) -> Bool {
  scale.zero != before.zero and not has_zeroed_itself(scale, before)
}

// When drift was followed, how far it was in all, and how far each zeroing moved the zero point.
pub data Corrections { times: List<Duration> = [], drift: Int = 0, zeroings: List<Int> = [] }

// Apart from zeroing, the zero point moves only on a reading, and between any two it never outruns
// `max_drift` by more than one interval's worth. Moves in both directions add up.
pub fn corrections(edit scale: Scale, calls: [Call]) -> Corrections {
  spec most = (old scale).settings.max_drift
  spec interval = (old scale).settings.drift_interval.micros()
  spec start = (old scale).latest?.time
  claim if start is some(from) {
    scale.latest?.time is some(end)
      and result.drift * interval <= most * (end.micros() - from.micros() + interval)
  }

  // With no interval, `max_drift` is for each reading.
  claim if interval == 0 { result.drift <= most * result.times.size }
  claim (scale.zero - (old scale).zero - result.zeroings.sum()).abs() <= result.drift

  var times = List<Duration>(), drift = 0, zeroings = List<Int>()
  spec var intervals = 0
  for call in calls {
    invariant intervals >= 0 and drift <= most * intervals
    invariant if start is some(from) {
      scale.latest?.time is some(now)
        and from <= now
        and (intervals == 0
          or (scale.pace.followed_at is some(last)
            and last <= now
            and intervals * interval <= last.micros() - from.micros() + interval))
    }

    spec before = scale
    zero = scale.zero
    (_, is_zeroed) = make_noting_zeroing(edit scale, call)
    if is_zeroed {
      zeroings.push(scale.zero - zero)
    } else if call is :feed(time, _) and scale.zero != zero {
      times.push(time)
      drift += distance(scale.zero, zero)
      spec intervals += before.intervals_due(time)
    }
  }

  Corrections { times, drift, zeroings }
}

// Apart from once at the start, the scale never raises its zero point by itself, except as drift.
// This makes any calls, and counts those but the key that raise it further than drift may.
pub fn count_raises(edit scale: Scale, calls: [Call]) -> Int {
  claim result <= if scale.settings.zero_at_start { 1 } else { 0 }

  var raises = 0
  for call in calls {
    invariant raises == 0
      or (raises == 1 and scale.settings.zero_at_start and not scale.auto_zero.awaits_start)

    zero = scale.zero
    most = most_drift(scale, call)
    _ = make(edit scale, call)
    if call is not :set_zero and scale.zero - zero > most { raises += 1 }
  }

  raises
}

// A reading that's more than an interval after the last may follow more than one interval's drift.
fn most_drift(scale: Scale, call: Call) -> Int {
  settings = scale.settings
  is_late = call is :feed(time, _)
    and scale.latest?.time is some(last)
    and 0s < settings.drift_interval < time - last
  if is_late { settings.zero_band } else { min(settings.max_drift, settings.zero_band) }
}
