// How the zero point moves.
part of proved

// What the laws note before a reading, to see what it does to the zero point.
data ZeroPoint { zero: Value, awaits_start: Bool }

fn ZeroPoint.of(scale: Scale) -> ZeroPoint {
  ZeroPoint { zero: scale.zero, awaits_start: scale.awaits_start() }
}

// Recovery lowers the zero point by more than the band, which drift never does.
fn has_zeroed_itself(scale: Scale, before: ZeroPoint) -> Bool {
  (before.awaits_start and not scale.awaits_start())
    or before.zero - scale.zero > scale.settings.zero_band
}

fn has_drifted(scale: Scale, before: ZeroPoint) -> Bool {
  scale.zero != before.zero and not has_zeroed_itself(scale, before)
}

// When drift was followed, and how far each zeroing moved the zero point.
pub data Corrections { times: List<Duration> = [], zeroings: List<Int> = [] }

// Apart from zeroing, the zero point moves at most once in each `drift_interval`, and only on a
// reading.
pub fn corrections(edit scale: Scale, calls: [Call]) -> Corrections {
  claim every at in 1..result.times.size {
    result.times[at] - result.times[at - 1] >= scale.settings.drift_interval
  }

  claim (scale.zero - (old scale).zero - result.zeroings.sum()).abs()
    <= result.times.size * scale.settings.max_drift

  var times = List<Duration>(), zeroings = List<Int>()
  for call in calls {
    invariant if times.last() is some(last) { scale.has_followed_drift_since(last) }

    zero = scale.zero
    (_, is_zeroed) = make_noting_zeroing(edit scale, call)
    if is_zeroed {
      zeroings.push(scale.zero - zero)
    } else if call is :feed(time, _) and scale.zero != zero {
      times.push(time)
    }
  }

  Corrections { times, zeroings }
}

// Apart from once at the start, the scale never raises its zero point by itself, except as drift.
// This makes any calls, and counts those but the key that raise it further than drift may.
pub fn count_raises(edit scale: Scale, calls: [Call]) -> Int {
  claim result <= if scale.settings.zero_at_start { 1 } else { 0 }

  var raises = 0
  for call in calls {
    invariant raises == 0
      or (raises == 1 and scale.settings.zero_at_start and not scale.awaits_start())

    zero = scale.zero
    _ = make(edit scale, call)
    most = min(scale.settings.max_drift, scale.settings.zero_band)
    if call is not :set_zero and scale.zero - zero > most { raises += 1 }
  }

  raises
}
