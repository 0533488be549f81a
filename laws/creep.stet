// Creep isn't captured, and hides nothing that's put on it.
part of proved

// After a jump, a load is captured at most once, until there's another jump or the readings have
// stood still. This makes any calls on a new scale, with any saved correction that's accepted, and
// returns whether that was so. A reading that shows no load, or a base that's higher than at the
// capture, may mean that another load follows.
pub fn is_creep_captured_once(settings: Settings, correction: Int, calls: [Call]) -> Bool {
  claim if succeeds { result }

  var scale = Scale.with_correction(settings, correction)
  var recorder = Recorder { window: Window(settings.window) }
  for call in calls {
    invariant recorder.agrees_with(scale)

    :feed(time, value) = call else {
      // The key raises the base to the load.
      (_, is_zeroed) = make_noting_zeroing(edit scale, call)
      if is_zeroed { recorder.captured_above = none }
      continue
    }

    if not recorder.is_content_with(edit scale, time, value) { return false }
  }

  true
}

// Someone who has a window of their own, and writes down its mean at every reading since a jump.
type Recorder {
  window: Window,
  means: List<Mark> = [],
  has_stood_still: Bool = false,

  // The base at the last capture since the jump, if its load has stayed in view.
  captured_above: Base? = none,
}

// Feeds a reading, and returns false if that captured a load again too soon.
fn Recorder.is_content_with(edit self, edit scale: Scale, time: Duration, value: Value) -> Bool {
  proved require @agrees_with(scale)

  claim result and @agrees_with(scale)

  settings = scale.settings
  before = ZeroPoint.of(scale)
  event = scale.feed(time, value) catch _ { return true }

  // Zeroing comes before a reading's event, and drift after it.
  zero = if has_zeroed_itself(scale, before) { max(before.zero, scale.zero) } else { before.zero }
  base = zero + scale.container
  @window.add(time, value)

  // This step keeps the proof quick.
  prove identical(@window, scale.window)
  now = @window.summary() else return event is not some(:captured(_))

  // So does this.
  prove scale.loads.creep.follows_from(
    (old scale).loads.creep,
    time,
    now,
    scale.is_steady(),
    settings,
  )

  if now.high - now.low >= settings.min_change {
    self = Recorder { window: @window }
    return event is not some(:captured(_))
  }

  // The readings that make up the mean have to be that much later too, or nearly.
  @means.push(Mark { time, level: now.level, middle: now.middle })
  nearly = settings.drift_interval - min(settings.window / 8, settings.drift_interval / 2)
  is_level = @means.any(mark => {
    time - mark.time >= settings.drift_interval
      and now.middle - mark.middle >= nearly
      and 2 * (now.level - mark.level).abs() <= settings.max_drift
  })

  if is_level and scale.is_steady() { @has_stood_still = true }
  if @captured_above is some(above) and (base > above or value - above < settings.min_change) {
    @captured_above = none
  }

  if event is not some(:captured(_)) or @has_stood_still { return true }
  is_first = @captured_above is none
  @captured_above = base
  is_first
}

spec fn Recorder.agrees_with(self, scale: Scale) -> Bool {
  creep = scale.loads.creep
  identical(@window, scale.window)
    and (@window.is_full() or @captured_above is none)
    and (@has_stood_still
      or (creep.phase != :still
        and creep.has_only(@means)
        and if @captured_above is some(above) { scale.is_creeping_above(above) }))
}

// Something that's put on a creeping load is captured as soon as it's steady. This captures a load
// on a scale in any state, and feeds it any readings up to `top`. It then feeds it any that are a
// clear load above that, and returns whether the first steady one was captured, or else zeroed.
pub fn is_addition_captured(
  edit scale: Scale,
  top: Value,
  weighing: (Duration, Value),
  creeping: [(Duration, Value)],
  added: [(Duration, Value)],
) -> Bool {
  require weighing.1 <= top, every reading in creeping { reading.1 <= top }
  require every reading in added {
    reading.1 - top - scale.settings.tolerance >= scale.settings.min_change
  }

  claim if succeeds { result }

  if scale.feed(weighing.0, weighing.1) is not some(:captured(_)) { return true }
  zero = scale.zero
  for (time, value) in creeping {
    invariant scale.zero == zero and has_seen_only_up_to(scale, top) and reads_up_to(scale, top)

    _ = scale.feed(time, value)
    if scale.zero != zero { return true }
  }

  for (time, value) in added {
    invariant has_seen_only_up_to(scale, top)
    invariant reads_up_to(scale, top) or not scale.loads.creep.is_creeping()
    invariant reads_up_to(scale, top) or scale.loads.drift is none

    spec before = scale
    zero_point = ZeroPoint.of(scale)
    event = scale.feed(time, value)

    // The first of these readings shares a window with the last of the creep, so it makes a jump.
    prove if reads_up_to(before, top) and scale.window.summary() is some(now) {
      now.low <= top and value <= now.high
    }

    if scale.is_steady() {
      return event is some(:captured(_)) or has_zeroed_itself(scale, zero_point)
    }
  }

  true
}

spec fn reads_up_to(scale: Scale, top: Int) -> Bool {
  scale.latest is some(latest) and latest.value <= top
}

// Whether neither the load that's held, nor where it has drifted to, nor any container is above
// this.
spec fn has_seen_only_up_to(scale: Scale, top: Int) -> Bool {
  scale.zero + scale.container == scale.loads.pile.cover
    and scale.loads.pile.cover <= top
    and (if scale.loads.held is some(held) { held <= top })
    and if scale.loads.drift is some(drift) { drift.low <= top }
}
