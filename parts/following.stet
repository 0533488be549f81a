// A captured load goes on moving though nobody touches it, and that mustn't add up to a real
// change. So `held` and the top of the pile follow it. A pour starts out just like such a move, so
// there are three ways to follow, and each is used only where it can't swallow much of one.
//
// Before a reading's event is decided, so that it's judged from where the load is now:
// 1. `follow_creep` follows at any speed, since creep can be faster than `max_drift`. It only does
//    so from a capture until the readings have stood still.
// 2. `catch_up_with_drift` makes up what the third way has missed, such as drift while the readings
//    weren't steady. It waits for a jump, since until then `Drift` keeps that from being captured.
//
// Afterward, if the reading was steady and had no event:
// 3. `keep_pace` follows by no more than `max_drift` for each interval, which a pour outruns. It's
//    the only way that's left once a touch has ended the watch for drift.
part of loads

// Takes the window as it is after a reading, before that reading's event is decided.
pub fn Loads.follow(edit self, sample: Sample, window: Summary, settings: Settings) {
  proved require @pile.is_spaced(settings), window.low <= sample.reading.value <= window.high

  @follow_creep(sample, window, settings)
  if window.is_jump(settings) {
    @catch_up_with_drift(sample.base, settings)
  } else {
    @watch_drift(sample, window, settings)
  }
}

// Keeps a creeping load inside a steady window, where it can't seem to have changed. It's moved no
// further than that, so as not to follow noise, or the start of a jump.
fn Loads.follow_creep(edit self, sample: Sample, window: Summary, settings: Settings) {
  proved require @pile.is_spaced(settings), window.low <= sample.reading.value <= window.high

  claim @pile.is_spaced(settings) and @pile.size() == (old @pile).size()
  claim every bottom: Int {
    every top: Int {
      if (old self).remembers(bottom, top) { @remembers(bottom, top) }
    }
  }

  claim if old @held is some(before) {
    @held is some(held)
      and min(before, sample.reading.value) <= held <= max(before, sample.reading.value)
  } else {
    @held is none
  }

  claim @creep.follows_from(
    old @creep,
    sample.reading.time,
    window,
    sample.rest is not none,
    settings,
  )
  claim if old @creep.phase is :creeping(above)
      and old @held is some(held)
      and sample.base <= above <= min(held, sample.reading.value) - settings.min_change
      and window.high - window.low < settings.min_change {
    @creep.phase != :landing
  }

  claim if @creep.is_creeping() { @creep.phase == old @creep.phase }
  claim if @creep.is_creeping() and sample.rest is not none {
    @held is some(held) and window.low <= held <= window.high
  } else {
    @held == old @held
  }

  @creep.watch(sample.reading.time, window, sample.rest is not none, settings)
  if not @creep.is_creeping() { return }

  // Readings that aren't steady may be a hand on the load, and say nothing of where it would rest.
  crept_to = if sample.rest is none { @held } else { @held?.clamp(window.low, window.high) }
  if crept_to is some(level) and @creep.goes_on_at(level, sample.base, settings) {
    @held = level
    if sample.rest is not none { @pile.raise_to(window.low, settings) }
  } else {
    @creep.end()
  }
}

// Ends the watch for drift at a jump. Changes are then measured from where the load had drifted to.
fn Loads.catch_up_with_drift(edit self, base: Base, settings: Settings) {
  proved require @pile.is_spaced(settings)

  claim @pile.is_spaced(settings) and @pile.size() == (old @pile).size()
  claim every bottom: Int {
    every top: Int {
      if (old self).remembers(bottom, top) { @remembers(bottom, top) }
    }
  }

  claim if old @drift is some(drift) {
    if @held is some(held) {
      held == (old @held else drift.low).clamp(drift.low, drift.high)
    } else {
      old @held is none
    }
  } else {
    @held == old @held
  }

  drift = @drift else return

  // A container that was let go of may have drifted into view.
  is_in_view = zone_of(drift.low, base, settings) != :empty
  @held = @held?.clamp(drift.low, drift.high) else if is_in_view { drift.low } else { none }
  @pile.raise_to(drift.low, settings)
  @drift = none
}

// Takes a reading at rest, and follows it by no more than `most`.
pub fn Loads.keep_pace(
  edit self,
  value: Value,
  rest: Summary,
  most: Allowance,
  settings: Settings,
) {
  proved require @pile.is_spaced(settings)

  claim every bottom: Int {
    every top: Int {
      if (old @pile).spans(bottom, top) { @pile.spans(bottom, top) }
    }
  }

  claim if value <= rest.high and (old @pile).has_nothing_above(rest.high) {
    @pile.has_nothing_above(rest.high)
  }

  claim if old @held is some(before) {
    @held is some(held) and min(before, value) <= held <= max(before, value)
  } else {
    @held is none
  }

  if @held is some(held) {
    // It goes only as far as both the reading and the mean have, so as not to follow noise.
    agreed = rest.level.clamp(min(held, value), max(held, value))
    @held = toward(held, agreed, most)
  }

  // A reading that's a whole load above the pile isn't its drift, but something hidden on top.
  if @pile.top() is some(top) and 0 < value - top < settings.min_change {
    @pile.raise_to(top + Int(min(value - top, most)), settings)
  }
}

// Notes whether the captured load has still only drifted, in a window that isn't a jump.
fn Loads.watch_drift(edit self, sample: Sample, window: Summary, settings: Settings) {
  claim @held == old @held and identical(@pile, old @pile)

  if edit @drift is some(drift) {
    has_left = sample.rest is not none
      and zone_of(window.level, min(drift.above, sample.base), settings) == :empty
    if has_left or not drift.watch(sample.reading, window, settings) { @drift = none }
  }

  // Whatever has happened to it, a load that's at rest where it's held hasn't changed.
  is_in_place = @held is some(held) and window.low <= held <= window.high
  if sample.rest is not none and is_in_place and not @is_drifting() {
    @start_drift(sample, window, settings)
  }
}

// Whether the latest reading is just the captured load's drift.
pub fn Loads.is_drifting(self) -> Bool { @drift is some(drift) and drift.explains_latest }

fn Loads.start_drift(edit self, sample: Sample, rest: Summary, settings: Settings) {
  is_hidden = zone_of(rest.level, sample.base, settings) == :empty
  above = if is_hidden { sample.zero } else { sample.base }
  @drift = if settings.max_drift > 0 { Drift(sample.reading, rest, above, settings) } else { none }
}
