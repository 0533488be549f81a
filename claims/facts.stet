// What the laws in laws/ need to know about a reading that `Scale.feed` accepts. These are about
// the scale's insides, so they can change with the code, as long as the laws still follow. In each,
// `self` is the scale after the reading, and `before` is the scale before it.
part of settle

// The latest reading and the window, for every law

spec fn Scale.has_reading_facts(self, before: Scale, time: Duration, value: Int) -> Bool {
  @ends_with(before, time, value) and @shares_a_window_with(before, value)
}

spec fn Scale.ends_with(self, before: Scale, time: Duration, value: Int) -> Bool {
  (@latest is some(latest) and latest.time == time and latest.value == value)
    and if Value.of(value) is some(added) { identical(@window, before.window.after(time, added)) }
}

// Two readings in a row share a window.
spec fn Scale.shares_a_window_with(self, before: Scale, value: Int) -> Bool {
  if before.latest is some(last) and @window.summary() is some(now) {
    now.low <= min(last.value, value) and max(last.value, value) <= now.high
  }
}

// The load that's held, for laws/captures.stet

spec fn Scale.has_holding_facts(self, before: Scale, value: Int, event: Event?) -> Bool {
  @holds_through_noise(before, value, event)
    and @stays_within_a_tolerance(before, value, event)
    and @follows_toward_the_reading(before, value)
}

// A reading that's within the tolerance of a captured load neither captures it nor lets it go,
// unless the load has drifted away from there.
spec fn Scale.holds_through_noise(self, before: Scale, value: Int, event: Event?) -> Bool {
  if not @was_zeroed(before)
      and before.loads.held is some(held)
      and (if before.loads.drift is some(drift) {
        drift.low - @settings.tolerance <= value <= drift.high + @settings.tolerance
      })
      and (held - value).abs() <= @settings.tolerance {
    @loads.held is not none and event is not some(:captured(_))
  }
}

// A load stays held within any span of one tolerance that its readings keep to.
spec fn Scale.stays_within_a_tolerance(self, before: Scale, value: Int, event: Event?) -> Bool {
  every low: Int {
    high = low + @settings.tolerance
    if not @was_zeroed(before) and before.holds_between(low, high) and low <= value <= high {
      @holds_between(low, high) and event is not some(:captured(_))
    }
  }
}

// A captured load is followed only while it's steady, and only toward the reading. But a jump finds
// it where it had drifted to.
spec fn Scale.follows_toward_the_reading(self, before: Scale, value: Int) -> Bool {
  if @has_jumped() and before.loads.drift is some(drift) {
    if @loads.held is some(held) {
      held == (before.loads.held else drift.low).clamp(drift.low, drift.high)
    }
  } else {
    (@is_steady() or @loads.held is none or @loads.held == before.loads.held)
      and if @loads.held is some(held) and held != value {
        before.loads.held is some(last) and min(last, value) <= held <= max(last, value)
      }
  }
}

// Whether the load that was captured last is still there, and it and the latest reading are between
// these.
internal spec fn Scale.holds_between(self, low: Int, high: Int) -> Bool {
  @loads.held is some(held)
    and low <= held <= high
    and @latest is some(latest)
    and low <= latest.value <= high
    and if @loads.drift is some(drift) { drift.low <= latest.value <= drift.high }
}

spec fn Scale.has_jumped(self) -> Bool {
  @window.summary() is some(now) and now.high - now.low >= @settings.min_change
}

// Creep, for laws/creep.stet

spec fn Scale.has_creep_facts(
  self,
  before: Scale,
  time: Duration,
  value: Int,
  event: Event?,
) -> Bool {
  @watches_creep(before, time)
    and @goes_on_creeping(before, value, event)
    and @creeps_from_a_capture(before, event)
}

spec fn Scale.watches_creep(self, before: Scale, time: Duration) -> Bool {
  if @window.summary() is some(now) {
    @loads.creep.follows_from(before.loads.creep, time, now, @is_steady(), @settings)
  } else {
    identical(@loads.creep, before.loads.creep)
  }
}

// Creep goes on, with no capture, until the readings jump or stand still, or the load may be gone.
spec fn Scale.goes_on_creeping(self, before: Scale, value: Int, event: Event?) -> Bool {
  if before.loads.creep.phase is :creeping(above)
      and (not @was_zeroed(before) or @base() <= above)
      and before.is_creeping_above(above)
      and before.base() <= above <= value - @settings.min_change
      and @window.summary() is some(now)
      and now.high - now.low < @settings.min_change
      and @loads.creep.phase != :still {
    @is_creeping_above(above) and event is not some(:captured(_))
  }
}

// Creep begins with a capture, unless the readings have stood still, and in no other way.
spec fn Scale.creeps_from_a_capture(self, before: Scale, event: Event?) -> Bool {
  is_captured = event is some(:captured(_))
  (if is_captured and @loads.creep.phase != :still { @is_creeping_above(@base()) })
    and if @loads.creep.phase is :creeping(above) {
      if is_captured { above == @base() } else { before.loads.creep.phase == :creeping(above) }
    }
}

// Whether a load that was captured above this base is creeping, and still reads as a load.
internal spec fn Scale.is_creeping_above(self, base: Int) -> Bool {
  @loads.creep.phase is :creeping(captured_above)
    and captured_above == base
    and @holds_between(base + @settings.min_change, max_value)
}

// A captured load's drift, for laws/drift.stet

spec fn Scale.has_drift_facts(
  self,
  before: Scale,
  time: Duration,
  value: Int,
  event: Event?,
) -> Bool {
  @watches_drift_until_a_jump(before, event)
    and @watches_drift_afresh(event)
    and @passes_over_drift(before, time, value, event)
    and @remembers_where_it_drifted(before, value)
}

// Drift is watched for only from a capture that's at rest, and only until there's a jump.
spec fn Scale.watches_drift_until_a_jump(self, before: Scale, event: Event?) -> Bool {
  if @loads.drift is not none {
    not @has_jumped()
      and (before.loads.drift is not none
        or (@is_steady() and (before.loads.held is not none or event is some(:captured(_)))))
  }
}

// The watch begins afresh with each capture.
spec fn Scale.watches_drift_afresh(self, event: Event?) -> Bool {
  if event is some(:captured(_)) and @settings.max_drift > 0 {
    @latest is some(latest)
      and @rest() is some(rest)
      and @loads.drift == Drift(latest, rest, @base(), @settings)
  }
}

// A reading that drift explains isn't captured, unless the load may have changed or left.
spec fn Scale.passes_over_drift(
  self,
  before: Scale,
  time: Duration,
  value: Int,
  event: Event?,
) -> Bool {
  if not @was_zeroed(before)
      and not @has_jumped()
      and before.loads.drift is some(last)
      and @settings.drift_interval > 0s
      and last.expects(time, value, @settings)
      and (if @rest() is some(rest) {
        rest.level - min(last.above, before.base()) >= @settings.min_change
      }) {
    event is not some(:captured(_))
      and @loads.drift is some(drift)
      and drift.follows_from(last, time, value)
  }
}

// The watch remembers the last window that was just drift, and the readings since.
spec fn Scale.remembers_where_it_drifted(self, before: Scale, value: Int) -> Bool {
  if @loads.drift is some(drift) and @window.summary() is some(now) {
    if drift.explains_latest {
      drift.low == now.low and drift.high == now.high
    } else {
      before.loads.drift is some(last)
        and drift.low == min(last.low, value)
        and drift.high == max(last.high, value)
    }
  }
}

// What a container hides, for laws/containers.stet

spec fn Scale.has_container_facts(self, before: Scale, value: Int, event: Event?) -> Bool {
  @settles_the_cover_at_rest(before)
    and @still_remembers_a_box(before, value)
    and @still_knows_a_box(before, value, event)
}

// What a container may have hidden or uncovered is known by the end of the swing.
spec fn Scale.settles_the_cover_at_rest(self, before: Scale) -> Bool {
  base = before.base()
  (if @is_steady() { not @loads.pile.is_uncovering(base) })
    and if not @was_zeroed(before) {
      @loads.pile.cover == if @is_steady() { base } else { max(before.loads.pile.cover, base) }
    }
}

// A box that's remembered still is, unless the pan has rested below it or has read as empty.
spec fn Scale.still_remembers_a_box(self, before: Scale, value: Int) -> Bool {
  every bottom: Int {
    every low: Int {
      if not @was_zeroed(before)
          and before.loads.remembers(bottom, low)
          and min(value, low) - bottom >= @settings.min_change
          and (before.base() >= low or value - before.base() >= @settings.min_change)
          and (if @is_steady() { low <= value }) {
        @loads.remembers(bottom, low)
      }
    }
  }
}

// A box that would be known still would, unless the pan has rested or drifted away from it.
spec fn Scale.still_knows_a_box(self, before: Scale, value: Int, event: Event?) -> Bool {
  every bottom: Int {
    every low: Int {
      high = low + @settings.tolerance
      if not @was_zeroed(before)
          and before.loads.remembers(bottom, low)
          and before.loads.would_know(low, high)
          and min(value, low) - bottom >= @settings.min_change
          and (before.base() >= low or value - before.base() >= @settings.min_change)
          and (if @is_steady() { low <= value <= high })
          and (if @loads.is_drifting() and @window.summary() is some(now) {
            now.low <= high and low <= now.high
          }) {
        @loads.would_know(low, high) and event is not some(:captured(_))
      }
    }
  }
}

// Missed loads, for laws/reports.stet

spec fn Scale.has_report_facts(
  self,
  before: Scale,
  time: Duration,
  value: Int,
  event: Event?,
) -> Bool {
  @finds_only_a_clear_load(before, value, event)
    and @reports_only_after_a_fall(before, value, event)
    and @is_done_after_an_event(before, time, event)
}

// A load that's waiting for its report has shown a clear load since the last event.
spec fn Scale.finds_only_a_clear_load(self, before: Scale, value: Int, event: Event?) -> Bool {
  if @loads.unsettled is not none {
    event is none
      and (before.loads.unsettled is not none
        or value - before.base() - @settings.tolerance >= @settings.min_change)
  }
}

// A load that's reported has then fallen to empty or come to rest.
spec fn Scale.reports_only_after_a_fall(self, before: Scale, value: Int, event: Event?) -> Bool {
  is_empty = value - before.base() < @settings.min_change
  if event is some(:missed(_)) or @loads.has_seen_unsettled_fall() {
    before.loads.unsettled is some(load)
      and (before.loads.has_seen_unsettled_fall() or is_empty or @is_steady())
      and if event is some(:missed(missed)) { missed.arrived == load.since }
  }
}

// Nothing that had arrived by an event can be reported after it.
spec fn Scale.is_done_after_an_event(self, before: Scale, time: Duration, event: Event?) -> Bool {
  every done: Duration? {
    if before.latest?.time != time and before.is_done_with_loads_until(done) {
      match event {
        some(:captured(_)) => @is_done_with_loads_until(time)
        some(:missed(missed)) => @is_done_with_loads_until(missed.arrived)
        none => @is_done_with_loads_until(done)
      }
    }
  }
}

internal spec fn Scale.is_done_with_loads_until(self, done: Duration?) -> Bool {
  latest = @latest else return done is none
  (if done is some(time) { time <= latest.time })
    and (if @loads.presence.run is some(run) { run.low <= latest.value })
    and (if @loads.drift is some(drift) { latest.value <= drift.high })
    and @loads.is_done_until(done)
}
