// What `Scale.feed` promises its users about a reading that it accepts, and the terms for that. In
// each, `self` is the scale after the reading, and `before` is the scale before it.
//
// The terms are kept apart from the code, however alike they look, so that one slip can't change
// both.
part of settle

// Captures

// A capture is what the display shows at rest, and weighs no less than the lightest load.
spec fn Scale.is_a_true_capture(self, captured: Weight) -> Bool {
  @is_steady()
    and captured == @weight()
    and captured.steps >= 1
    and @rest() is some(rest)
    and rest.level - @zero - @container >= @settings.min_change
}

// A load that comes to rest on an empty sensor is captured, and so is one on a captured load that
// isn't creeping. The exceptions are an earlier capture's drift, and a load that may have been
// captured before, and that a lighter container uncovered while it swung.
spec fn Scale.captures_a_steady_load(self, before: Scale, value: Int, event: Event?) -> Bool {
  base = before.loads.pile.hidden_up_to(before.base())
  if not @was_zeroed(before)
      and @rest() is some(rest)
      and (if before.loads.held is some(held) {
        not before.loads.creep.is_creeping() and rest.low - held >= @settings.min_change
      })
      and min(value, rest.level) - base >= @settings.min_change {
    event is some(:captured(_)) or (before.loads.drift is not none and @loads.is_drifting())
  }
}

// A pan that's at rest and empty lets go of its load, unless noise could be all that has changed.
spec fn Scale.lets_go_when_empty(self, before: Scale, value: Int) -> Bool {
  if @is_steady() and value - before.base() < @settings.min_change {
    @loads.unsettled is none and @loads.holds_nothing_but(value, @settings)
  }
}

// What's captured is remembered, nothing else takes memory, and nothing that's remembered is above
// a pan at rest.
spec fn Scale.remembers_only_captures(self, before: Scale, value: Int, event: Event?) -> Bool {
  (if @rest() is some(rest) { @loads.pile.has_nothing_above(rest.high) })
    and if event is some(:captured(_)) {
      @loads.pile.spans(@base(), value) and @loads.pile.size() <= before.loads.pile.size() + 1
    } else {
      @loads.pile.size() <= before.loads.pile.size()
    }
}

// Zeroing

// The scale zeroes by itself just when it's due to, and what it zeroes gives no event.
spec fn Scale.zeroes_just_when_due(self, before: Scale, event: Event?) -> Bool {
  if @was_zeroed(before) {
    @has_just_zeroed() and @loads.unsettled is none and event is not some(:captured(_))
  } else {
    @auto_zero.awaits_start == before.auto_zero.awaits_start
  }
}

// Zeroing still reports a load that had kept up a clear load above the new zero point and the
// container. A lighter one is reported only if the pan is no higher than the old base.
spec fn Scale.reports_through_zeroing(self, before: Scale, event: Event?) -> Bool {
  if @was_zeroed(before) {
    empty = max(@zero, @zero + @container)
    (event is some(:missed(_)))
      == (before.loads.unsettled is some(load)
        and load.is_due_a_report
        and (load.sustained - empty >= @settings.min_change + @settings.tolerance
          or empty <= before.base()))
  }
}

// The wait for recovery begins at a steady, low reading. A jump calls it off, as does any other
// steady reading.
spec fn Scale.times_the_wait_for_recovery(self, before: Scale, time: Duration) -> Bool {
  if not @was_zeroed(before) and @window.summary() is some(now) {
    if @is_steady() and before.zero - now.level > @settings.zero_band {
      @auto_zero.low_since == (before.auto_zero.low_since else time)
    } else if @is_steady() or now.high - now.low >= @settings.min_change {
      @auto_zero.low_since is none
    } else {
      @auto_zero.low_since == before.auto_zero.low_since
    }
  }
}

// However light a container is, a level that's as near to it as to zero isn't taken for drift, or
// zeroed.
spec fn Scale.leaves_the_zero_under_a_container(self, before: Scale) -> Bool {
  if @zero != before.zero and @container != 0 {
    @rest() is some(rest)
      and (rest.level - before.zero).abs() < (rest.level - before.zero - @container).abs()
  }
}

spec fn Scale.can_zero(self) -> Bool {
  @rest() is some(rest) and (rest.level - @settings.zero).abs() <= @settings.zero_limit
}

// Whether the scale had to zero by itself at its latest reading, given its state before that.
internal spec fn Scale.was_zeroed(self, before: Scale) -> Bool {
  @latest is some(latest) and @rest() is some(rest) and before.zeroes_at(latest.time, rest.level)
}

// Whether the scale has to zero by itself, if its next reading is steady with this mean.
spec fn Scale.zeroes_at(self, time: Duration, level: Int) -> Bool {
  if (level - @settings.zero).abs() > @settings.zero_limit { return false }
  if is_halfway(level - @zero, @container) { return false }
  @auto_zero.awaits_start
    or (@settings.recovery_wait is some(wait)
      and level < @zero - @settings.zero_band
      and time - (@auto_zero.low_since else time) >= wait)
}

// Whether the zero point is at the mean, no more zeroing is due, and no capture is remembered. Only
// a container below 0 can make the bare pan count as a load.
spec fn Scale.has_just_zeroed(self) -> Bool {
  @rest() is some(rest)
    and @zero == rest.level
    and not @auto_zero.awaits_start
    and @auto_zero.low_since is none
    and @loads.pile.size() == 0
    and @loads.pile.cover == @base()
    and (@loads.held is none or @container < 0)
}

spec fn is_halfway(net: Int, container: Int) -> Bool {
  0 < container <= 2 * net or 2 * net <= container < 0
}

// Drift of the zero point

// Apart from zeroing, the zero point moves only toward a steady mean that's within the band, and by
// no more than `max_drift` for each interval.
spec fn Scale.follows_only_drift(self, before: Scale, time: Duration) -> Bool {
  if @zero != before.zero and not @was_zeroed(before) {
    @rest() is some(rest)
      and distance(rest.level, before.zero) <= @settings.zero_band
      and distance(rest.level, @zero) < distance(rest.level, before.zero)
      and distance(@zero, before.zero) <= @settings.max_drift * before.intervals_due(time)
  }
}

// Drift is followed at the first steady reading in each interval that has no event. If that didn't
// have to wait, no time is lost between one interval and the next.
spec fn Scale.keeps_up_with_drift(self, before: Scale, time: Duration, event: Event?) -> Bool {
  intervals = before.intervals_due(time)
  if intervals > 0 and event is none and @rest() is some(rest) {
    @pace.followed_at == before.start_of_interval(time)
      and (@was_zeroed(before)
        or @zero == corrected(before.zero, @container, rest.level, intervals, @settings))
  } else {
    @pace.followed_at == before.pace.followed_at and (@was_zeroed(before) or @zero == before.zero)
  }
}

// If this level is in the band, and less than halfway to any container, the zero point that's as
// near to it as the limit and `max_drift` allow.
spec fn corrected(
  zero: Int,
  container: Int,
  level: Int,
  intervals: Int,
  settings: Settings,
) -> Int {
  if (level - zero).abs() > settings.zero_band { return zero }
  if is_halfway(level - zero, container) { return zero }
  lowest = max(zero - settings.max_drift * intervals, settings.zero - settings.zero_limit)
  highest = min(zero + settings.max_drift * intervals, settings.zero + settings.zero_limit)
  min(max(level, lowest), highest)
}

// How many intervals' drift may be followed, if the next reading is at this time.
internal spec fn Scale.intervals_due(self, time: Duration) -> Int {
  claim (result > 0)
    == if @pace.followed_at is some(last) { time - last >= @settings.drift_interval } else { true }

  last = @pace.followed_at else return 1
  if time - last < @settings.drift_interval { return 0 }
  if @is_up_to_date() { (time - last) / @settings.drift_interval } else { 1 }
}

// When the interval began that this time is in, if drift is followed then. No time counts twice,
// and no more than one interval's is from before the latest reading.
spec fn Scale.start_of_interval(self, time: Duration) -> Duration {
  spec interval = @settings.drift_interval.micros()
  spec counted = @intervals_due(time) * interval
  claim if @intervals_due(time) > 0 and not @is_past(time) {
    result <= time
      and (if @pace.followed_at is some(last) { counted <= result.micros() - last.micros() })
      and if @latest is some(latest) {
        counted <= result.micros() - latest.time.micros() + interval
      }
  }

  if @is_up_to_date() and @pace.followed_at is some(last) {
    last + @settings.drift_interval * @intervals_due(time)
  } else {
    time
  }
}

// Whether drift has been followed in the interval that the latest reading is in.
spec fn Scale.is_up_to_date(self) -> Bool {
  @pace.followed_at is some(last)
    and @latest is some(latest)
    and 0s <= latest.time - last < @settings.drift_interval
}
