// Decides when a wobbling measurement has come to rest and captures one value per load, while
// following slow drift of the zero point and bringing a lost one back.
//
// Readings are whole numbers in any one unit, such as milligrams or a converter's counts. The
// package reads no clock, so a recording gives the same answers as the live sensor did.

pub module

must only panic explicitly

import ./parts/drift { Drift }
import ./parts/loads { Loads }
import ./parts/pace { Pace }
import ./parts/presence { Sample }
import ./parts/settings
import ./parts/swings { Swings }
import ./parts/units { Allowance, Reading, distance, toward }
import ./parts/unsettled { EarlierTimes }
import ./parts/weight { is_nearest, rounded }
import ./parts/window { Summary, Window }
import ./parts/zeroing { AutoZero, is_in_range, is_low }

pub type Settings = settings.Settings
pub type Weight = weight.Weight
pub type Value = units.Value
pub type Amount = units.Amount
pub type Step = units.Step
pub type Period = units.Period

// Readings and settings can be this far from 0.
pub const max_value = units.max_value

// Something that a program should act on.
pub type Event = captured(Weight) | missed(Missed)

// A load that was taken off before it settled.
pub data Missed {
  arrived: Duration,
  peak: Weight,  // Its highest reading, which is usually more than its weight.
}

pub type BadReading = out_of_range | out_of_order

BadReading is Shown {
  fn text(self) -> Text {
    match self {
      :out_of_range => "the reading is more than {max_value} from 0"
      :out_of_order => "the reading is older than the one before it"
    }
  }
}

pub data NotSteady {}

NotSteady is Shown {
  fn text(self) -> Text { "the readings aren't steady" }
}

pub type CantZero = unsteady | out_of_range

CantZero is Shown {
  fn text(self) -> Text {
    match self {
      :unsteady => "the readings aren't steady"
      :out_of_range => "the readings are too far from zero"
    }
  }
}

pub type BadCorrection = over_limit | out_of_range

BadCorrection is Shown {
  fn text(self) -> Text {
    match self {
      :over_limit => "the correction is more than zero_limit allows"
      :out_of_range => "the corrected zero point is more than {max_value} from 0"
    }
  }
}

// Where the mean is, compared with the zero point. The first of these that applies is given.
pub type ZeroState =
  | unsteady
  | at_zero  // It's within a quarter of a step.
  | low      // It's more than `zero_band` below, and in range for the zero key.
  | too_low  // It's that low and out of range, as when the pan is missing.
  | off_zero

// The difference between two readings.
pub type Offset = Int where -2 * max_value <= it <= 2 * max_value

// One sensor.
pub type Scale {
  pub readonly settings: Settings,

  // What the sensor is now taken to read with nothing on it.
  pub readonly zero: Value,

  // The container's weight, which is left out of every Weight.
  pub readonly container: Offset = 0,

  // The laws read these. The package's users can't.
  internal readonly latest: Reading? = none,
  internal readonly earlier_times: EarlierTimes = EarlierTimes(),
  internal readonly window: Window,
  internal readonly loads: Loads,
  internal readonly auto_zero: AutoZero,
  internal readonly pace: Pace = Pace(),

  swings: Swings,
}
  claim distance(@zero, @settings.zero) <= @settings.zero_limit
  claim if @auto_zero.awaits_start { @settings.zero_at_start }
  claim @window.length == @settings.window
  claim @loads.pile.is_spaced(@settings)
  claim if @loads.creep.is_creeping() or @loads.drift is not none { @window.is_full() }
  claim if @latest is some(latest) {
    @window.ends_with(latest.value)
      and @window.has_nothing_after(latest.time)
      and @loads.has_nothing_after(latest.time, @settings)
  } else {
    @window.is_empty() and @loads.presence.run is none and @loads.unsettled is none
  }

pub fn Scale.new(settings: Settings) -> Scale {
  claim result.auto_zero.awaits_start == settings.zero_at_start
  claim result.auto_zero.low_since is none

  Scale.starting_at(settings.zero, settings)
}

// A new scale that starts from what an earlier one's `correction()` gave. That counts toward
// `zero_limit`, so it's refused if it's over that, as it may be if the limit has been lowered.
pub fn Scale.with_correction(settings: Settings, correction: Int) -> Scale fails BadCorrection {
  spec is_over_limit = correction.abs() > settings.zero_limit
  claim fails == (is_over_limit or (settings.zero + correction).abs() > max_value)
  claim (fails :over_limit) == is_over_limit
  claim if succeeds {
    result.settings == settings and result.correction() == correction
  }

  // Apart from its range, it's just the scale that you'd get by giving the sum as `zero`.
  claim if succeeds {
    identical(result, Scale { ..Scale(Settings { ..settings, zero: result.zero }), settings })
  }

  // Starting from a correction of 0 is the same as starting from none.
  claim if correction == 0 { succeeds and identical(result, Scale(settings)) }

  if not (-settings.zero_limit <= correction <= settings.zero_limit) { fail :over_limit }
  zero = Value.of(settings.zero + correction) else fail :out_of_range
  Scale.starting_at(zero, settings)
}

fn Scale.starting_at(zero: Value, settings: Settings) -> Scale {
  proved require distance(zero, settings.zero) <= settings.zero_limit

  Scale {
    settings,
    zero,
    window: Window(settings.window),
    swings: Swings(zero),
    loads: Loads(zero),
    auto_zero: AutoZero(settings),
  }
}

// Takes the next reading. Its time counts from any start that you like, and may equal the last.
pub fn Scale.feed(edit self, time: Duration, value: Int) -> Event? fails BadReading {
  spec is_late = old @latest is some(latest) and time < latest.time
  claim fails == (value < -max_value or value > max_value or is_late)
  claim if succeeds {
    @latest is some(latest) and latest.time == time and latest.value == value
  }

  claim if fails { identical(self, old self) }
  claim @container == old @container
  claim if succeeds and result is some(:captured(captured)) {
    @is_steady() and captured == @weight() and captured.steps >= 1
  }

  // Nothing is captured that weighs less than the lightest load.
  claim if succeeds and result is some(:captured(_)) {
    @rest() is some(rest) and rest.level - @zero - @container >= @settings.min_change
  }

  // The scale zeroes by itself just when it's due to, and what it zeroes gives no event.
  claim if succeeds and @was_zeroed(old self) {
    @has_just_zeroed() and @loads.unsettled is none and result is not some(:captured(_))
  } else {
    @auto_zero.awaits_start == old @auto_zero.awaits_start
  }

  // Zeroing still reports a load that had kept up a clear load above the new zero point and the
  // container. A lighter one is reported only if the pan is no higher than the old base.
  claim if succeeds and @was_zeroed(old self) {
    empty = max(@zero, @zero + @container)
    (result is some(:missed(_)))
      == (old @loads.unsettled is some(load)
        and load.is_due_a_report
        and (load.sustained - empty >= @settings.min_change + @settings.tolerance
          or empty <= (old self).base()))
  }

  // A load that's reported has shown a clear load, and then fallen to empty or come to rest.
  spec net = value - (old self).base()
  claim if succeeds and @loads.unsettled is not none {
    result is none
      and (old @loads.unsettled is not none or net - @settings.tolerance >= @settings.min_change)
  }

  claim if succeeds and (result is some(:missed(_)) or @loads.has_seen_unsettled_fall()) {
    old @loads.unsettled is some(load)
      and ((old @loads).has_seen_unsettled_fall() or net < @settings.min_change or @is_steady())
      and if result is some(:missed(missed)) { missed.arrived == load.since }
  }

  // Nothing that had arrived by an event can be reported after it.
  claim every done: Duration? {
    if succeeds and old @latest?.time != time and (old self).is_done_with_loads_until(done) {
      match result {
        some(:captured(_)) => @is_done_with_loads_until(time)
        some(:missed(missed)) => @is_done_with_loads_until(missed.arrived)
        none => @is_done_with_loads_until(done)
      }
    }
  }

  // The wait for recovery begins at a steady, low reading. A jump calls it off, as does any other
  // steady reading.
  claim if succeeds and not @was_zeroed(old self) and @window.summary() is some(now) {
    if @is_steady() and old @zero - now.level > @settings.zero_band {
      @auto_zero.low_since == (old @auto_zero.low_since else time)
    } else if @is_steady() or now.high - now.low >= @settings.min_change {
      @auto_zero.low_since is none
    } else {
      @auto_zero.low_since == old @auto_zero.low_since
    }
  }

  // A load that comes to rest on an empty sensor is captured, and so is one on a captured load that
  // isn't creeping. The exceptions are an earlier capture's drift, and a load that may have been
  // captured before, and that a lighter container uncovered while it swung.
  spec base = (old @loads.pile).hidden_up_to((old self).base())
  claim if succeeds
      and not @was_zeroed(old self)
      and @rest() is some(rest)
      and (if old @loads.held is some(held) {
        not (old @loads.creep).is_creeping() and rest.low - held >= @settings.min_change
      })
      and min(value, rest.level) - base >= @settings.min_change {
    result is some(:captured(_)) or (old @loads.drift is not none and @loads.is_drifting())
  }

  // Drift is watched for only from a capture that's at rest, and only until there's a jump.
  claim if succeeds and @loads.drift is not none {
    not @has_jumped()
      and (old @loads.drift is not none
        or (@is_steady() and (old @loads.held is not none or result is some(:captured(_)))))
  }

  // The watch begins afresh with each capture.
  claim if succeeds and result is some(:captured(_)) and @settings.max_drift > 0 {
    @latest is some(latest)
      and @rest() is some(rest)
      and @loads.drift == Drift(latest, rest, @base(), @settings)
  }

  // A reading that drift explains isn't captured, unless the load may have changed or left.
  claim if succeeds
      and not @was_zeroed(old self)
      and not @has_jumped()
      and old @loads.drift is some(before)
      and @settings.drift_interval > 0s
      and before.expects(time, value, @settings)
      and (if @rest() is some(rest) {
        rest.level - min(before.above, (old self).base()) >= @settings.min_change
      }) {
    result is not some(:captured(_))
      and @loads.drift is some(drift)
      and drift.follows_from(before, time, value)
  }

  // It remembers the last window that was just drift, and the readings since.
  claim if succeeds and @loads.drift is some(drift) and @window.summary() is some(now) {
    if drift.explains_latest {
      drift.low == now.low and drift.high == now.high
    } else {
      old @loads.drift is some(before)
        and drift.low == min(before.low, value)
        and drift.high == max(before.high, value)
    }
  }

  // What's uncovered is known by the end of the swing.
  claim if succeeds and @is_steady() { not @loads.pile.is_uncovering((old self).base()) }

  // A reading that's within the tolerance of a captured load neither captures it nor lets it go,
  // unless the load has drifted away from there.
  claim if succeeds
      and not @was_zeroed(old self)
      and old @loads.held is some(held)
      and (if old @loads.drift is some(drift) {
        drift.low - @settings.tolerance <= value <= drift.high + @settings.tolerance
      })
      and (held - value).abs() <= @settings.tolerance {
    @loads.held is not none and result is not some(:captured(_))
  }

  claim every low: Int {
    high = low + @settings.tolerance
    if succeeds
        and not @was_zeroed(old self)
        and (old self).holds_between(low, high)
        and low <= value <= high {
      @holds_between(low, high) and result is not some(:captured(_))
    }
  }

  // A pan that's at rest and empty lets go of its load, unless noise could be all that has changed.
  claim if succeeds and @is_steady() and value - (old self).base() < @settings.min_change {
    @loads.unsettled is none and @loads.holds_nothing_but(value, @settings)
  }

  // What's captured is remembered, nothing else takes memory, and nothing that's remembered is
  // above a pan at rest.
  claim if succeeds and result is some(:captured(_)) {
    @loads.pile.spans(@base(), value) and @loads.pile.size() <= (old @loads.pile).size() + 1
  } else {
    @loads.pile.size() <= (old @loads.pile).size()
  }

  claim if succeeds and @rest() is some(rest) { @loads.pile.has_nothing_above(rest.high) }

  // A box that would be known still would, unless the pan has rested or drifted away from it.
  claim every bottom: Int {
    every low: Int {
      high = low + @settings.tolerance
      if succeeds
          and not @was_zeroed(old self)
          and (old @loads).remembers(bottom, low)
          and (old @loads).would_know(low, high)
          and min(value, low) - bottom >= @settings.min_change
          and ((old self).base() >= low or net >= @settings.min_change)
          and (if @is_steady() { low <= value <= high })
          and (if @loads.is_drifting() and @window.summary() is some(now) {
            now.low <= high and low <= now.high
          }) {
        @loads.would_know(low, high) and result is not some(:captured(_))
      }
    }
  }

  // What a container may have hidden is settled at rest.
  claim if succeeds and not @was_zeroed(old self) {
    @loads.pile.cover
      == if @is_steady() {
        (old self).base()
      } else {
        max(old @loads.pile.cover, (old self).base())
      }
  }

  claim if succeeds and Value.of(value) is some(added) {
    identical(@window, (old @window).after(time, added))
  }

  // Two readings in a row share a window.
  claim if succeeds and old @latest is some(last) and @window.summary() is some(now) {
    now.low <= min(last.value, value) and max(last.value, value) <= now.high
  }

  // A captured load is followed only while it's steady, and only toward the reading. But a jump
  // finds it where it had drifted to.
  claim if succeeds and @has_jumped() and old @loads.drift is some(drift) {
    if @loads.held is some(held) {
      held == (old @loads.held else drift.low).clamp(drift.low, drift.high)
    }
  } else {
    (@is_steady() or @loads.held is none or @loads.held == old @loads.held)
      and if @loads.held is some(held) and held != value {
        old @loads.held is some(before) and min(before, value) <= held <= max(before, value)
      }
  }

  claim if succeeds and @window.summary() is some(now) {
    @loads.creep.follows_from(old @loads.creep, time, now, @is_steady(), @settings)
  } else {
    identical(@loads.creep, old @loads.creep)
  }

  // Creep goes on, with no capture, until the readings jump or stand still, or the load may be
  // gone.
  claim if succeeds
      and old @loads.creep.phase is :creeping(above)
      and (not @was_zeroed(old self) or @base() <= above)
      and (old self).is_creeping_above(above)
      and (old self).base() <= above <= value - @settings.min_change
      and @window.summary() is some(now)
      and now.high - now.low < @settings.min_change
      and @loads.creep.phase != :still {
    @is_creeping_above(above) and result is not some(:captured(_))
  }

  // Creep begins with a capture, unless the readings have stood still, and in no other way.
  claim if succeeds and result is some(:captured(_)) and @loads.creep.phase != :still {
    @is_creeping_above(@base())
  }

  claim if succeeds and @loads.creep.phase is :creeping(above) {
    if result is some(:captured(_)) {
      above == @base()
    } else {
      old @loads.creep.phase == :creeping(above)
    }
  }

  spec intervals = (old self).intervals_due(time)
  claim if @zero != old @zero and not @was_zeroed(old self) {
    @rest() is some(rest)
      and distance(rest.level, old @zero) <= @settings.zero_band
      and distance(rest.level, @zero) < distance(rest.level, old @zero)
      and distance(@zero, old @zero) <= @settings.max_drift * intervals
  }

  // However light a container is, a level that's as near to it as to zero isn't taken for drift,
  // or zeroed.
  claim if @zero != old @zero and @container != 0 {
    @rest() is some(rest)
      and (rest.level - old @zero).abs() < (rest.level - old @zero - @container).abs()
  }

  // Drift is followed at the first steady reading in each interval that has no event. If that
  // didn't have to wait, no time is lost between one interval and the next.
  claim if intervals > 0 and succeeds and result is none and @rest() is some(rest) {
    @pace.followed_at == (old self).start_of_interval(time)
      and (@was_zeroed(old self)
        or @zero == corrected(old @zero, @container, rest.level, intervals, @settings))
  } else {
    @pace.followed_at == old @pace.followed_at and (@was_zeroed(old self) or @zero == old @zero)
  }

  reading = Reading { time, value: Value.of(value) else fail :out_of_range }
  if @is_past(time) { fail :out_of_order }

  previous = @latest?.time else time
  @earlier_times.add(previous, time)
  @latest = reading
  @window.add(time, reading.value)
  swing = @swings.add(reading, @settings.tolerance)

  summary = @window.summary()
  sample = Sample { reading, zero: @zero, base: @base(), rest: @if_steady(summary), swing }

  if summary is some(window) {
    @loads.follow(sample, window, @settings)
    @auto_zero.watch(sample, window, @settings)
  }

  found = if sample.rest is some(rest) and @should_zero(time, rest) {
    @zero_at(rest, @container)
    @loads.give_up_unsettled()
  } else {
    @loads.watch(sample, @window, @earlier_times, @settings)
  }

  // These steps keep the proof quick.
  prove @rest() == sample.rest
  prove if found is some(:settled(rest)) { sample.rest?.level == rest.level }

  if found is none
      and sample.rest is some(rest)
      and @pace.take_allowance(previous, time, @settings) is some(most) {
    @loads.keep_pace(reading.value, rest, most, @settings)
    @correct_zero(rest, most)
  }

  match try found {
    :settled(rest) => :captured(@weight_of(rest.level))
    :left_early(load) => :missed(Missed { arrived: load.since, peak: @weight_of(load.peak) })
  }
}

// Whether the spread and the slope of the latest readings are both small.
pub fn Scale.is_steady(self) -> Bool { @rest() is not none }

// What a display should show: the mean of the window while it's steady, and otherwise the latest
// reading. It's none before the first reading.
pub fn Scale.weight(self) -> Weight? {
  claim if @rest() is some(rest) {
    result is some(shown) and is_nearest(shown, rest.level - @zero - @container, @settings.step)
  }

  @weight_of(@rest()?.level else try @latest?.value)
}

// How far the zero point has been moved from the one in the settings. If this reaches `zero_limit`,
// the sensor needs cleaning or calibrating. Save it to give to `with_correction` after a restart.
pub fn Scale.correction(self) -> Int {
  claim @settings.zero + result == @zero and result.abs() <= @settings.zero_limit

  @zero - @settings.zero
}

// What a display's lamps should show. The container makes no difference.
pub fn Scale.zero_state(self) -> ZeroState {
  claim (result == :unsteady) == not @is_steady()

  // A scale that's at zero shows 0, unless it has a container.
  claim if result == :at_zero and @container == 0 { @weight() is some(shown) and shown.steps == 0 }

  claim if @rest() is some(rest) {
    is_at_zero = -@settings.step <= 4 * (rest.level - @zero) <= @settings.step
    is_below = not is_at_zero and rest.level < @zero - @settings.zero_band
    (result == :at_zero) == is_at_zero
      and (result == :low) == (is_below and @can_zero())
      and (result == :too_low) == (is_below and not @can_zero())
  }

  rest = @rest() else return :unsteady
  if 4 * distance(rest.level, @zero) <= @settings.step { return :at_zero }
  if not is_low(rest, @zero, @settings) { return :off_zero }
  if is_in_range(rest, @settings) { :low } else { :too_low }
}

// Takes whatever is on the sensor as the container, so that the display shows 0. On a bare sensor,
// it clears the container instead, and leaves any drift to be corrected as usual, if the settings
// allow.
pub fn Scale.tare(edit self) fails NotSteady {
  claim fails == not (old self).is_steady()
  claim if succeeds {
    not @auto_zero.awaits_start and @auto_zero.low_since == old @auto_zero.low_since
  }

  claim if fails { identical(self, old self) }
  claim @zero == old @zero
  claim identical(@window, old @window) and @loads.pile.size() == (old @loads.pile).size()
  claim if succeeds {
    @rest() is some(rest)
      and @rest() == (old self).rest()
      and (@container == 0 or @container == rest.level - @zero)
  }

  // No part of a container is left on the display.
  claim if succeeds and @container != 0 { @weight() is some(shown) and shown.steps == 0 }

  // Nor is anything left that the zero point can't be moved to take off.
  claim if succeeds and (@settings.max_drift == 0 or @settings.zero_limit == 0) {
    @weight() is some(shown) and shown.steps == 0
  }

  // The container is cleared for drift alone, and only if correcting that will bring the display
  // to 0.
  claim if succeeds and @rest() is some(rest) {
    (@container == 0)
      == if @settings.max_drift == 0 {
        2 * (rest.level - @zero).abs() < @settings.step
      } else {
        distance(rest.level, @zero) <= @settings.zero_band
          and 2 * ((rest.level - @settings.zero).abs() - @settings.zero_limit) < @settings.step
      }
  }

  rest = @rest() else fail NotSteady {}
  @set_container(if @will_show_zero(rest) { 0 } else { rest.level - @zero })
  @auto_zero.call_off_start()
}

// Whether this level would show as 0 with no container, once any drift had been corrected.
fn Scale.will_show_zero(self, rest: Summary) -> Bool {
  if @settings.max_drift == 0 { return 2 * distance(rest.level, @zero) < @settings.step }

  past_limit = distance(rest.level, @settings.zero) - @settings.zero_limit
  @is_near_zero(rest) and 2 * past_limit < @settings.step
}

// Sets a container whose weight is known, or clears it with 0. It needn't be on the sensor yet.
pub fn Scale.set_container(edit self, container: Offset) {
  claim @container == container and @zero == old @zero and identical(@auto_zero, old @auto_zero)
  claim identical(@window, old @window) and @loads.pile.size() == (old @loads.pile).size()

  // An unsettled load is still due a report, unless the container is heavier than before and the
  // load hasn't kept up a clear load above it.
  claim if old @loads.unsettled is some(load) and container > old @container {
    is_clear = load.sustained - @zero - container >= @settings.min_change + @settings.tolerance
    @loads.unsettled == if is_clear { load } else { none }
  } else {
    @loads.unsettled == old @loads.unsettled
  }

  // What's swinging on the sensor may be this container, which would now seem to have been taken
  // off.
  if container > @container { @loads.forget_unsettled_under(@zero + container, @settings) }
  @container = container

  // This can't wait for the next reading, by which something else may have come or gone.
  if @rest() is some(rest) and @latest is some(latest) {
    _ = @loads.uncover(latest.value, rest, @base(), @settings)
  }
}

// The zero key. Takes whatever is on the sensor as bare pan, and clears the container. The mean has
// to be in range, which is within `zero_limit` of the zero in the settings.
pub fn Scale.set_zero(edit self) fails CantZero {
  claim succeeds == (old self).can_zero()
  claim (fails :unsteady) == not (old self).is_steady()
  claim if fails { identical(self, old self) } else { @has_just_zeroed() and @container == 0 }
  claim identical(@window, old @window)
  claim if old @loads.unsettled is some(load)
      and load.sustained - @zero >= @settings.min_change + @settings.tolerance {
    @loads.unsettled == load
  }

  rest = @rest() else fail :unsteady
  if not is_in_range(rest, @settings) { fail :out_of_range }
  @zero_at(rest, container: 0)
}

fn Scale.should_zero(self, time: Duration, rest: Summary) -> Bool {
  @auto_zero.is_due(time, @settings) and is_in_range(rest, @settings) and not @is_container(rest)
}

fn Scale.zero_at(edit self, rest: Summary, container: Offset) {
  proved require is_in_range(rest, @settings)

  latest = @latest else panic("a steady scale has had a reading")

  // An unsettled load may be just what's zeroed, which would now seem to have been taken off.
  empty = rest.level + max(container, 0)
  if empty > @base() { @loads.forget_unsettled_under(empty, @settings) }

  @zero = rest.level
  @container = container
  @loads.take_as_bare(latest.value, rest, @base(), @settings)
  @auto_zero.call_off_both()
}

// Moves the zero point toward a bare pan's mean, by no more than `most`.
fn Scale.correct_zero(edit self, rest: Summary, most: Allowance) {
  // A container may be light enough to lie inside the band.
  if @is_near_zero(rest) and not @is_container(rest) {
    allowed = toward(@settings.zero, rest.level, @settings.zero_limit)
    @zero = toward(@zero, allowed, most)
  }
}

fn Scale.is_near_zero(self, rest: Summary) -> Bool {
  distance(rest.level, @zero) <= @settings.zero_band
}

// Whether the mean is at least halfway from the zero point to a container.
fn Scale.is_container(self, rest: Summary) -> Bool {
  @container != 0 and (rest.level - @base()).abs() <= distance(rest.level, @zero)
}

fn Scale.is_past(self, time: Duration) -> Bool { @latest is some(latest) and time < latest.time }

// The window's summary, if it's steady.
internal fn Scale.rest(self) -> Summary? { @if_steady(@window.summary()) }

fn Scale.if_steady(self, window: Summary?) -> Summary? {
  summary = try window
  is_small =
    summary.high - summary.low <= @settings.tolerance and summary.slope <= @settings.max_slope
  if is_small { summary } else { none }
}

fn Scale.base(self) -> units.Base { @zero + @container }

fn Scale.weight_of(self, value: Value) -> Weight { rounded(value - @base(), @settings.step) }

// How many intervals' drift may be followed, if the next reading is at this time.
internal spec fn Scale.intervals_due(self, time: Duration) -> Int {
  claim (result > 0)
    == if @pace.followed_at is some(last) { time - last >= @settings.drift_interval } else { true }

  last = @pace.followed_at else return 1
  if time - last < @settings.drift_interval { return 0 }
  if @is_up_to_date() { (time - last) / @settings.drift_interval } else { 1 }
}

// When the interval began that this time is in, if drift is followed then. No time counts twice,
// and no more than one interval's is from before the latest reading.
spec fn Scale.start_of_interval(self, time: Duration) -> Duration {
  spec interval = @settings.drift_interval.micros()
  spec counted = @intervals_due(time) * interval
  claim if @intervals_due(time) > 0 and not @is_past(time) {
    result <= time
      and (if @pace.followed_at is some(last) { counted <= result.micros() - last.micros() })
      and if @latest is some(latest) {
        counted <= result.micros() - latest.time.micros() + interval
      }
  }

  if @is_up_to_date() and @pace.followed_at is some(last) {
    last + @settings.drift_interval * @intervals_due(time)
  } else {
    time
  }
}

// Whether drift has been followed in the interval that the latest reading is in.
spec fn Scale.is_up_to_date(self) -> Bool {
  @pace.followed_at is some(last)
    and @latest is some(latest)
    and 0s <= latest.time - last < @settings.drift_interval
}

spec fn Scale.has_jumped(self) -> Bool {
  @window.summary() is some(now) and now.high - now.low >= @settings.min_change
}

spec fn Scale.can_zero(self) -> Bool {
  @rest() is some(rest) and (rest.level - @settings.zero).abs() <= @settings.zero_limit
}

// Whether the scale had to zero by itself at its latest reading, given its state before that.
internal spec fn Scale.was_zeroed(self, before: Scale) -> Bool {
  @latest is some(latest) and @rest() is some(rest) and before.zeroes_at(latest.time, rest.level)
}

// Whether the scale has to zero by itself, if its next reading is steady with this mean.
spec fn Scale.zeroes_at(self, time: Duration, level: Int) -> Bool {
  if (level - @settings.zero).abs() > @settings.zero_limit { return false }
  if is_halfway(level - @zero, @container) { return false }
  @auto_zero.awaits_start
    or (@settings.recovery_wait is some(wait)
      and level < @zero - @settings.zero_band
      and time - (@auto_zero.low_since else time) >= wait)
}

// Whether the zero point is at the mean, no more zeroing is due, and no capture is remembered. Only
// a container below 0 can make the bare pan count as a load.
spec fn Scale.has_just_zeroed(self) -> Bool {
  @rest() is some(rest)
    and @zero == rest.level
    and not @auto_zero.awaits_start
    and @auto_zero.low_since is none
    and @loads.pile.size() == 0
    and @loads.pile.cover == @base()
    and (@loads.held is none or @container < 0)
}

spec fn is_halfway(net: Int, container: Int) -> Bool {
  0 < container <= 2 * net or 2 * net <= container < 0
}

// If this level is in the band, and less than halfway to any container, the zero point that's as
// near to it as the limit and `max_drift` allow.
spec fn corrected(
  zero: Int,
  container: Int,
  level: Int,
  intervals: Int,
  settings: Settings,
) -> Int {
  if (level - zero).abs() > settings.zero_band { return zero }
  if is_halfway(level - zero, container) { return zero }
  lowest = max(zero - settings.max_drift * intervals, settings.zero - settings.zero_limit)
  highest = min(zero + settings.max_drift * intervals, settings.zero + settings.zero_limit)
  min(max(level, lowest), highest)
}

// Whether the load that was captured last is still there, and it and the latest reading are between
// these.
internal spec fn Scale.holds_between(self, low: Int, high: Int) -> Bool {
  @loads.held is some(held)
    and low <= held <= high
    and @latest is some(latest)
    and low <= latest.value <= high
    and if @loads.drift is some(drift) { drift.low <= latest.value <= drift.high }
}

// Whether a load that was captured above this base is creeping, and still reads as a load.
internal spec fn Scale.is_creeping_above(self, base: Int) -> Bool {
  @loads.creep.phase is :creeping(captured_above)
    and captured_above == base
    and @holds_between(base + @settings.min_change, max_value)
}

internal spec fn Scale.is_done_with_loads_until(self, done: Duration?) -> Bool {
  latest = @latest else return done is none
  (if done is some(time) { time <= latest.time })
    and (if @loads.presence.run is some(run) { run.low <= latest.value })
    and (if @loads.drift is some(drift) { latest.value <= drift.high })
    and @loads.is_done_until(done)
}
