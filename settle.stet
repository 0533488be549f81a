// Decides when a wobbling measurement has come to rest and captures one value per load, while
// following slow drift of the zero point and bringing a lost one back.
//
// Readings are whole numbers in any one unit, such as milligrams or a converter's counts. The
// package reads no clock, so a recording gives the same answers as the live sensor did.

pub module

must only panic explicitly

part claims/facts
part claims/promises

import ./parts/drift { Drift }
import ./parts/loads { Loads }
import ./parts/pace { Pace }
import ./parts/presence { Sample }
import ./parts/settings
import ./parts/swings { Swings }
import ./parts/units { Allowance, Reading, distance, toward }
import ./parts/unsettled { EarlierTimes }
import ./parts/weight { is_nearest, rounded }
import ./parts/window { Summary, Window }
import ./parts/zeroing { AutoZero, is_in_range, is_low }

pub type Settings = settings.Settings
pub type Weight = weight.Weight
pub type Value = units.Value
pub type Amount = units.Amount
pub type Step = units.Step
pub type Period = units.Period

// Readings and settings can be this far from 0.
pub const max_value = units.max_value

// Something that a program should act on.
pub type Event = captured(Weight) | missed(Missed)

// A load that was taken off before it settled.
pub data Missed {
  arrived: Duration,
  peak: Weight,  // Its highest reading, which is usually more than its weight.
}

pub type BadReading = out_of_range | out_of_order

BadReading is Shown {
  fn text(self) -> Text {
    match self {
      :out_of_range => "the reading is more than {max_value} from 0"
      :out_of_order => "the reading is older than the one before it"
    }
  }
}

pub data NotSteady {}

NotSteady is Shown {
  fn text(self) -> Text { "the readings aren't steady" }
}

pub type CantZero = unsteady | out_of_range

CantZero is Shown {
  fn text(self) -> Text {
    match self {
      :unsteady => "the readings aren't steady"
      :out_of_range => "the readings are too far from zero"
    }
  }
}

pub type BadCorrection = over_limit | out_of_range

BadCorrection is Shown {
  fn text(self) -> Text {
    match self {
      :over_limit => "the correction is more than zero_limit allows"
      :out_of_range => "the corrected zero point is more than {max_value} from 0"
    }
  }
}

// Where the mean is, compared with the zero point. The first of these that applies is given.
pub type ZeroState =
  | unsteady
  | at_zero  // It's within a quarter of a step.
  | low      // It's more than `zero_band` below, and in range for the zero key.
  | too_low  // It's that low and out of range, as when the pan is missing.
  | off_zero

// The difference between two readings.
pub type Offset = Int where -2 * max_value <= it <= 2 * max_value

// One sensor.
pub type Scale {
  pub readonly settings: Settings,

  // What the sensor is now taken to read with nothing on it.
  pub readonly zero: Value,

  // The container's weight, which is left out of every Weight.
  pub readonly container: Offset = 0,

  // The laws read these. The package's users can't.
  internal readonly latest: Reading? = none,
  internal readonly earlier_times: EarlierTimes = EarlierTimes(),
  internal readonly window: Window,
  internal readonly loads: Loads,
  internal readonly auto_zero: AutoZero,
  internal readonly pace: Pace = Pace(),

  swings: Swings,
}
  claim distance(@zero, @settings.zero) <= @settings.zero_limit
  claim if @auto_zero.awaits_start { @settings.zero_at_start }
  claim @window.length == @settings.window
  claim @loads.pile.is_spaced(@settings)
  claim if @loads.creep.is_creeping() or @loads.drift is not none { @window.is_full() }
  claim if @latest is some(latest) {
    @window.ends_with(latest.value)
      and @window.has_nothing_after(latest.time)
      and @loads.has_nothing_after(latest.time, @settings)
  } else {
    @window.is_empty() and @loads.presence.run is none and @loads.unsettled is none
  }

pub fn Scale.new(settings: Settings) -> Scale {
  claim result.auto_zero.awaits_start == settings.zero_at_start
  claim result.auto_zero.low_since is none

  Scale.starting_at(settings.zero, settings)
}

// A new scale that starts from what an earlier one's `correction()` gave. That counts toward
// `zero_limit`, so it's refused if it's over that, as it may be if the limit has been lowered.
pub fn Scale.with_correction(settings: Settings, correction: Int) -> Scale fails BadCorrection {
  spec is_over_limit = correction.abs() > settings.zero_limit
  claim fails == (is_over_limit or (settings.zero + correction).abs() > max_value)
  claim (fails :over_limit) == is_over_limit
  claim if succeeds {
    result.settings == settings and result.correction() == correction
  }

  // Apart from its range, it's just the scale that you'd get by giving the sum as `zero`.
  claim if succeeds {
    identical(result, Scale { ..Scale(Settings { ..settings, zero: result.zero }), settings })
  }

  // Starting from a correction of 0 is the same as starting from none.
  claim if correction == 0 { succeeds and identical(result, Scale(settings)) }

  if not (-settings.zero_limit <= correction <= settings.zero_limit) { fail :over_limit }
  zero = Value.of(settings.zero + correction) else fail :out_of_range
  Scale.starting_at(zero, settings)
}

fn Scale.starting_at(zero: Value, settings: Settings) -> Scale {
  proved require distance(zero, settings.zero) <= settings.zero_limit

  Scale {
    settings,
    zero,
    window: Window(settings.window),
    swings: Swings(zero),
    loads: Loads(zero),
    auto_zero: AutoZero(settings),
  }
}

// Takes the next reading. Its time counts from any start that you like, and may equal the last.
pub fn Scale.feed(edit self, time: Duration, value: Int) -> Event? fails BadReading {
  // These are promises to users. claims/promises.stet spells out those that have a name.
  spec is_late = old @latest is some(latest) and time < latest.time
  claim fails == (value < -max_value or value > max_value or is_late)
  claim if fails { identical(self, old self) }
  claim @container == old @container

  claim if succeeds and result is some(:captured(captured)) { @is_a_true_capture(captured) }
  claim if succeeds { @captures_a_steady_load(old self, value, result) }
  claim if succeeds { @lets_go_when_empty(old self, value) }
  claim if succeeds { @remembers_only_captures(old self, value, result) }

  claim if succeeds { @zeroes_just_when_due(old self, result) }
  claim if succeeds { @reports_through_zeroing(old self, result) }
  claim if succeeds { @times_the_wait_for_recovery(old self, time) }
  claim if succeeds { @leaves_the_zero_under_a_container(old self) }
  claim if succeeds { @follows_only_drift(old self, time) }
  claim if succeeds { @keeps_up_with_drift(old self, time, result) }

  // These are only facts that the laws build on. They're in claims/facts.stet.
  claim if succeeds { @has_reading_facts(old self, time, value) }
  claim if succeeds { @has_holding_facts(old self, value, result) }
  claim if succeeds { @has_creep_facts(old self, time, value, result) }
  claim if succeeds { @has_drift_facts(old self, time, value, result) }
  claim if succeeds { @has_container_facts(old self, value, result) }
  claim if succeeds { @has_report_facts(old self, time, value, result) }

  reading = Reading { time, value: Value.of(value) else fail :out_of_range }
  if @is_past(time) { fail :out_of_order }

  previous = @latest?.time else time
  @earlier_times.add(previous, time)
  @latest = reading
  @window.add(time, reading.value)
  swing = @swings.add(reading, @settings.tolerance)

  summary = @window.summary()
  sample = Sample { reading, zero: @zero, base: @base(), rest: @if_steady(summary), swing }

  if summary is some(window) {
    @loads.follow(sample, window, @settings)
    @auto_zero.watch(sample, window, @settings)
  }

  found = if sample.rest is some(rest) and @should_zero(time, rest) {
    @zero_at(rest, @container)
    @loads.give_up_unsettled()
  } else {
    @loads.watch(sample, @window, @earlier_times, @settings)
  }

  // This step keeps the proof quick.
  prove @rest() == sample.rest

  // Drift is followed last, so that it never changes the weight in an event.
  if found is none
      and sample.rest is some(rest)
      and @pace.take_allowance(previous, time, @settings) is some(most) {
    @loads.keep_pace(reading.value, rest, most, @settings)
    @correct_zero(rest, most)
  }

  match try found {
    :settled(rest) => :captured(@weight_of(rest.level))
    :left_early(load) => :missed(Missed { arrived: load.since, peak: @weight_of(load.peak) })
  }
}

// Whether the spread and the slope of the latest readings are both small.
pub fn Scale.is_steady(self) -> Bool { @rest() is not none }

// What a display should show: the mean of the window while it's steady, and otherwise the latest
// reading. It's none before the first reading.
pub fn Scale.weight(self) -> Weight? {
  claim if @rest() is some(rest) {
    result is some(shown) and is_nearest(shown, rest.level - @zero - @container, @settings.step)
  }

  @weight_of(@rest()?.level else try @latest?.value)
}

// How far the zero point has been moved from the one in the settings. If this reaches `zero_limit`,
// the sensor needs cleaning or calibrating. Save it to give to `with_correction` after a restart.
pub fn Scale.correction(self) -> Int {
  claim @settings.zero + result == @zero and result.abs() <= @settings.zero_limit

  @zero - @settings.zero
}

// What a display's lamps should show. The container makes no difference.
pub fn Scale.zero_state(self) -> ZeroState {
  claim (result == :unsteady) == not @is_steady()

  // A scale that's at zero shows 0, unless it has a container.
  claim if result == :at_zero and @container == 0 { @weight() is some(shown) and shown.steps == 0 }

  claim if @rest() is some(rest) {
    is_at_zero = -@settings.step <= 4 * (rest.level - @zero) <= @settings.step
    is_below = not is_at_zero and rest.level < @zero - @settings.zero_band
    (result == :at_zero) == is_at_zero
      and (result == :low) == (is_below and @can_zero())
      and (result == :too_low) == (is_below and not @can_zero())
  }

  rest = @rest() else return :unsteady
  if 4 * distance(rest.level, @zero) <= @settings.step { return :at_zero }
  if not is_low(rest, @zero, @settings) { return :off_zero }
  if is_in_range(rest, @settings) { :low } else { :too_low }
}

// Takes whatever is on the sensor as the container, so that the display shows 0. On a bare sensor,
// it clears the container instead, and leaves any drift to be corrected as usual, if the settings
// allow.
pub fn Scale.tare(edit self) fails NotSteady {
  claim fails == not (old self).is_steady()
  claim if succeeds {
    not @auto_zero.awaits_start and @auto_zero.low_since == old @auto_zero.low_since
  }

  claim if fails { identical(self, old self) }
  claim @zero == old @zero
  claim identical(@window, old @window) and @loads.pile.size() == (old @loads.pile).size()
  claim if succeeds {
    @rest() is some(rest)
      and @rest() == (old self).rest()
      and (@container == 0 or @container == rest.level - @zero)
  }

  // No part of a container is left on the display.
  claim if succeeds and @container != 0 { @weight() is some(shown) and shown.steps == 0 }

  // Nor is anything left that the zero point can't be moved to take off.
  claim if succeeds and (@settings.max_drift == 0 or @settings.zero_limit == 0) {
    @weight() is some(shown) and shown.steps == 0
  }

  // The container is cleared for drift alone, and only if correcting that will bring the display
  // to 0.
  claim if succeeds and @rest() is some(rest) {
    (@container == 0)
      == if @settings.max_drift == 0 {
        2 * (rest.level - @zero).abs() < @settings.step
      } else {
        distance(rest.level, @zero) <= @settings.zero_band
          and 2 * ((rest.level - @settings.zero).abs() - @settings.zero_limit) < @settings.step
      }
  }

  rest = @rest() else fail NotSteady {}
  @set_container(if @will_show_zero(rest) { 0 } else { rest.level - @zero })
  @auto_zero.call_off_start()
}

// Whether this level would show as 0 with no container, once any drift had been corrected.
fn Scale.will_show_zero(self, rest: Summary) -> Bool {
  if @settings.max_drift == 0 { return 2 * distance(rest.level, @zero) < @settings.step }

  past_limit = distance(rest.level, @settings.zero) - @settings.zero_limit
  @is_near_zero(rest) and 2 * past_limit < @settings.step
}

// Sets a container whose weight is known, or clears it with 0. It needn't be on the sensor yet.
pub fn Scale.set_container(edit self, container: Offset) {
  claim @container == container and @zero == old @zero and identical(@auto_zero, old @auto_zero)
  claim identical(@window, old @window) and @loads.pile.size() == (old @loads.pile).size()

  // An unsettled load is still due a report, unless the container is heavier than before and the
  // load hasn't kept up a clear load above it.
  claim if old @loads.unsettled is some(load) and container > old @container {
    is_clear = load.sustained - @zero - container >= @settings.min_change + @settings.tolerance
    @loads.unsettled == if is_clear { load } else { none }
  } else {
    @loads.unsettled == old @loads.unsettled
  }

  // What's swinging on the sensor may be this container, which would now seem to have been taken
  // off.
  if container > @container { @loads.forget_unsettled_under(@zero + container, @settings) }
  @container = container

  // This can't wait for the next reading, by which something else may have come or gone.
  if @rest() is some(rest) and @latest is some(latest) {
    _ = @loads.uncover(latest.value, rest, @base(), @settings)
  }
}

// The zero key. Takes whatever is on the sensor as bare pan, and clears the container. The mean has
// to be in range, which is within `zero_limit` of the zero in the settings.
pub fn Scale.set_zero(edit self) fails CantZero {
  claim succeeds == (old self).can_zero()
  claim (fails :unsteady) == not (old self).is_steady()
  claim if fails { identical(self, old self) } else { @has_just_zeroed() and @container == 0 }
  claim identical(@window, old @window)
  claim if old @loads.unsettled is some(load)
      and load.sustained - @zero >= @settings.min_change + @settings.tolerance {
    @loads.unsettled == load
  }

  rest = @rest() else fail :unsteady
  if not is_in_range(rest, @settings) { fail :out_of_range }
  @zero_at(rest, container: 0)
}

fn Scale.should_zero(self, time: Duration, rest: Summary) -> Bool {
  @auto_zero.is_due(time, @settings) and is_in_range(rest, @settings) and not @is_container(rest)
}

fn Scale.zero_at(edit self, rest: Summary, container: Offset) {
  proved require is_in_range(rest, @settings)

  latest = @latest else panic("a steady scale has had a reading")

  // An unsettled load may be just what's zeroed, which would now seem to have been taken off.
  empty = rest.level + max(container, 0)
  if empty > @base() { @loads.forget_unsettled_under(empty, @settings) }

  @zero = rest.level
  @container = container
  @loads.take_as_bare(latest.value, rest, @base(), @settings)
  @auto_zero.call_off_both()
}

// Moves the zero point toward a bare pan's mean, by no more than `most`.
fn Scale.correct_zero(edit self, rest: Summary, most: Allowance) {
  // A container may be light enough to lie inside the band.
  if @is_near_zero(rest) and not @is_container(rest) {
    allowed = toward(@settings.zero, rest.level, @settings.zero_limit)
    @zero = toward(@zero, allowed, most)
  }
}

fn Scale.is_near_zero(self, rest: Summary) -> Bool {
  distance(rest.level, @zero) <= @settings.zero_band
}

// Whether the mean is at least halfway from the zero point to a container.
fn Scale.is_container(self, rest: Summary) -> Bool {
  @container != 0 and (rest.level - @base()).abs() <= distance(rest.level, @zero)
}

fn Scale.is_past(self, time: Duration) -> Bool { @latest is some(latest) and time < latest.time }

// The window's summary, if it's steady.
internal fn Scale.rest(self) -> Summary? { @if_steady(@window.summary()) }

fn Scale.if_steady(self, window: Summary?) -> Summary? {
  summary = try window
  is_small =
    summary.high - summary.low <= @settings.tolerance and summary.slope <= @settings.max_slope
  if is_small { summary } else { none }
}

fn Scale.base(self) -> units.Base { @zero + @container }

fn Scale.weight_of(self, value: Value) -> Weight { rounded(value - @base(), @settings.step) }
