// Tells one load from the next, so that each is captured once, or else reported as missed.
part following

import ./creep { Creep }
import ./drift { Drift }
import ./pile { Pile }
import ./presence { Finding, Presence, Sample, continued, zone_of }
import ./settings { Settings }
import ./units { Allowance, Base, Value, distance, toward }
import ./unsettled { EarlierTimes, Unsettled, has_three_times }
import ./window { Summary, Window }

pub type Change = settled(Summary) | left_early(Unsettled)

pub type Loads {
  // A reading of the load that was captured last, for as long as that lies on the sensor. It's a
  // raw reading, so that drift or a new container can't make the same load look like another.
  // following.stet says how it keeps up with a load that creeps or drifts.
  pub readonly held: Value? = none,

  pub readonly unsettled: Unsettled? = none,
  pub readonly pile: Pile,
  pub readonly presence: Presence,
  pub readonly creep: Creep,

  // There's one while the load that was captured last may have done nothing but drift.
  pub readonly drift: Drift? = none,

  // This watches for a load that's more than a lighter container could uncover.
  above_pile: Presence,
}

pub fn Loads.new(base: Base) -> Loads {
  Loads { pile: Pile(base), presence: Presence(), creep: Creep(), above_pile: Presence() }
}

// Takes a sample, and returns the load that it shows to have settled or left early, if there is
// one.
pub fn Loads.watch(
  edit self,
  sample: Sample,
  window: Window,
  earlier: EarlierTimes,
  settings: Settings,
) -> Change? {
  proved require @pile.is_spaced(settings), sample.is_in_window(settings), not window.is_empty()

  spec base = (old @pile).hidden_up_to(sample.base)
  claim if sample.rest is some(rest)
      and not (old self).is_drifting()
      and (if old @held is some(held) { rest.low - held >= settings.min_change })
      and min(sample.reading.value, rest.level) - base >= settings.min_change {
    result is some(:settled(_))
  }

  // A load is found when it has outlasted the debounce, and is kept until there's an event.
  spec zone = zone_of(sample.reading.value, sample.base, settings)
  spec is_ready = old @pile.cover == sample.base
    and (old self).holds_no_load(sample.base, settings)
    and not (old @creep).is_creeping()
  claim @presence.run == continued(old @presence.run, sample, settings)
  claim if is_ready and result is not some(:settled(_)) {
    @holds_no_load(sample.base, settings)
      and (zone != :heavy or sample.rest is none or @is_drifting())
  }

  claim if result is none
      and ((old self).is_due_a_report()
        or (is_ready
          and @drift is none
          and zone == :heavy
          and @has_lasted(sample, settings)
          and @presence.run is some(run)
          and has_three_times(run, earlier))) {
    @is_due_a_report()
  }

  // It's reported only once it has been read at three times.
  claim if result is some(:left_early(_)) or @is_due_a_report() {
    (old self).is_due_a_report() or (@presence.run is some(run) and has_three_times(run, earlier))
  }

  claim if result is not none { @unsettled is none }
  claim if result is some(:settled(rest)) {
    sample.rest?.level == rest.level and rest.level - sample.base >= settings.min_change
  }

  // It has shown a clear load, and then fallen to empty or come to rest.
  claim if @unsettled is not none { old @unsettled is not none or zone == :heavy }
  claim if result is some(:left_early(_)) or @has_seen_unsettled_fall() {
    old @unsettled is not none
      and ((old self).has_seen_unsettled_fall() or zone == :empty or sample.rest is not none)
  }

  // It arrived after all that has had an event.
  claim if result is some(:left_early(unsettled)) { old @unsettled?.since == unsettled.since }
  claim if result is some(:settled(_)) { @is_done_until(sample.reading.time) }
  spec is_later = if old @unsettled is some(unsettled) {
    unsettled.since < sample.reading.time
  } else {
    true
  }

  claim if is_later and (old self).is_done_until(none) {
    @is_done_until(none)
      and if result is some(:left_early(unsettled)) { @is_done_until(unsettled.since) }
  }

  claim every done: Duration {
    if is_later and done < sample.reading.time and (old self).is_done_until(done) {
      @is_done_until(done)
    }
  }

  // Drift is never captured, and is watched for afresh from each capture.
  claim if result is some(:settled(rest)) {
    not (old self).is_drifting()
      and sample.rest == rest
      and @drift
        == if settings.max_drift > 0 {
          Drift(sample.reading, rest, sample.base, settings)
        } else {
          none
        }
  } else {
    @drift == old @drift
  }

  // An empty pan lets go of its load, unless that's creeping under the container.
  claim if zone == :empty and @has_lasted(sample, settings) {
    @unsettled is none
      and (@holds_nothing_but(sample.reading.value, settings)
        or (@held == old @held and @creep.is_hidden_by(sample.base)))
  }

  // A creeping load that's held inside the window is neither captured nor let go of.
  claim if old @held is some(held)
      and (old @creep).goes_on_at(sample.reading.value, sample.base, settings)
      and (if sample.rest is some(rest) { rest.low <= held <= rest.high }) {
    result is not some(:settled(_)) and (@held == held or @held == sample.reading.value)
  }

  claim @creep.has_marks_of(old @creep)
  claim if sample.rest is none { @held is none or @held == old @held }
  claim if result is some(:settled(_)) and old @creep.phase == :landing {
    @creep.phase == :creeping(sample.base)
  } else {
    @creep.phase == old @creep.phase
  }

  claim @pile.cover
    == if sample.rest is none { max(old @pile.cover, sample.base) } else { sample.base }
  claim if (old self).has_nothing_after(sample.reading.time, settings) {
    @has_nothing_after(sample.reading.time, settings)
  }

  // A box that stays is remembered, and isn't captured again if it would be known.
  claim if sample.rest is not none { @presence.fell_at is none and @pile.presence.fell_at is none }
  claim every bottom: Int {
    every low: Int {
      if (old self).remembers(bottom, low)
          and sample.shows(bottom, low, settings)
          and (if old @drift is some(drift) { drift.low <= sample.reading.value <= drift.high })
          and (sample.base >= low or sample.reading.value - sample.base >= settings.min_change) {
        high = low + settings.tolerance
        was_known = sample.base >= low or (old self).would_know(low, high)
        is_settled = result is some(:settled(_))
        @remembers(bottom, low)
          and (if was_known and (sample.rest is none or sample.reading.value <= high) {
            @would_know(low, high) and not is_settled
          })
      }
    }
  }

  claim @pile.is_spaced(settings)
  claim if sample.rest is some(rest) { @pile.has_nothing_above(rest.high) }
  claim if result is some(:settled(_)) {
    @held == sample.reading.value
      and @pile.spans(sample.base, sample.reading.value)
      and @pile.size() <= (old @pile).size() + 1
  } else {
    @pile.size() <= (old @pile).size()
  }

  finding = @look(sample, settings)
  if edit @unsettled is some(unsettled) {
    unsettled.watch(sample.reading, @presence.run, window, earlier, settings)
  }

  if sample.rest is some(rest) {
    // If all that's left was captured before, any load that came since has gone.
    if @uncover(sample.reading.value, rest, sample.base, settings) { return @give_up_unsettled() }
    if @is_new_load(sample, rest, settings) { return @capture(sample, rest, settings) }
  }

  match try finding {
    :empty => return @let_go(sample, settings)
    :loaded(run) => @unsettled = Unsettled(run, sample.reading.value, earlier)
  }

  none
}

// Returns whether the pan is empty, or has a load on it that isn't known yet. It's none if neither
// is sure.
fn Loads.look(edit self, sample: Sample, settings: Settings) -> Finding? {
  proved require @pile.is_spaced(settings)

  known = @unsettled?.level else @held_in_view(sample.base, settings)
  finding = @presence.watch(sample, known, settings)
  @pile.watch(sample, known, settings)
  on_top = @above_pile.watch(Sample { ..sample, base: @pile.hidden_top() }, none, settings)
  if finding is some(:loaded(_)) and (known is not none or @may_be_captured(sample, on_top)) {
    return none
  }

  finding
}

// The load that was captured last, unless it has left or a container hides it.
fn Loads.held_in_view(self, base: Base, settings: Settings) -> Value? {
  if zone_of(try @held, base, settings) == :empty { none } else { @held }
}

// Whether a load that has come into view may be an earlier capture. That may have crept or drifted
// out from under its container, or a lighter container may have uncovered it as the pan swings.
fn Loads.may_be_captured(self, sample: Sample, on_top: Finding?) -> Bool {
  if @creep.is_creeping() or @drift is not none { return true }
  sample.rest is none and @pile.is_uncovering(sample.base) and on_top is not some(:loaded(_))
}

// Whether what's at rest is a load, and a real change since the last capture.
fn Loads.is_new_load(self, sample: Sample, rest: Summary, settings: Settings) -> Bool {
  value = sample.reading.value
  if zone_of(rest.borne_out(value), sample.base, settings) == :empty { return false }
  if @is_drifting() { return false }
  held = @held else return true

  // If the last capture is now the container, its contents only have to be more than its noise.
  if zone_of(held, sample.base, settings) == :empty { return value - held > settings.tolerance }

  // The whole window has to have moved, so that noise can't make up part of the distance.
  rest.low - held >= settings.min_change or held - rest.high >= settings.min_change
}

fn Loads.capture(edit self, sample: Sample, rest: Summary, settings: Settings) -> Change {
  proved require @pile.is_spaced(settings)
  proved require sample.reading.value - sample.base >= settings.min_change

  @held = sample.reading.value
  @unsettled = none
  @pile.add(sample, settings)
  @creep.note_capture(sample.base)
  @start_drift(sample, rest, settings)
  :settled(rest)
}

// Notes that the sensor is empty, and returns the load that left it uncaptured, if one did.
fn Loads.let_go(edit self, sample: Sample, settings: Settings) -> Change? {
  proved require @pile.is_spaced(settings)

  // Noise alone can make a very light load look like an empty sensor, and a container can hide one
  // that's creeping.
  if @held is some(held)
      and distance(held, sample.reading.value) > settings.tolerance
      and not @creep.goes_on_at(sample.reading.value, sample.base, settings) {
    @held = none
  }

  @pile.cut_to(max(@pile.cover, @held else @pile.cover), settings)
  @give_up_unsettled()
}

// Notes that any load that hasn't settled has left, and returns it if it's due a report.
pub fn Loads.give_up_unsettled(edit self) -> Change? {
  unsettled = try @unsettled.take()
  if unsettled.is_due_a_report { :left_early(unsettled) } else { none }
}

// Takes a reading at rest. If a lighter container has uncovered only what was captured before, this
// holds that as the captured load, and returns true.
pub fn Loads.uncover(
  edit self,
  value: Value,
  rest: Summary,
  base: Base,
  settings: Settings,
) -> Bool {
  was_captured = @pile.uncover(rest.borne_out(value), base, settings)
  if was_captured { @held = value }
  was_captured
}

// Forgets a load that hasn't settled, unless it has clearly been more than this base. If the
// readings still show a load, it's found again.
pub fn Loads.forget_unsettled_under(edit self, base: Base, settings: Settings) {
  if @unsettled is some(unsettled) and zone_of(unsettled.sustained, base, settings) != :heavy {
    @unsettled = none
  }
}

// Takes a reading at rest that has been zeroed, and forgets all that was captured.
pub fn Loads.take_as_bare(edit self, value: Value, rest: Summary, base: Base, settings: Settings) {
  // A container below 0 can make even the bare pan read as a load, which mustn't be captured.
  @held = if zone_of(rest.high, base, settings) == :empty { none } else { value }
  @pile = Pile(base)
  @presence = Presence()
  @above_pile = Presence()
  @creep.end_under(base)
  @drift = none
}

// Whether no run of readings began after this time, and any unsettled load had outlasted the
// debounce by then.
pub spec fn Loads.has_nothing_after(self, time: Duration, settings: Settings) -> Bool {
  (if @presence.run is some(run) { run.since <= time })
    and if @unsettled is some(unsettled) { time - unsettled.since >= settings.debounce }
}

// Whether no load that arrived by this time can still be reported, and the same will be so of an
// unsettled load once it has been.
pub spec fn Loads.is_done_until(self, done: Duration?) -> Bool {
  (if @unsettled is some(unsettled) and @has_been_loaded_since(unsettled.since) {
    @presence.fell_at is none
  })
    and if done is some(time) {
      (if @unsettled is some(unsettled) { time < unsettled.since })
        and if @has_been_loaded_since(time) {
          @presence.fell_at is none
            and @held is some(held)
            and @presence.run is some(run)
            and held >= run.low
        }
    }
}

spec fn Loads.has_been_loaded_since(self, time: Duration) -> Bool {
  @presence.run is some(run) and not run.is_empty and run.since <= time
}

pub spec fn Loads.has_seen_unsettled_fall(self) -> Bool {
  @unsettled is not none and @presence.fell_at is not none
}

// Whether a captured box that lies between these levels is in the pile, and can only seem to have
// left while a container hides it.
pub spec fn Loads.remembers(self, bottom: Int, top: Int) -> Bool {
  @pile.keeps(bottom, top) and (@presence.fell_at is none or @pile.cover >= top)
}

// Whether such a box would be known if it came to rest between these readings.
pub spec fn Loads.would_know(self, low: Int, high: Int) -> Bool {
  @pile.cover >= low
    or (@held is some(held)
      and low <= held <= high
      and if @drift is some(drift) { drift.low <= high and low <= drift.high })
}

// Whether the readings have all been empty, or all not, since this time, or earlier.
pub spec fn Loads.has_run(
  self,
  is_empty: Bool,
  since: Duration,
  base: Base,
  settings: Settings,
) -> Bool {
  @presence.run is some(run)
    and run.is_empty == is_empty
    and run.since <= since
    and (zone_of(run.low, base, settings) == :empty) == is_empty
    and (zone_of(run.peak, base, settings) == :empty) == is_empty
}

// Whether the last capture has been let go of, or is too light to count as a load.
pub spec fn Loads.holds_no_load(self, base: Int, settings: Settings) -> Bool {
  if @held is some(held) { held - base < settings.min_change }
}

// Whether the last capture has been let go of, or only noise sets it apart from this reading.
pub spec fn Loads.holds_nothing_but(self, value: Int, settings: Settings) -> Bool {
  if @held is some(held) { (held - value).abs() <= settings.tolerance }
}

spec fn Loads.has_lasted(self, sample: Sample, settings: Settings) -> Bool {
  @presence.run is some(run)
    and (sample.rest is not none or sample.reading.time - run.since >= settings.debounce)
}

pub spec fn Loads.is_due_a_report(self) -> Bool {
  @unsettled is some(unsettled) and unsettled.is_due_a_report
}
