// Tells one load from the next, so that each is captured once, or else reported as missed.
part following
part load_claims

import ./creep { Creep }
import ./drift { Drift }
import ./pile { Pile }
import ./presence { Finding, Presence, Sample, continued, zone_of }
import ./settings { Settings }
import ./units { Allowance, Base, Value, distance, toward }
import ./unsettled { EarlierTimes, Unsettled, has_three_times }
import ./window { Summary, Window }

pub type Change = settled(Summary) | left_early(Unsettled)

pub type Loads {
  // A reading of the load that was captured last, for as long as that lies on the sensor. It's a
  // raw reading, so that drift or a new container can't make the same load look like another.
  // following.stet says how it keeps up with a load that creeps or drifts.
  pub readonly held: Value? = none,

  pub readonly unsettled: Unsettled? = none,
  pub readonly pile: Pile,
  pub readonly presence: Presence,
  pub readonly creep: Creep,

  // There's one while the load that was captured last may have done nothing but drift.
  pub readonly drift: Drift? = none,

  // This watches for a load that's more than a lighter container could uncover.
  above_pile: Presence,
}

pub fn Loads.new(base: Base) -> Loads {
  Loads { pile: Pile(base), presence: Presence(), creep: Creep(), above_pile: Presence() }
}

// Takes a sample, and returns the load that it shows to have settled or left early, if there is
// one.
pub fn Loads.watch(
  edit self,
  sample: Sample,
  window: Window,
  earlier: EarlierTimes,
  settings: Settings,
) -> Change? {
  proved require @pile.is_spaced(settings), sample.is_in_window(settings), not window.is_empty()

  // These stand behind the promises of `Scale.feed`. load_claims.stet spells out each name.
  claim @captures_a_steady_load(old self, sample, result, settings)
  claim if result is some(:settled(rest)) { is_a_load_at_rest(rest, sample, settings) }
  claim @lets_go_when_empty(old self, sample, settings)
  claim @remembers_only_captures(old self, sample, result, settings)

  // These are only facts that the laws build on.
  claim @has_creep_facts(old self, sample, result, settings)
  claim @has_drift_facts(old self, sample, result, settings)
  claim @has_container_facts(old self, sample, result, settings)
  claim @has_next_load_facts(old self, sample, earlier, result, settings)
  claim @has_report_facts(old self, sample, earlier, result, settings)

  finding = @look(sample, settings)
  if edit @unsettled is some(unsettled) {
    unsettled.watch(sample.reading, @presence.run, window, earlier, settings)
  }

  if sample.rest is some(rest) {
    // If all that's left was captured before, any load that came since has gone.
    if @uncover(sample.reading.value, rest, sample.base, settings) { return @give_up_unsettled() }
    if @is_new_load(sample, rest, settings) { return @capture(sample, rest, settings) }
  }

  match try finding {
    :empty => return @let_go(sample, settings)
    :loaded(run) => @unsettled = Unsettled(run, sample.reading.value, earlier)
  }

  none
}

// Returns whether the pan is empty, or has a load on it that isn't known yet. It's none if neither
// is sure.
fn Loads.look(edit self, sample: Sample, settings: Settings) -> Finding? {
  proved require @pile.is_spaced(settings)

  known = @unsettled?.level else @held_in_view(sample.base, settings)
  finding = @presence.watch(sample, known, settings)
  @pile.watch(sample, known, settings)
  on_top = @above_pile.watch(Sample { ..sample, base: @pile.hidden_top() }, none, settings)
  if finding is some(:loaded(_))
      and (known is not none or @may_be_an_earlier_capture(sample, on_top)) {
    return none
  }

  finding
}

// The load that was captured last, unless it has left or a container hides it.
fn Loads.held_in_view(self, base: Base, settings: Settings) -> Value? {
  if zone_of(try @held, base, settings) == :empty { none } else { @held }
}

// Whether a load that has come into view may be an earlier capture. That may have crept or drifted
// out from under its container, or a lighter container may have uncovered it as the pan swings.
fn Loads.may_be_an_earlier_capture(self, sample: Sample, on_top: Finding?) -> Bool {
  if @creep.is_creeping() or @drift is not none { return true }
  sample.rest is none and @pile.is_uncovering(sample.base) and on_top is not some(:loaded(_))
}

// Whether what's at rest is a load, and a real change since the last capture.
fn Loads.is_new_load(self, sample: Sample, rest: Summary, settings: Settings) -> Bool {
  value = sample.reading.value
  if zone_of(rest.borne_out(value), sample.base, settings) == :empty { return false }
  if @is_drifting() { return false }
  held = @held else return true

  // If the last capture is now the container, its contents only have to be more than its noise.
  if zone_of(held, sample.base, settings) == :empty { return value - held > settings.tolerance }

  // The whole window has to have moved, so that noise can't make up part of the distance.
  rest.low - held >= settings.min_change or held - rest.high >= settings.min_change
}

fn Loads.capture(edit self, sample: Sample, rest: Summary, settings: Settings) -> Change {
  proved require @pile.is_spaced(settings)
  proved require sample.reading.value - sample.base >= settings.min_change

  @held = sample.reading.value
  @unsettled = none
  @pile.add(sample, settings)
  @creep.note_capture(sample.base)
  @start_drift(sample, rest, settings)
  :settled(rest)
}

// Notes that the sensor is empty, and returns the load that left it uncaptured, if one did.
fn Loads.let_go(edit self, sample: Sample, settings: Settings) -> Change? {
  proved require @pile.is_spaced(settings)

  // Noise alone can make a very light load look like an empty sensor, and a container can hide one
  // that's creeping.
  if @held is some(held)
      and distance(held, sample.reading.value) > settings.tolerance
      and not @creep.goes_on_at(sample.reading.value, sample.base, settings) {
    @held = none
  }

  @pile.cut_to(max(@pile.cover, @held else @pile.cover), settings)
  @give_up_unsettled()
}

// Notes that any load that hasn't settled has left, and returns it if it's due a report.
pub fn Loads.give_up_unsettled(edit self) -> Change? {
  unsettled = try @unsettled.take()
  if unsettled.is_due_a_report { :left_early(unsettled) } else { none }
}

// Takes a reading at rest. If a lighter container has uncovered only what was captured before, this
// holds that as the captured load, and returns true.
pub fn Loads.uncover(
  edit self,
  value: Value,
  rest: Summary,
  base: Base,
  settings: Settings,
) -> Bool {
  was_captured = @pile.uncover(rest.borne_out(value), base, settings)
  if was_captured { @held = value }
  was_captured
}

// Forgets a load that hasn't settled, unless it has clearly been more than this base. If the
// readings still show a load, it's found again.
pub fn Loads.forget_unsettled_under(edit self, base: Base, settings: Settings) {
  if @unsettled is some(unsettled) and zone_of(unsettled.sustained, base, settings) != :heavy {
    @unsettled = none
  }
}

// Takes a reading at rest that has been zeroed, and forgets all that was captured.
pub fn Loads.take_as_bare(edit self, value: Value, rest: Summary, base: Base, settings: Settings) {
  // A container below 0 can make even the bare pan read as a load, which mustn't be captured.
  @held = if zone_of(rest.high, base, settings) == :empty { none } else { value }
  @pile = Pile(base)
  @presence = Presence()
  @above_pile = Presence()
  @creep.end_under(base)
  @drift = none
}
