// Tells when a change may be a captured load's creep. Readings can't always tell that from a pour,
// so after a jump, all that follows a capture is creep until the readings jump or stand still.
import ./presence { zone_of }
import ./settings { Settings }
import ./units { Base, Value, distance }
import ./window { Summary }

pub type Phase =
  | landing         // Nothing on the pan has been captured since the last jump.
  | creeping(Base)  // A load has been, above this base.
  | still           // The readings have stood still since the last jump.

// The window's mean at some time, and the mean time of its readings.
pub data Mark { time: Duration, level: Value, middle: Duration }

pub type Creep {
  pub readonly phase: Phase = :landing,

  // One for each quarter of `drift_interval` since the last jump, back to the newest that's a whole
  // interval old.
  marks: List<Mark> = [],

  // Whether the mean has ever moved too far from those to be standing still.
  has_moved: Bool = false,
}

pub fn Creep.new() -> Creep { Creep {} }

// Takes the window as it is after a reading.
pub fn Creep.watch(
  edit self,
  time: Duration,
  window: Summary,
  is_steady: Bool,
  settings: Settings,
) {
  claim @follows_from(old self, time, window, is_steady, settings)

  if window.is_jump(settings) {
    @phase = :landing
    @marks.clear()
    @has_moved = false
    return
  }

  if @phase == :still { return }

  interval = settings.drift_interval
  is_due = if @marks.last() is some(last) { (time - last.time) * 4 >= interval } else { true }
  if is_due {
    @marks.push(Mark { time, level: window.level, middle: window.middle })
  }

  while @marks.size > 1 and time - @marks[1].time >= interval { @marks.remove(0) }

  oldest = @marks[0]
  if 2 * distance(oldest.level, window.level) > settings.max_drift {
    @has_moved = true
  } else if is_steady
      and time - oldest.time >= interval
      and has_moved_on(oldest, window, settings) {
    @phase = :still
  }
}

// Whether the window's readings are an interval later than the mark's, so that creep would show in
// their mean. After a silence, most of them are still from before it. This allows for how far even
// regular readings fall behind, while the open slice fills.
fn has_moved_on(mark: Mark, window: Summary, settings: Settings) -> Bool {
  interval = settings.drift_interval
  window.middle - mark.middle >= interval - min(settings.window / 8, interval / 2)
}

pub fn Creep.is_creeping(self) -> Bool { @phase is :creeping(_) }

// Whether a load is creeping, and would still be there at this level. A container can hide one, but
// if the mean hadn't moved by then, what comes next is taken for its contents.
pub fn Creep.goes_on_at(self, level: Value, base: Base, settings: Settings) -> Bool {
  :creeping(captured_above) = @phase else return false
  zone_of(level, if @has_moved { captured_above } else { base }, settings) != :empty
}

pub fn Creep.note_capture(edit self, base: Base) {
  if @phase == :landing { @phase = :creeping(base) }
}

// Notes that whatever comes next is another load.
pub fn Creep.end(edit self) { @phase = :landing }

// Ends the creep of a load that was captured above a lower base than this.
pub fn Creep.end_under(edit self, base: Base) {
  if @phase is :creeping(captured_above) and captured_above < base { @end() }
}

// Whether a load is creeping that was captured above a lower base than this. Only claims and laws
// ask, and it's kept apart from `end_under` so that a slip there can't change them too.
pub fn Creep.is_hidden_by(self, base: Int) -> Bool {
  @phase is :creeping(captured_above) and captured_above < base
}

pub spec fn Creep.has_only(self, marks: [Mark]) -> Bool {
  every mark in @marks { marks.has(mark) }
}

// Whether a jump has begun everything again, or else this window has added no mark but its own, and
// is level with an old one if the readings have now stood still.
pub spec fn Creep.follows_from(
  self,
  before: Creep,
  time: Duration,
  window: Summary,
  is_steady: Bool,
  settings: Settings,
) -> Bool {
  if window.high - window.low >= settings.min_change {
    return @phase == :landing and @marks.size == 0
  }

  (every mark in @marks {
    before.marks.has(mark)
      or (mark.time == time and mark.level == window.level and mark.middle == window.middle)
  })
    and if @phase == :still and before.phase != :still {
      is_steady
        and @marks.size > 0
        and time - @marks[0].time >= settings.drift_interval
        and window.middle - @marks[0].middle
          >= settings.drift_interval - min(settings.window / 8, settings.drift_interval / 2)
        and 2 * (@marks[0].level - window.level).abs() <= settings.max_drift
    }
}

pub spec fn Creep.has_marks_of(self, other: Creep) -> Bool { identical(@marks, other.marks) }
