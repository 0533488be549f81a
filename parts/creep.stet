// Tells when a change may be a captured load's creep. Readings can't always tell that from a pour,
// so after a jump, all that follows a capture is creep until the readings jump or stand still.
import ./presence { zone_of }
import ./settings { Settings }
import ./units { Base, Value, distance }
import ./window { Summary }

pub type Phase =
  | landing         // Nothing on the pan has been captured since the last jump.
  | creeping(Base)  // A load has been, above this base.
  | still           // The readings have stood still since the last jump.

// The window's mean at some time.
data Mark { time: Duration, level: Value }

pub type Creep {
  pub readonly phase: Phase = :landing,

  // One for each quarter of `drift_interval` since the last jump, back to the newest that's a whole
  // interval old.
  marks: List<Mark> = [],

  // Whether the mean has ever moved too far from those to be standing still.
  has_moved: Bool = false,
}

pub fn Creep.new() -> Creep { Creep {} }

// Takes the window as it is after a reading.
pub fn Creep.watch(
  edit self,
  time: Duration,
  window: Summary,
  is_steady: Bool,
  settings: Settings,
) {
  if window.high - window.low >= settings.min_change {
    @phase = :landing
    @marks.clear()
    @has_moved = false
    return
  }

  if @phase == :still { return }

  interval = settings.drift_interval
  is_due = if @marks.last() is some(last) { (time - last.time) * 4 >= interval } else { true }
  if is_due { @marks.push(Mark { time, level: window.level }) }
  while @marks.size > 1 and time - @marks[1].time >= interval { @marks.remove(0) }

  oldest = @marks[0]
  if 2 * distance(oldest.level, window.level) > settings.max_drift {
    @has_moved = true
  } else if is_steady and time - oldest.time >= interval {
    @phase = :still
  }
}

pub fn Creep.is_creeping(self) -> Bool { @phase is :creeping(_) }

// Whether a load is creeping, and would still be there at this level. A container can hide one, but
// if the mean hadn't moved by then, what comes next is taken for its contents.
pub fn Creep.goes_on_at(self, level: Value, base: Base, settings: Settings) -> Bool {
  :creeping(captured_above) = @phase else return false
  under = if @has_moved { captured_above } else { max(captured_above, base) }
  zone_of(level, under, settings) != :empty
}

pub fn Creep.note_capture(edit self, base: Base) {
  if @phase == :landing { @phase = :creeping(base) }
}

// Notes that whatever comes next is another load.
pub fn Creep.end(edit self) { @phase = :landing }

// Whether a load is creeping that was captured above a lower base than this.
pub spec fn Creep.is_hidden_by(self, base: Int) -> Bool {
  @phase is :creeping(captured_above) and captured_above < base
}
