// A scale with a sensor that's read every 10 ms, for tests to put loads on.
import random
import settle { Event, Scale, Settings }
import ./rig { far_from_zero }
import ./signals { Ring, interval, swinging }

// A step of 10 and a tolerance of 15.
pub fn usual() -> Settings { Settings(10, 15) }

pub data Bench {
  scale: Scale,
  offset: Int = 0,      // This is added to every reading.
  lowest: Int? = none,  // The sensor gives this for any value that's lower.
  gap: Duration = interval,
  batch: Duration = 1us,  // Times are rounded down to this.
  time: Duration = 0s,
  events: List<Event> = [],
}

pub fn Bench.new(settings: Settings = usual()) -> Bench { Bench { scale: Scale(settings) } }

// The test's values then count from this zero.
pub fn Bench.with_zero(zero: Int, settings: Settings = usual()) -> Bench {
  Bench { scale: Scale(Settings { ..settings, zero }), offset: zero }
}

// Runs the test with a zero of 0, and with a drawn one that's far from it on each side.
pub fn Bench.with_any_zero(settings: Settings = usual()) -> Bench {
  var rng = random.new(Random.below(Int.max_value()))
  Bench.with_zero(each(0, 1, -1) * far_from_zero(edit rng), settings)
}

// The same, after its pan has been bare for this long.
pub fn Bench.idle(
  length: Duration,
  settings: Settings = usual(),
  gap: Duration = interval,
) -> Bench {
  var bench = Bench { ..Bench.with_any_zero(settings), gap }
  bench.hold(0, length)
  bench
}

// How a box comes to be on the pan.
pub type Landing =
  | placed    // It's put on a pan that has been bare for a while, and doesn't swing.
  | dropped   // It swings up from the first reading.
  | at_start  // It's at rest from the first reading.

// A bench with any zero, whose box has been captured and then tared, since nothing says that it's a
// container until then. `under` is a container that was set before, and `top` includes that.
pub fn Bench.with_tared_box(top: Int, landing: Landing = :placed, under: Int = 0) -> Bench {
  var bench = Bench.with_any_zero()
  bench.scale.set_container(under)
  match landing {
    :placed => bench.hold_each([0, top])
    :dropped => bench.swing(0, top)
    :at_start => bench.hold(top)
  }

  bench.scale.tare()
  bench
}

pub fn Bench.feed(edit self, value: Int) {
  reading = @offset + max(value, @lowest else value)
  if @scale.feed(@time.round_down(@batch), reading) is some(event) { @events.push(event) }
  @time += @gap
}

// Feeds a signal, which is given the time since this call began.
pub fn Bench.play(edit self, length: Duration, signal: fn(Duration) -> Int) {
  for at in 0..length / @gap { @feed(signal(@gap * at)) }
}

pub fn Bench.hold(edit self, value: Int, length: Duration = 1s) { @play(length, _ => value) }

pub fn Bench.hold_each(edit self, values: [Int]) {
  for value in values { @hold(value, 2s) }
}

pub fn Bench.swing(edit self, from: Int, to: Int, length: Duration = 3s, ring: Ring = Ring {}) {
  @play(length, time => swinging(from, to, time, ring))
}

pub fn Bench.captures(self) -> List<Int> {
  @events.filter_map(event => if event is :captured(weight) { weight.amount } else { none })
}

// Whether the only events were captures of these numbers of steps.
pub fn Bench.has_only_captured(self, steps: [Int]) -> Bool {
  @missed_count() == 0 and @captures() == steps.map(count => count * @scale.settings.step)
}

pub fn Bench.missed_count(self) -> Int { @events.count(event => event is :missed(_)) }
