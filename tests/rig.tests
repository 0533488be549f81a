import math { tau }
import random
import settle { Event, Scale, Settings }

// A pan on a damped spring, with a noisy sensor that drifts and is read at uneven times.
pub data Rig {
  scale: Scale,
  rng: random.Rng,
  interval: Duration,
  hertz: F64,
  drift_per_second: F64,
  damping: F64 = 12.0,
  lowest: Int? = none,  // How far from its zero the sensor's readings stop, if they do.
  time: Duration = 0s,
  position: F64 = 0.0,
  speed: F64 = 0.0,
}

pub fn Rig.new(seed: u64) -> Rig {
  var rng = random.new(seed), zeros = random.stream(seed, 1)
  zero = far_from_zero(edit zeros) * if zeros.chance(0.5) { 1 } else { -1 }
  Rig {
    scale: Scale(Settings { ..Settings(10, 15), zero }),
    interval: 1ms * rng.between(4, 25),
    hertz: 3.0 + 4.0 * rng.float(),
    drift_per_second: rng.float() - 0.5,
    rng,
  }
}

// From 80,000 to some 10^16, with as many small numbers as large ones.
pub fn far_from_zero(edit rng: random.Rng) -> Int {
  rng.between(80_000, 800_000) * 10.pow(rng.below(11))
}

// A rig that's read every 10 ms and doesn't drift.
pub fn Rig.without_drift(seed: u64) -> Rig {
  Rig { ..Rig(seed), interval: 10ms, drift_per_second: 0.0 }
}

// The same, with a step from 1 to 640, a tolerance of up to four steps and a window of 0.2 to 1.5
// s.
pub fn Rig.with_any_settings(seed: u64) -> Rig {
  var rig = Rig.without_drift(seed)
  step = rig.rng.between(1, 5) * 2.pow(rig.rng.below(8))
  settings = Settings(step, rig.rng.between(0, 4 * step))
  rig.use_settings(Settings { ..settings, window: 1ms * rig.rng.between(200, 1500) })
  rig
}

// Makes the readings stop at the bare pan, or anywhere below it that a swing can reach.
pub fn Rig.clip(edit self) {
  @lowest = if @rng.chance(0.5) { 0 } else { -@any_weight() / 2.pow(@rng.below(8)) }
}

// Starts a new scale with these settings, and the rig's own zero.
pub fn Rig.use_settings(edit self, settings: Settings) {
  @scale = Scale(Settings { ..settings, zero: @scale.settings.zero })
}

// How far the noise goes either way, which is 4 at the usual tolerance.
pub fn Rig.noise(self) -> Int { @scale.settings.tolerance * 4 / 15 }

// From 4 to 2048 times the lightest load, with as many light ones as heavy ones.
pub fn Rig.any_weight(edit self) -> Int {
  least = 4 * @scale.settings.min_change
  @rng.between(least, 2 * least) * 2.pow(@rng.below(9))
}

// Long enough for the heaviest of those to be captured after a knock of 20 times its weight. That's
// 3 s with the usual settings.
pub fn Rig.time_to_settle(self) -> Duration {
  settings = @scale.settings
  time_to_damp(20 * 2048 * settings.min_change, settings.tolerance) + settings.window * 2
}

// How long README.md says that the pan has to be bare after this load.
pub fn Rig.least_gap(self, weight: Int) -> Duration {
  settings = @scale.settings
  if @interval > 20ms {
    return time_to_damp(weight, settings.min_change - @noise()) + settings.debounce + @interval * 2
  }

  two_swings = 1ms * ((2000.0 / @hertz).to_int() else panic("the pan swings"))
  for_fewer_readings = if @interval > 10ms { two_swings } else { 0s }
  if @lowest is none { return max(500ms, two_swings) + for_fewer_readings }

  // Damping slows the swing, so this is a pan that swings four times a second.
  (if @hertz >= 4.12 { 800ms } else { two_swings * 2 }) + for_fewer_readings
}

// The pan loses nine tenths of its swing in just under 0.4 s.
fn time_to_damp(from: Int, to: Int) -> Duration {
  if from <= to { 0s } else { 400ms + time_to_damp(from / 10, to) }
}

// Whether these events are one capture of this weight. It may be off by half a step for rounding,
// and by a third of the tolerance for noise.
pub fn Rig.has_weighed(self, events: [Event], weight: Int) -> Bool {
  events is [:captured(captured)]
    and 6 * (captured.amount - weight).abs()
      <= 3 * @scale.settings.step + 2 * @scale.settings.tolerance
}

// Leaves a load on the pan for a while, and returns what the scale said.
pub fn Rig.bear(edit self, load: Int, length: Duration) -> List<Event> {
  end = @time + length
  var events = List<Event>()
  while @time < end {
    gap = @interval + 1ms * @rng.between(-2, 2)
    for _ in 0..gap.ms() {
      omega = tau * @hertz
      @speed += 0.001 * (omega * omega * (F64(load) - @position) - @damping * @speed)
      @position += 0.001 * @speed
    }

    @time += gap
    level = @position + @drift_per_second * @time.float_seconds()
    noise = @rng.between(-@noise(), @noise())
    net = (level.round().to_int() else panic("the pan is stable")) + noise
    value = @scale.settings.zero + max(net, @lowest else net)
    if @scale.feed(@time, value) is some(event) { events.push(event) }
  }

  events
}

// Puts a box of any weight on the pan, or leaves that bare, and tares it once it has had time to
// settle and `pause` has passed. Returns what the pan bears.
pub fn Rig.start(edit self, has_box: Bool, is_tared: Bool = true, pause: Duration = 0s) -> Int {
  box = if has_box { @any_weight() } else { 0 }
  _ = @bear(box, @time_to_settle() + pause)
  if is_tared { @tare(box) }
  box
}

// Tares a load that has come to rest.
pub fn Rig.tare(edit self, load: Int) {
  // If a window has few readings, their noise now and then passes for a slope.
  if @scale.settings.window / @interval < 50 {
    end = @time + 5s
    while @time < end and not @scale.is_steady() { expect @bear(load, @interval) == [] }
  }

  @scale.tare()
}

// Strikes the pan, so that it would swing by this much if nothing damped it.
pub fn Rig.knock(edit self, amount: Int) { @speed += tau * @hertz * F64(amount) }
