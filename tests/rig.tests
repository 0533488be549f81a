import math { tau }
import random
import settle { Event, Scale, Settings }

// A pan on a damped spring, with a noisy sensor that drifts and is read at uneven times.
pub data Rig {
  scale: Scale,
  rng: random.Rng,
  interval: Duration,
  hertz: F64,
  drift_per_second: F64,
  time: Duration = 0s,
  position: F64 = 0.0,
  speed: F64 = 0.0,
}

pub fn Rig.new(seed: u64) -> Rig {
  var rng = random.new(seed)
  Rig {
    scale: Scale(Settings { ..Settings(10, 15), zero: 80_000 }),
    interval: 1ms * rng.between(4, 25),
    hertz: 3.0 + 4.0 * rng.float(),
    drift_per_second: rng.float() - 0.5,
    rng,
  }
}

// Leaves a load on the pan for a while, and returns what the scale said.
pub fn Rig.bear(edit self, load: Int, length: Duration) -> List<Event> {
  end = @time + length
  var events = List<Event>()
  while @time < end {
    gap = @interval + 1ms * @rng.between(-2, 2)
    for _ in 0..gap.ms() {
      omega = tau * @hertz
      @speed += 0.001 * (omega * omega * (F64(load) - @position) - 12.0 * @speed)
      @position += 0.001 * @speed
    }

    @time += gap
    level = @position + @drift_per_second * @time.float_seconds()
    value = 80_000 + (level.round().to_int() else panic("the pan is stable")) + @rng.between(-4, 4)
    if @scale.feed(@time, value) is some(event) { events.push(event) }
  }

  events
}

// Strikes the pan, so that it would swing by this much if nothing damped it.
pub fn Rig.knock(edit self, amount: Int) { @speed += tau * @hertz * F64(amount) }
