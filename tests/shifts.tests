// Whole shifts at a simulated scale, judged by what was really put on it.
import math { tau }
import random
import settle { Event, Scale, Settings, max_value }

// A pan on a damped spring, with a noisy sensor that drifts and is read at uneven times.
type Rig {
  scale: Scale,
  rng: random.Rng,
  interval: Duration,
  hertz: F64,
  drift_per_second: F64,
  time: Duration = 0s,
  position: F64 = 0.0,
  speed: F64 = 0.0,
}

fn Rig.new(seed: u64) -> Rig {
  var rng = random.new(seed)
  Rig {
    scale: Scale(Settings { ..Settings(10, 15), zero: 80_000 }),
    interval: 1ms * rng.between(4, 25),
    hertz: 3.0 + 4.0 * rng.float(),
    drift_per_second: rng.float() - 0.5,
    rng,
  }
}

// Leaves a load on the pan for a while, and returns what the scale said.
fn Rig.bear(edit self, load: Int, length: Duration) -> List<Event> {
  end = @time + length
  var events = List<Event>()
  while @time < end {
    gap = @interval + 1ms * @rng.between(-2, 2)
    for _ in 0..gap.ms() {
      omega = tau * @hertz
      @speed += 0.001 * (omega * omega * (F64(load) - @position) - 12.0 * @speed)
      @position += 0.001 * @speed
    }

    @time += gap
    level = @position + @drift_per_second * @time.float_seconds()
    value = 80_000 + (level.round().to_int() else panic("the pan is stable")) + @rng.between(-4, 4)
    if @scale.feed(@time, value) is some(event) { events.push(event) }
  }

  events
}

type Handling = weighed | knocked | snatched
type Parcel { weight: Int, handling: Handling } where 100 <= weight <= 30_000
type Shift = List<Parcel> where it.size <= 10

test "each parcel is captured once at its weight, or reported once" (seed: u64, shift: Shift) {
  var rig = Rig(seed)
  expect rig.bear(0, 1s) == []
  for parcel in shift {
    if parcel.handling == :snatched {
      expect rig.bear(parcel.weight, 400ms) == []
      expect rig.bear(0, 4s) is [:missed(_)]
      continue
    }

    // This allows half a step for rounding, and a step for drift and noise.
    expect rig.bear(parcel.weight, 3s) is [:captured(weight)]
      and (weight.amount - parcel.weight).abs() <= 15

    if parcel.handling == :knocked {
      rig.speed += 50_000.0
      expect rig.bear(parcel.weight, 3s) == []
    }

    expect rig.bear(0, 4s) == []
  }
}

test "a load that's left for ten minutes is captured once" (seed: u64) {
  var rig = Rig { ..Rig(seed), interval: 50ms }
  expect rig.bear(5000, 10m) is [:captured(_)]
}

test "the largest numbers and times work" {
  sign = each(1, -1)
  settings = Settings { ..Settings(1, 0), zero: -max_value, zero_limit: max_value }
  var scale = Scale(settings), events = List<Event>()
  scale.set_container(-2 * max_value)
  for at in -4..=4 {
    if scale.feed(Duration.from_seconds(at * 280_000_000_000), sign * max_value) is some(event) {
      events.push(event)
    }
  }

  expect events is [:captured(weight)] and weight.amount == (3 + sign) * max_value
  expect Settings(max_value, max_value).min_change == 2 * max_value
}
