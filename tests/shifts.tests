// Whole shifts at a simulated scale, judged by what was really put on it.
import settle { Event, Scale, Settings, max_value }
import ./rig { Rig }

type Handling = weighed | knocked | snatched
type Parcel { weight: Int, handling: Handling } where 100 <= weight <= 30_000
type Shift = List<Parcel> where it.size <= 10

test "each parcel is captured once at its weight, or reported once" (seed: u64, shift: Shift) {
  var rig = Rig(seed)
  expect rig.bear(0, 1s) == []
  for parcel in shift {
    if parcel.handling == :snatched {
      expect rig.bear(parcel.weight, 400ms) == []
      expect rig.bear(0, 4s) is [:missed(_)]
      continue
    }

    // This allows half a step for rounding, and a step for drift and noise.
    expect rig.bear(parcel.weight, 3s) is [:captured(weight)]
      and (weight.amount - parcel.weight).abs() <= 15

    if parcel.handling == :knocked {
      rig.speed += 50_000.0
      expect rig.bear(parcel.weight, 3s) == []
    }

    expect rig.bear(0, 4s) == []
  }
}

test "a load that's left for ten minutes is captured once" (seed: u64) {
  var rig = Rig { ..Rig(seed), interval: 50ms }
  expect rig.bear(5000, 10m) is [:captured(_)]
}

test "the largest numbers and times work" {
  sign = each(1, -1)
  settings = Settings { ..Settings(1, 0), zero: -max_value, zero_limit: max_value }
  var scale = Scale(settings), events = List<Event>()
  scale.set_container(-2 * max_value)
  for at in -4..=4 {
    if scale.feed(Duration.from_seconds(at * 280_000_000_000), sign * max_value) is some(event) {
      events.push(event)
    }
  }

  expect events is [:captured(weight)] and weight.amount == (3 + sign) * max_value
  expect Settings(max_value, max_value).min_change == 2 * max_value
}
