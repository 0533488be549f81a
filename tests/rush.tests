// A busy counter, where nobody waits for the pan to stop, judged by what was really put on it.
import settle { Event }
import ./rig { Rig }

type Handling = weighed | knocked | bounced | snatched
type Rush = List<Handling> where it.size <= 8

// How long README.md says that the pan has to be bare.
fn Rig.least_gap(self) -> Duration {
  two_swings = 1ms * ((2000.0 / @hertz).to_int() else panic("the pan swings"))
  max(500ms, two_swings)
}

// And how much longer, for a far lighter parcel to be seen even if it's snatched.
fn time_to_show(weight: Int, last: Int) -> Duration {
  if last <= 10 * weight { 0s } else { 500ms + time_to_show(10 * weight, last) }
}

// From 100 to 51,200, with as many light ones as heavy ones.
fn Rig.any_weight(edit self) -> Int { @rng.between(100, 200) * 2.pow(@rng.below(9)) }

fn Rig.handle(edit self, handling: Handling, box: Int, weight: Int) -> List<Event> {
  var events = List<Event>()
  match handling {
    :weighed => {}
    :snatched => return @bear(box + weight, 1ms * @rng.between(400, 500))
    :knocked => {
      // This may come before the capture, or after it.
      events += @bear(box + weight, 1ms * @rng.between(0, 2500))
      @knock(weight * @rng.between(-20, 20))
    }
    :bounced => {
      events += @bear(box + 2 * weight, 1ms * @rng.between(20, 300))
      events += @bear(box, 1ms * @rng.between(20, 80))
    }
  }

  events + @bear(box + weight, 3s)
}

test "each parcel of a rush is captured once, or reported once" (
  seed: u64,
  rush: Rush,
  has_box: Bool,
) {
  var rig = Rig { ..Rig(seed), interval: 10ms, drift_per_second: 0.0 }
  box = if has_box { rig.any_weight() } else { 0 }
  _ = rig.bear(box, 3s)
  rig.scale.tare()

  weights = rush.map(_ => rig.any_weight())
  for at, handling in rush {
    var gap = rig.least_gap() + if rig.rng.chance(0.5) { 0s } else { 1ms * rig.rng.below(1000) }
    if rush.get(at + 1) == :snatched { gap += time_to_show(weights[at + 1], weights[at]) }

    var events = rig.handle(handling, box, weights[at])
    events += rig.bear(box, gap)
    if handling == :snatched {
      expect events is [:missed(_)]
    } else {
      // This allows half a step for rounding, and half for noise.
      expect events is [:captured(weight)] and (weight.amount - weights[at]).abs() <= 10
    }
  }
}

test "parcels of one weight are told apart by the least gap" (seed: u64) {
  var rig = Rig { ..Rig(seed), interval: 10ms }
  weight = rig.any_weight()
  for _ in 0..3 {
    expect rig.bear(weight, 3s) is [:captured(_)]
    expect rig.bear(0, rig.least_gap()) == []
  }
}

test "a captured parcel is kept, however hard it's knocked or pressed" (
  seed: u64,
  is_pressed: Bool,
) {
  var rig = Rig(seed)
  weight = rig.any_weight()
  expect rig.bear(weight, 3s) is [:captured(_)]

  force = rig.rng.between(-1_000_000, 1_000_000)
  if is_pressed { expect rig.bear(weight + force.abs(), 300ms) == [] } else { rig.knock(force) }
  expect rig.bear(weight, 4s) == []
  expect rig.bear(0, 3s) == []
}

test "a parcel isn't reported because the one on top of it left with a swing" (seed: u64) {
  var rig = Rig(seed)
  lower = rig.any_weight()
  expect rig.bear(lower, 3s) is [:captured(_)]
  expect rig.bear(lower * rig.rng.between(2, 20), 4s) is [:captured(_)]

  // What's left may settle as late as the first reading of its removal, when it has hardly moved.
  var events = rig.bear(lower, 1ms * rig.rng.between(100, 1500))
  events += rig.bear(0, 3s)
  expect events == [] or (events is [:captured(weight)] and (weight.amount - lower).abs() <= 15)
}
