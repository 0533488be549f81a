// A busy counter, where nobody waits for the pan to stop, judged by what was really put on it.
import settle { Event }
import ./rig { Rig }

type Handling = weighed | knocked | bounced | snatched
type Rush = List<Handling> where it.size <= 8

// How much longer than the least gap it takes for a far lighter parcel to be seen even if it's
// snatched.
fn time_to_show(weight: Int, last: Int) -> Duration {
  if last <= 10 * weight { 0s } else { 500ms + time_to_show(10 * weight, last) }
}

fn Rig.handle(edit self, handling: Handling, box: Int, weight: Int) -> List<Event> {
  var events = List<Event>()
  match handling {
    :weighed => {}
    :snatched => return @bear(box + weight, 1ms * @rng.between(400, 500))
    :knocked => {
      // This may come before the capture, or after it.
      events += @bear(box + weight, 1ms * @rng.between(0, 2500))
      @knock(weight * @rng.between(-20, 20))
    }
    :bounced => {
      events += @bear(box + 2 * weight, 1ms * @rng.between(20, 300))
      events += @bear(box, 1ms * @rng.between(20, 80))
    }
  }

  events + @bear(box + weight, @time_to_settle())
}

fn Rig.work_through(edit self, rush: Rush, has_box: Bool) {
  box = @start(has_box)
  weights = rush.map(_ => @any_weight())
  for at, handling in rush {
    var gap = @least_gap(weights[at])
    if not @rng.chance(0.5) { gap += 1ms * @rng.below(1000) }
    if rush.get(at + 1) == :snatched { gap += time_to_show(weights[at + 1], weights[at]) }

    var events = @handle(handling, box, weights[at])
    events += @bear(box, gap)
    if handling == :snatched {
      expect events is [:missed(_)]
    } else {
      expect @has_weighed(events, weights[at])
    }
  }
}

test "each parcel of a rush is captured once, or reported once" (
  seed: u64,
  rush: Rush,
  has_box: Bool,
) {
  var rig = Rig.without_drift(seed)
  rig.work_through(rush, has_box)
}

test "a rush is told apart at any step, tolerance and window" (
  seed: u64,
  rush: Rush,
  has_box: Bool,
) {
  var rig = Rig.with_any_settings(seed)
  rig.work_through(rush, has_box)
}

test "a rush is told apart with a reading every 4 to 25 ms" (seed: u64, rush: Rush, has_box: Bool) {
  var rig = Rig { ..Rig(seed), drift_per_second: 0.0 }
  rig.work_through(rush, has_box)
}

test "a rush is told apart wherever the sensor's readings stop" (
  seed: u64,
  rush: Rush,
  has_box: Bool,
) {
  var rig = each(Rig.without_drift(seed), Rig.with_any_settings(seed), Rig {
    ..Rig(seed),
    drift_per_second: 0.0,
  })

  rig.clip()
  rig.work_through(rush, has_box)
}

test "a rush of parcels that aren't knocked is told apart with a reading every 26 to 100 ms" (
  seed: u64,
  rush: Rush,
  has_box: Bool,
) {
  var rig = Rig.without_drift(seed)
  rig.interval = 1ms * rig.rng.between(26, 100)
  rig.work_through(rush.filter(handling => handling is :weighed | :snatched), has_box)
}

test "parcels of one weight are told apart by the least gap" (seed: u64) {
  var rig = Rig { ..Rig(seed), interval: 10ms }
  weight = rig.any_weight()
  for _ in 0..3 {
    expect rig.bear(weight, 3s) is [:captured(_)]
    expect rig.bear(0, rig.least_gap(weight)) == []
  }
}

test "parcels of one weight are told apart by the longer gap that fewer readings need" (seed: u64) {
  var rig = Rig(seed)
  rig.interval = 1ms
    * if rig.rng.chance(0.5) { rig.rng.between(11, 20) } else { rig.rng.between(21, 100) }
  weight = rig.any_weight()
  for _ in 0..3 {
    expect rig.bear(weight, 3s) is [:captured(_)]
    expect rig.bear(0, rig.least_gap(weight)) == []
  }
}

test "a captured parcel is kept, however hard it's knocked or pressed" (
  seed: u64,
  is_pressed: Bool,
  is_clipped: Bool,
) {
  var rig = Rig(seed)
  if is_clipped { rig.clip() }
  weight = rig.any_weight()
  expect rig.bear(weight, 3s) is [:captured(_)]

  force = rig.rng.between(-1_000_000, 1_000_000)
  if is_pressed { expect rig.bear(weight + force.abs(), 300ms) == [] } else { rig.knock(force) }
  expect rig.bear(weight, 4s) == []
  expect rig.bear(0, 3s) == []
}

test "a parcel isn't reported because the one on top of it left with a swing" (seed: u64) {
  var rig = Rig(seed)
  lower = rig.any_weight()
  expect rig.bear(lower, 3s) is [:captured(_)]
  expect rig.bear(lower * rig.rng.between(2, 20), 4s) is [:captured(_)]

  // What's left may settle as late as the first reading of its removal, when it has hardly moved.
  var events = rig.bear(lower, 1ms * rig.rng.between(100, 1500))
  events += rig.bear(0, 3s)
  expect events == [] or (events is [:captured(weight)] and (weight.amount - lower).abs() <= 15)
}

test "the next parcel has its own event, whenever the container is made lighter before it" (
  seed: u64,
  handling: Handling,
  does_box_stay: Bool,
) {
  var rig = Rig.without_drift(seed)
  box = rig.start(has_box: true)
  last = rig.any_weight()
  expect rig.has_weighed(rig.bear(box + last, rig.time_to_settle()), last)

  left = if does_box_stay { box } else { 0 }
  lifted = box + last - left
  weight = max(rig.any_weight(), lifted / 10)

  gap = rig.least_gap(lifted)
  pause = 1ms * rig.rng.between(20, gap.ms())
  var events = rig.bear(left, pause)
  rig.scale.set_container(max(left - rig.rng.between(1, 10), 0))
  events += rig.bear(left, gap - pause)
  events += rig.handle(handling, left, weight)
  events += rig.bear(left, rig.time_to_settle())
  if handling == :snatched {
    expect events is [:missed(_)]
  } else {
    expect rig.has_weighed(events, left + weight - rig.scale.container)
  }
}

test "a snatched parcel is reported, whenever a far lighter container is set" (seed: u64) {
  var rig = Rig.without_drift(seed)
  weight = rig.any_weight()
  var stay = 1ms * rig.rng.between(400, 500)
  pause = 1ms * rig.rng.below(900)

  // Until the window has shown it to be heavier, the parcel may be the container. It then has to
  // outlast the debounce again.
  if pause < 400ms { stay = max(stay, pause + 210ms) }

  var events = rig.bear(0, 1s) + rig.bear(weight, min(pause, stay)) + rig.bear(0, pause - stay)
  rig.scale.set_container(rig.rng.between(1, weight / 10))
  events += rig.bear(weight, stay - pause) + rig.bear(0, rig.time_to_settle())
  expect events is [:missed(_)]
}
