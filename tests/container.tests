import settle { Event, Missed, NotSteady, Settings, Weight }
import ./bench { Bench, usual }
import ./signals { hum, interval, swinging }

test "a tared box is left out of what's captured, without being rounded first" {
  var bench = Bench.with_tared_box(304, :dropped)
  expect bench.scale.container == 304 and bench.scale.weight()?.amount == 0
  bench.swing(304, 806)
  expect bench.captures() == [300, 500] and bench.missed_count() == 0
}

test "each filling of a box is a new load" {
  var bench = Bench.with_tared_box(304, :dropped)
  for value in [804, 304, 804] { bench.hold(value) }
  expect bench.captures() == [300, 500, 500]
}

test "lifting the box shows a negative weight, and putting it back captures nothing" {
  var bench = Bench.with_tared_box(304, :dropped)
  bench.swing(304, 0)
  expect bench.scale.weight()?.amount == -300
  bench.swing(0, 304)
  expect bench.events.size == 1
}

test "contents that are snatched from the box are reported" {
  var bench = Bench.with_tared_box(304, :dropped)
  bench.hold(804, 300ms)
  bench.hold(304)
  expect bench.events.last() is some(:missed(missed)) and missed.peak.amount == 500
}

test "changing the container doesn't capture an undisturbed load again, or report it" {
  var bench = Bench.with_tared_box(304, :dropped)
  for container in [304, 0, 100, 9000, -50, 0] {
    bench.scale.set_container(container)
    bench.hold(304)
  }

  bench.hold(0)
  expect bench.events.size == 1
}

test "a container can be set while it's still swinging" {
  (gross, expected): (Int, List<Int>) = each((300, []), (800, [500]))
  var bench = Bench.with_any_zero()
  bench.swing(0, gross, 400ms)
  bench.scale.set_container(300)
  bench.hold(gross)
  expect bench.captures() == expected and bench.missed_count() == 0
}

test "clearing the container as a parcel leaves doesn't lose its report" {
  var bench = Bench.with_tared_box(304, :dropped)
  bench.hold(804, 300ms)
  bench.hold(0, 50ms)
  bench.scale.set_container(0)
  bench.hold(0)
  expect bench.missed_count() == 1
}

test "taring is refused in motion" {
  var bench = Bench.with_tared_box(304, :dropped)
  bench.feed(900)
  expect bench.scale.tare() fails NotSteady {}
  expect bench.scale.container == 304
}

test "taring a bare sensor clears the container, and drift isn't taken off twice" {
  var bench = Bench.with_tared_box(304, :dropped)
  bench.hold(9, 700ms)
  bench.scale.tare()
  bench.hold(9, 3s)
  expect bench.scale.container == 0 and bench.scale.weight()?.amount == 0
}

test "drift is corrected while the box is off, and not while it's on" {
  var bench = Bench.with_tared_box(304, :dropped)
  bench.hold(310, 3s)
  expect bench.scale.correction() == 0
  bench.hold(6, 3s)
  bench.hold(310)
  expect bench.scale.correction() == 6 and bench.scale.weight()?.amount == 0
}

test "a box that's knocked just as it's tared isn't reported" {
  var bench = Bench.with_tared_box(304, :dropped)
  bench.swing(900, 304)
  expect bench.captures() == [300] and bench.missed_count() == 0
}

type Mass = Int where 40 <= it <= 30_000
type Readings = Int where 0 <= it <= 40

test "a report is timed from its own load, however soon that follows a tare" (
  contents: Mass,
  pause: Readings,
  stay: Readings,
) {
  var bench = Bench.with_tared_box(304, :dropped)
  bench.hold(304, 10ms * pause)
  arrived = bench.time
  bench.hold(304 + contents, 10ms * stay)
  bench.hold(304)

  // It takes 21 readings to span the debounce.
  if stay < 21 {
    expect bench.missed_count() == 0
  } else {
    expect bench.events is [_, :missed(missed)] and missed.arrived == arrived
  }
}

test "a box isn't reported, at whatever point of its swing it's set as the container" {
  was_captured = each(true, false)
  pause = each(0..80)
  var bench = Bench.with_any_zero()
  bench.hold(if was_captured { 300 } else { 0 })

  // Neither the knock nor the landing takes the readings back down to empty.
  for at in 0..300 {
    if at == pause { bench.scale.set_container(300) }
    bench.feed(swinging(if was_captured { 550 } else { 0 }, 300, interval * at))
  }

  bench.hold(0)
  expect bench.missed_count() == 0
}

test "contents aren't reported with the arrival or the peak of a box that was captured" {
  var bench = Bench.with_any_zero()
  bench.hold(2000, 50ms)
  bench.hold(300, 950ms)
  bench.hold(800, 50ms)
  bench.scale.set_container(300)
  bench.hold(800, 300ms)
  bench.hold(300)
  expect bench.events is [:captured(_), :missed(missed)]
    and missed.arrived == 1050ms
    and missed.peak.amount == 500
}

test "the lightest contents are captured from a box's first filling, as from its second" {
  contents = each(24, 25, 30, 36)
  var bench = Bench.with_any_zero()

  // The noise decides which of the box's readings is held, so try it both ways up.
  sign = each(1, -1)
  bench.play(2s, time => 300 + sign * hum(4, -4, time))
  bench.scale.tare()
  for _ in 0..2 {
    bench.play(2s, time => 300 + contents + hum(4, -4, time))
    bench.hold(300)
  }

  expect bench.captures().size == if contents >= 25 { 3 } else { 1 }
  expect bench.missed_count() == 0
}

test "setting the same container again doesn't lose a report" {
  var bench = Bench.with_tared_box(304, :dropped)
  bench.hold(804, 300ms)
  bench.hold(304, 50ms)
  bench.scale.set_container(304)
  bench.hold(304)
  expect bench.missed_count() == 1
}

test "a container that's as light as drift isn't taken off twice" {
  var bench = Bench.with_any_zero()
  bench.scale.set_container(10)
  bench.hold(10, 5s)
  bench.hold(510)
  expect bench.scale.correction() == 0 and bench.captures() == [500]
}

test "drift is still corrected while a light container is off" {
  drift = each(-4, 4)
  var bench = Bench.with_any_zero()
  bench.scale.set_container(10)
  bench.hold(drift, 2s)
  expect bench.scale.correction() == drift
}

test "a light container is tared when drift correction is off" {
  var bench = Bench.with_any_zero(Settings { ..usual(), zero_limit: 0 })
  bench.hold(10)
  bench.scale.tare()
  bench.hold(10, 5s)
  bench.hold(510)
  expect bench.captures() == [500]
}

test "the display comes to 0 after a tare, whatever is left of the limit" {
  (level, zero_limit) = (each(-12..=12), each(0, 3, 100))
  var bench = Bench.with_any_zero(Settings { ..usual(), zero_limit })
  bench.hold(level)
  bench.scale.tare()
  bench.hold(level, 3s)
  expect bench.scale.weight()?.amount == 0
}

test "setting the next container as a far heavier parcel leaves doesn't lose its report" {
  var bench = Bench.with_any_zero()
  bench.swing(0, 8000, 600ms)
  bench.hold(0, 50ms)
  bench.scale.set_container(300)
  bench.hold(0)
  expect bench.missed_count() == 1
}

test "a box that's set as the container isn't reported for its own overshoot" {
  var bench = Bench.with_any_zero()
  for value in [300, 600, 300] { bench.hold(value, 150ms) }
  bench.scale.set_container(300)
  bench.hold(300)
  expect bench.events == []
}

test "a box that's set as the container isn't reported, on a sensor that reads far above 0" {
  var bench = Bench.with_zero(80_000)
  bench.hold(0, 2s)
  bench.hold(300, 400ms)
  bench.scale.set_container(300)
  bench.hold(300, 2s)
  expect bench.events == []
}

test "a parcel that leaves as a container is set is reported, on a sensor that reads far below 0" {
  var bench = Bench.with_zero(-80_000)
  bench.hold(0, 2s)
  bench.hold(8000, 450ms)
  bench.scale.set_container(300)
  bench.hold(0, 2s)
  expect bench.events
    == [:missed(Missed { arrived: 2s, peak: Weight { steps: 770, amount: 7700 } })]
}

test "a heavier container keeps a load's report only if that was a clear load above it" {
  gross = each(324, 325, 330, 339, 340)
  var bench = Bench.idle(2s)
  bench.hold(gross, 400ms)
  bench.scale.set_container(300)
  bench.hold(300, 2s)
  report = Event.missed(Missed { arrived: 2s, peak: Weight { steps: 4, amount: 40 } })
  expect bench.events == if gross == 340 { [report] } else { [] }
}

test "a light container is tared at once if the zero point may not drift" {
  var bench = Bench.with_any_zero(Settings { ..usual(), max_drift: 0 })
  bench.hold(10, 2s)
  bench.scale.tare()
  expect bench.scale.weight()?.steps == 0 and bench.scale.correction() == 0
  bench.hold(10, 1m)
  bench.hold(1010, 2s)
  expect bench.has_only_captured([100])
}

test "with max_drift at 0, a tare clears the container if that alone shows 0" {
  (level, zero_band) = (each(-5, -4, 2, 4, 5), each(0, 10))
  var bench = Bench.with_any_zero(Settings { ..usual(), max_drift: 0, zero_band })
  bench.scale.set_container(300)
  bench.hold(level, 2s)
  bench.scale.tare()
  expect bench.scale.container == if level.abs() < 5 { 0 } else { level }
}
