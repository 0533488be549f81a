import settle { Missed, NotSteady, Settings, Weight }
import ./bench { Bench, usual }
import ./signals { hum }

fn starting() -> Bench {
  Bench.with_any_zero(Settings { ..usual(), zero_at_start: true })
}

test "what's in range at the start is zeroed away, if zero_at_start is on" {
  var on = starting(), off = Bench()
  on.hold_each([40, 1040])
  off.hold_each([40, 1040])
  expect on.has_only_captured([100]) and off.has_only_captured([4, 104])
}

test "a load that's out of range at the start is captured, and the scale then zeroes just once" {
  var bench = starting()
  bench.hold_each([5040, 40, 90])
  expect bench.has_only_captured([504, 5])
}

test "a load that leaves too soon is reported by the time the scale zeroes" {
  // Under a container of 300, the pan reads empty before it's zeroed, so that peak counts from 0.
  (container, steps) = each((0, 800), (300, 774), (-300, 830))
  var bench = starting()
  bench.scale.set_container(container)
  bench.hold(8040, 400ms)
  while not bench.scale.is_steady() { bench.feed(40) }
  expect bench.missed_count() == 1
  bench.hold(40, 2s)
  expect bench.events
    == [:missed(Missed { arrived: 0s, peak: Weight { steps, amount: 10 * steps } })]
}

test "zeroing keeps a load's report only if it was clear of the new zero point and the container" {
  (net, container) = (each(39, 40), each(0, 300, -300))

  // With this debounce, the scale zeroes before it has seen the load leave.
  var bench = Bench.with_any_zero(Settings { ..usual(), zero_at_start: true, debounce: 1s })
  bench.scale.set_container(container)
  bench.play(2s, time => 40 + max(container, 0) + net + hum(0, 100, time))
  bench.hold(40, 2s)
  expect bench.captures() == [] and bench.missed_count() == net - 39
}

test "zeroing at the start passes over a level that's taken for the container, and keeps that" {
  var bench = starting()
  bench.scale.set_container(50)
  bench.hold(each(50, 25), 2s)
  expect bench.scale.correction() == 0
  bench.feed(50)
  bench.hold(20, 2s)
  expect bench.scale.correction() == 20 and bench.scale.container == 50 and bench.events == []
}

test "a tare calls off zeroing at the start" {
  var bench = starting()
  bench.hold(340, 2s)
  bench.scale.tare()
  bench.hold_each([40, 840])
  expect bench.has_only_captured([34, 50]) and bench.scale.correction() == 0
}

test "the key calls off zeroing at the start" {
  var bench = starting()
  bench.scale.set_container(50)
  bench.hold(50, 2s)
  bench.scale.set_zero()
  bench.hold(90, 2s)
  expect bench.has_only_captured([4]) and bench.scale.correction() == 50
}

test "a tare or a key that's refused doesn't call off zeroing at the start" {
  var bench = starting()
  expect bench.scale.tare() fails NotSteady {}
  bench.hold(-101, 2s)
  expect bench.scale.set_zero() fails :out_of_range
  bench.hold(100, 2s)
  expect bench.scale.correction() == 100 and bench.events == []
}

test "zeroing at the start happens just once, even if it needs no correction" {
  var bench = starting()
  bench.hold_each([0, 40])
  expect bench.has_only_captured([4]) and bench.scale.correction() == 0
}

test "what's zeroed isn't captured or reported, though a container below 0 makes it a load" {
  var bench = starting()
  bench.scale.set_container(-300)
  bench.hold_each([40, -260, 540])
  expect bench.has_only_captured([80]) and bench.scale.correction() == 40
}
