import settle { Settings }
import ./bench { Bench, usual }

fn recovering(wait: Duration = 5s) -> Bench {
  Bench.with_any_zero(Settings { ..usual(), recovery_wait: wait })
}

test "the zero point recovers when what was zeroed is taken off" {
  var bench = recovering()
  bench.hold_each([0, 50])
  bench.scale.tare()
  bench.scale.set_zero()
  expect bench.scale.container == 0 and bench.scale.correction() == 50
  bench.hold(0, 5s)
  expect bench.scale.weight()?.steps == -5 and bench.scale.zero_state() == :low
  bench.hold(0, 1s)
  expect bench.scale.correction() == 0
  bench.hold(50, 2s)
  expect bench.has_only_captured([5, 5])
}

test "recovery keeps the container, and is off by default" {
  (settings, steps, correction) =
    each((Settings { ..usual(), recovery_wait: 5s }, 50, -40), (usual(), 46, 0))
  var bench = Bench(Settings { ..settings, zero: 80_000 })
  bench.scale.set_container(300)
  bench.hold(80_000, 2s)
  bench.hold(79_960, 6s)
  bench.hold(80_760, 2s)
  expect bench.has_only_captured([steps])
  expect bench.scale.correction() == correction and bench.scale.container == 300
}

test "a missing pan isn't zeroed, and a jump calls off the wait for recovery" {
  var bench = recovering()
  bench.hold(0, 2s)
  bench.hold(-3000, 20s)
  expect bench.scale.zero_state() == :too_low and bench.scale.correction() == 0
  bench.hold(-40, 4s)
  bench.feed(-10)
  bench.hold(-40, 5s)
  expect bench.scale.zero_state() == :low and bench.scale.correction() == 0
  bench.hold(-40, 1s)
  expect bench.scale.zero_state() == :at_zero and bench.scale.correction() == -40
  expect bench.events == []
}

test "the wait for recovery runs from the first steady reading that's low" {
  wait = each(0s, 10ms, 5s)
  var bench = recovering(wait)

  // The window is first full at 520 ms.
  bench.hold(-11, 520ms + wait)
  expect bench.scale.correction() == 0
  bench.feed(-11)
  expect bench.scale.correction() == -11
}

test "a wobble that's less than a jump only holds up recovery" {
  spike = each(24, 25)
  var bench = recovering()
  bench.hold(-40, 5500ms)
  bench.feed(-40 + spike)
  bench.hold(-40, 400ms)
  expect bench.scale.correction() == 0
  bench.hold(-40, 400ms)
  expect bench.scale.correction() == if spike == 24 { -40 } else { 0 }
}

test "a steady reading that isn't low calls off the wait for recovery" {
  level = each(-10, -11)
  var bench = Bench(Settings { ..usual(), max_drift: 0, recovery_wait: 5s })
  bench.hold_each([-12, level, -12])
  expect bench.scale.correction() == if level == -11 { -12 } else { 0 }
}

test "the wait for recovery runs while the mean is out of range" {
  var bench = recovering()
  bench.hold(-101, 10s)
  expect bench.scale.correction() == 0
  bench.hold(-100)
  expect bench.scale.correction() == -100
}

test "recovery passes over a low level that was tared, until the container is cleared" {
  var bench = recovering()
  bench.hold(-40, 2s)
  bench.scale.tare()
  bench.hold(-40, 4s)
  expect bench.scale.correction() == 0
  bench.scale.set_container(0)
  bench.feed(-40)
  expect bench.scale.correction() == -40
}

test "each recovery has a wait of its own" {
  var bench = Bench(Settings { ..usual(), window: 0s, zero_band: 0, recovery_wait: 1s })
  while bench.scale.correction() == 0 and bench.time < 1m { bench.feed(-40) }
  bench.hold(-44, 1s)
  expect bench.scale.correction() == -40
  bench.feed(-44)
  expect bench.scale.correction() == -44
}

test "recovery never raises the zero point" {
  var bench = recovering()
  bench.hold(-40, 5s)
  bench.hold(40, 1m)
  expect bench.has_only_captured([4]) and bench.scale.correction() == 0
}
