import settle { Missed, Weight }
import ./bench { Bench }
import ./signals { hum, rising }

test "the key brings back a zero point that's outside the band" {
  var bench = Bench.with_any_zero()
  bench.hold_each([0, 30])
  expect bench.has_only_captured([3])
  bench.scale.set_zero()
  expect bench.scale.weight()?.steps == 0 and bench.scale.correction() == 30
  expect bench.scale.zero_state() == :at_zero
  bench.hold_each([2030, 30, 55])
  expect bench.has_only_captured([3, 200, 3])
}

test "the key is refused out of range or in motion" {
  var bench = Bench.idle(2s)
  for (level, correction) in [(60, 60), (100, 100), (101, 100), (-100, -100), (-101, -100)] {
    bench.hold(level, 2s)
    if level == correction {
      bench.scale.set_zero()
    } else {
      expect bench.scale.set_zero() fails :out_of_range
    }

    expect bench.scale.correction() == correction
  }

  bench.hold(5000, 100ms)
  expect bench.scale.set_zero() fails :unsteady
}

test "the key clears the container, unless it's refused" {
  var bench = Bench.with_any_zero()
  bench.scale.set_container(300)
  expect bench.scale.set_zero() fails :unsteady
  bench.hold(300)
  expect bench.scale.set_zero() fails :out_of_range
  expect bench.scale.container == 300
  bench.hold(50)
  bench.scale.set_zero()
  bench.hold_each([50, 150])
  expect bench.scale.container == 0 and bench.has_only_captured([10])
}

test "after the key, drift is followed from the new zero point, and is captured beyond the limit" {
  var bench = Bench.with_any_zero()
  bench.hold(80, 2s)
  bench.scale.set_zero()
  bench.play(50s, time => 80 + time / 1s)
  expect bench.scale.correction() == 100 and bench.has_only_captured([8, 3])
}

test "after the key, the lightest load is captured, though it's close to the last capture" {
  var bench = Bench.with_any_zero()
  bench.hold(30, 520ms)
  bench.feed(45)
  bench.scale.set_zero()
  bench.hold(55)
  expect bench.has_only_captured([3, 3])
}

test "a slow pour is captured, though what was zeroed had been creeping" {
  var bench = Bench.with_any_zero()
  bench.play(3s, time => 40 + time / 100ms)
  bench.scale.set_zero()
  bench.play(3s, time => 70 + time / 30ms)
  bench.hold(170)
  expect bench.has_only_captured([4, 10])
}

test "a load that's snatched straight after the key is reported with its own arrival and peak" {
  var bench = Bench.with_any_zero()
  bench.hold(60, 2s)
  bench.scale.set_zero()
  bench.hold(560, 300ms)
  bench.hold(60)
  expect bench.events[1..]
    == [:missed(Missed { arrived: 2s, peak: Weight { steps: 50, amount: 500 } })]
}

test "the key keeps the report of a load that left something behind" {
  var bench = Bench.with_any_zero()
  bench.hold(8000, 400ms)

  // The mean is too light to capture, and no reading has been both empty and steady.
  while not bench.scale.is_steady() {
    bench.feed(if bench.time.ms() % 130 == 0 { 26 } else { 20 })
  }

  expect bench.events == []
  bench.scale.set_zero()
  bench.hold(20)
  expect bench.events is [:missed(missed)] and missed.peak.steps == 798
}

test "after zeroing near the limit, a tare takes off what drift correction can't" {
  var bench = Bench.with_any_zero()
  bench.hold(-98)
  bench.scale.set_zero()
  bench.feed(0)
  while not bench.scale.is_steady() { bench.feed(-105) }
  bench.scale.tare()
  expect bench.scale.correction() + bench.scale.container == -105
}

test "the key zeroes a load that has drifted under a hum, and the next load weighs true" {
  var bench = Bench.idle(3s)
  bench.hold(40, 3s)
  bench.play(20s, time => 40 + rising(2.0, time) + hum(-9, 9, time))
  bench.hold(80, 3s)
  bench.scale.set_zero()
  bench.hold(80, 3s)
  bench.hold(1080, 3s)
  expect bench.has_only_captured([4, 100]) and bench.scale.correction() == 80
}
