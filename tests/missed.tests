import random
import settle { Missed, Weight }
import ./bench { Bench }
import ./signals { hum }

test "a parcel that's snatched away is reported, with when it came and its peak" {
  var bench = Bench()
  bench.hold(0)
  bench.hold(400, 300ms)
  bench.hold(704, 50ms)
  bench.hold(400, 50ms)
  bench.hold(0)
  expect bench.events == [:missed(Missed { arrived: 1s, peak: Weight { steps: 70, amount: 700 } })]
}

test "the swing that a missed parcel leaves behind isn't another one" {
  var bench = Bench()
  bench.swing(0, 5000, 600ms)
  bench.swing(5000, 0)
  expect bench.missed_count() == 1 and bench.captures() == []
}

test "a captured parcel isn't reported, however roughly it's taken off" {
  var bench = Bench()
  bench.swing(0, 5000)
  bench.hold(9000, 300ms)
  bench.swing(5000, 0)
  expect bench.missed_count() == 0 and bench.captures() == [5000]
}

test "a tap that's shorter than the debounce isn't a load" {
  length = each(10ms, 200ms, 210ms)
  var bench = Bench()
  bench.hold(0)
  bench.hold(900, length)
  bench.hold(0)
  expect bench.missed_count() == if length == 210ms { 1 } else { 0 }
}

test "each of several hurried parcels is reported, with no rest between them" {
  var bench = Bench()
  bench.hold(500)
  for _ in 0..3 {
    bench.hold(0, 250ms)
    bench.hold(500, 250ms)
  }

  bench.hold(0)
  expect bench.missed_count() == 3 and bench.captures() == [500]
}

test "a load within the tolerance of the lightest isn't reported" {
  value = each(39, 40)
  var bench = Bench()
  bench.hold(value, 300ms)
  bench.hold(0)
  expect bench.missed_count() == if value == 40 { 1 } else { 0 }
}

test "a load that never settles is reported only when it leaves" {
  var bench = Bench()
  bench.play(1m, time => hum(4000, 4300, time, each_for: 100ms))
  expect bench.events == []
  bench.hold(0)
  expect bench.missed_count() == 1
}

test "a restless load is reported, though it keeps dipping nearly to empty" {
  var bench = Bench()
  bench.play(1m, time => hum(30, 170, time, each_for: 100ms))
  bench.hold(0)
  expect bench.missed_count() == 1
}

test "any load that outlasts the debounce and then reads as a clear one is reported in full" (
  seed: u64,
) {
  var bench = Bench(), rng = random.new(seed)
  readings = List.filled_by(rng.between(20, 40), _ => rng.between(25, 60)) + [rng.between(40, 60)]
  bench.hold(0)
  for value in readings { bench.feed(value) }
  bench.hold(0)
  expect bench.events is [:missed(missed)]
    and missed.arrived == 1s
    and missed.peak.steps == readings.map(value => (value + 5) / 10).max()
}
