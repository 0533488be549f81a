// Loads that go on creeping after they've landed.
import random
import settle { Event, Weight }
import ./bench { Bench, interval }

// What a load reads as it creeps up to 2000, with a time constant in seconds.
fn creep(time: Duration, lag: F64 = 8.0) -> Int {
  (2000.0 * (1.0 - (-time.float_seconds() / lag).exp())).round().to_int() else panic("it's finite")
}

fn bare() -> Bench {
  var bench = Bench.with_any_zero()
  bench.hold(0, 2s)
  bench
}

const first_capture = Event.captured(Weight { steps: 188, amount: 1880 })

test "a load that creeps is captured once" {
  var bench = bare()
  bench.play(100s, time => creep(time))
  expect bench.events == [first_capture]
}

test "a load that creeps for longer on a slow, noisy sensor is captured once" (seed: u64) {
  var bench = Bench(), rng = random.new(seed)
  for at in -20..1200 {
    bench.feed(creep(100ms * max(at, 0), 20.0) + rng.between(-3, 3))
    bench.time += 100ms - interval
  }

  expect bench.events is [:captured(_)]
}

test "a parcel that's put on a creeping load is captured as a new total, once" {
  var bench = bare()
  bench.play(100s, time => creep(time) + if time >= 25s { 3000 } else { 0 })
  expect bench.events == [first_capture, :captured(Weight { steps: 492, amount: 4920 })]
}

test "all that a load crept counts as captured, when it's knocked, tared and uncovered" {
  var bench = bare()
  bench.play(100s, time => creep(time))
  bench.swing(5000, 2000)
  bench.scale.tare()
  bench.hold(2000, 2s)
  bench.scale.set_container(0)
  bench.hold(2000, 2s)
  expect bench.events == [first_capture]
}

test "a pour onto a load that has stood still is captured" {
  var bench = bare()
  bench.hold(1000, 3s)
  bench.play(5s, time => 1000 + time / 50ms)
  bench.hold(1100, 3s)
  expect bench.captures() == [1000, 1100] and bench.missed_count() == 0
}
