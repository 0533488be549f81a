// Loads that creep or change while some readings are missing.
import random
import settle { Settings }
import ./bench { Bench, usual }
import ./signals { rising }

test "a creeping load is captured once, though a second of its readings is missing" {
  (rate, silence) = (each(8.0, -8.0), each(1s, 1200ms))
  var bench = Bench.idle(3s)
  bench.play(3s, time => 1000 + rising(rate, time))
  bench.time += silence
  bench.play(61s - silence, time => 1000 + rising(rate, 3s + silence + time))
  expect bench.has_only_captured([100])
}

type Spacing = Int where 1 <= it <= 150
type Silence = Int where 1 <= it <= 1500

// A run of readings, and the silence after it. Each is in milliseconds.
type Burst { length: Silence, silence: Silence }
type Bursts = List<Burst> where 1 <= it.size <= 6

test "readings that go on creeping haven't stood still, whichever of them are missing" (
  seed: u64,
  spacing: Spacing,
  bursts: Bursts,
) {
  // This is too fast for drift, and no silence makes a jump of it.
  var rng = random.new(seed)
  var bench = Bench { ..Bench(Settings { ..usual(), min_change: 100 }), gap: 1ms * spacing }
  rate = each(1.0, -1.0) * (6.0 + 2.0 * rng.float())
  while bench.events.is_empty() { bench.feed(10_000 + rising(rate, bench.time)) }
  while bench.time < 30s {
    for burst in bursts {
      end = bench.time + 1ms * burst.length
      while bench.time < end { bench.feed(10_000 + rising(rate, bench.time)) }
      bench.time += 1ms * burst.silence
    }
  }

  // It speeds up, so that it would soon be captured if it had seemed to stand still.
  level = 10_000 + rising(rate, bench.time)
  bench.gap = 10ms
  bench.play(25s, time => level + rising(2.0 * rate, time))
  expect bench.events is [:captured(_)]
}

test "a load at rest is seen to stand still, however few readings come" (
  spacing: Silence,
  bursts: Bursts,
) {
  var bench = Bench { ..Bench(), gap: 1ms * spacing }
  while bench.time < 30s {
    for burst in bursts {
      bench.hold(1000, bench.gap + 1ms * burst.length)
      bench.time += 1ms * burst.silence
    }
  }

  // This pour would pass for creep if it hadn't.
  bench.gap = 10ms
  bench.play(5s, time => 1000 + rising(20.0, time))
  bench.hold(1100)
  expect bench.captures().size >= 2
}

test "a change in a silence that makes a jump gives just one more capture" {
  var bench = Bench()
  bench.play(3s, time => 1000 + rising(8.0, time))
  bench.time += 5s
  bench.play(1m, time => 1000 + rising(8.0, 8s + time))
  expect bench.has_only_captured([100, 107])
}

test "a change in a silence is a new total only if it's at least min_change" {
  (level, steps): (Int, List<Int>) = each((1024, [100]), (1025, [100, 103]))
  var bench = Bench.idle(3s)
  bench.hold(1000, 3s)
  bench.time += 60s
  bench.hold(level, 3s)
  expect bench.has_only_captured(steps)
}
