// The zero point follows the drift of a bare pan.
import settle { Settings }
import ./bench { Bench, usual }
import ./signals { hum, rising }

test "an empty sensor's drift is corrected quietly, and the next parcel weighs true" {
  sign = each(1, -1)
  var bench = Bench()
  bench.play(80s, time => sign * (time / 1s))
  bench.hold(sign * 80, 3s)
  expect bench.events == [] and bench.scale.correction() == sign * 80
  bench.swing(sign * 80, sign * 80 + 500)
  expect bench.captures() == [500]
}

test "correction stops at the limit, and the rest shows as weight" {
  sign = each(1, -1)
  var bench = Bench(Settings { ..usual(), zero: 7000, zero_limit: 33 })
  bench.play(54s, time => 7000 + sign * (time / 1s))
  expect bench.scale.correction() == sign * 33 and bench.scale.zero == 7000 + sign * 33
  expect bench.scale.weight()?.amount == sign * 20
}

test "drift that comes back doesn't use up the limit" {
  var bench = Bench(Settings { ..usual(), zero_limit: 10 })
  for level in [10, 0, -10, 0, 10] {
    bench.hold(level, 4s)
    expect bench.scale.correction() == level
  }
}

test "a limit of 0 turns correction off" {
  var bench = Bench(Settings { ..usual(), zero_limit: 0 })
  bench.hold(5, 5s)
  expect bench.scale.correction() == 0
}

test "the zero point follows only a level that's inside the band" {
  level = each(10, 11, -10, -11, 500)
  var bench = Bench()
  bench.hold(level, 5s)
  expect bench.scale.correction() == if level.abs() <= 10 { level } else { 0 }
}

test "the zero point stays put while readings near it aren't steady" {
  var bench = Bench()
  bench.play(10s, time => hum(-3, 13, time))
  expect bench.scale.correction() == 0
}

test "the zero point moves once in each interval" {
  var bench = Bench(Settings { ..usual(), max_drift: 2 })
  for expected in [2, 4, 6, 8, 9, 9] {
    bench.hold(9)
    expect bench.scale.correction() == expected
  }
}

test "the zero point makes up for each interval that ends between two steady readings" {
  var bench = Bench { ..Bench(Settings { ..usual(), max_drift: 2 }), gap: 3s }
  for expected in [0, 0, 0, 0, 2, 8, 9] {
    bench.feed(9)
    expect bench.scale.correction() == expected
  }

  expect bench.events == []
}

test "with a drift_interval of 0, the zero point moves at every steady reading" {
  var bench = Bench(Settings { ..usual(), max_drift: 1, drift_interval: 0s })
  for (time, expected) in [(510ms, 0), (520ms, 1), (580ms, 7), (590ms, 8), (3s, 8)] {
    while bench.time <= time { bench.feed(8) }
    expect bench.scale.correction() == expected
  }

  expect bench.events == []
}

test "a slow pour isn't swallowed as drift" {
  var bench = Bench()
  bench.hold(0)
  bench.play(50s, time => time / 100ms)
  bench.hold(500, 3s)
  expect 0 <= bench.scale.correction() <= 15
  expect bench.captures().last() is some(last) and 500 - 40 <= last <= 500
}

test "a bare pan that's read every 300 ms keeps its zero point" {
  var bench = Bench.idle(3s, gap: 300ms)
  bench.play(18s, time => rising(4.8, time))
  bench.hold(86, 6s)
  expect bench.events == [] and bench.scale.correction() == 86
}

type Millis = Int where 1 <= it <= 3000
type Rate = Int where 1 <= it <= 50
type Gaps = List<Millis> where 1 <= it.size <= 5

test "the zero point moves at the rate that's allowed, give or take an interval's worth" (
  drift_interval: Millis,
  max_drift: Rate,
  gaps: Gaps,
  is_shaken: Bool,
) {
  // The pan is so far from the zero point that this never catches up.
  far = each(1, -1) * 100_000_000
  wide = Settings {
    ..usual(),
    zero_limit: far.abs(),
    zero_band: far.abs(),
    min_change: 2 * far.abs(),
  }

  var bench = Bench(Settings { ..wide, max_drift, drift_interval: 1ms * drift_interval })
  while not bench.scale.is_steady() { bench.feed(far) }

  var earlier = List<(Duration, Int)>()
  for at in 0..100 {
    time = bench.time
    bench.gap = 1ms * gaps[at % gaps.size]
    bench.feed(far - if is_shaken and at % 30 == 10 { 20 * far.sign() } else { 0 })
    correction = bench.scale.correction().abs()
    for (then, before) in earlier {
      ahead = (correction - before) * drift_interval - max_drift * (time - then).ms()
      expect ahead <= max_drift * drift_interval
      if not is_shaken { expect -ahead <= max_drift * drift_interval }
    }

    earlier.push((time, correction))
  }
}
