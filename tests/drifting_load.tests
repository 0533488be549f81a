// A captured load may drift by `max_drift` in each `drift_interval`, steady or not.
import settle { Settings }
import ./bench { Bench, interval, rising, usual }

fn bare(settings: Settings = usual(), gap: Duration = interval) -> Bench {
  var bench = Bench { ..Bench.with_any_zero(settings), gap }
  bench.hold(0, 3s)
  bench
}

// This spreads by more than the tolerance, and less than a jump.
fn hum(time: Duration) -> Int {
  if time / interval % 2 == 0 { -9 } else { 9 }
}

test "drift that's too steep to be steady isn't captured" {
  var bench = bare(Settings(100, 15))
  bench.hold(10_000, 3s)
  bench.play(15s, time => 10_000 + rising(20.0, time))
  bench.hold(10_300, 3s)
  expect bench.has_only_captured([100])
}

test "drift under a hum isn't captured, and a pour is" {
  (rate, length, steps): (F64, Duration, List<Int>) =
    each((1.0, 30s, [100]), (20.0, 5s, [100, 110]))
  var bench = bare()
  bench.hold(1000, 3s)
  bench.play(length, time => 1000 + rising(rate, time) + hum(time))
  bench.hold(1000 + rising(rate, length), 3s)
  expect bench.has_only_captured(steps)
}

test "drift that's read every 300 ms isn't captured" {
  var bench = bare(gap: 300ms)
  bench.hold(1000, 9s)
  bench.play(120s, time => 1000 + rising(4.5, time))
  expect bench.has_only_captured([100])
}
