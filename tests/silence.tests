// Loads that creep while some readings are missing.
import ./bench { Bench, rising }

test "a creeping load is captured once, though a second of its readings is missing" {
  (rate, silence) = (each(8.0, -8.0), each(1s, 1200ms))
  var bench = Bench.with_any_zero()
  bench.hold(0, 3s)
  bench.play(3s, time => 1000 + rising(rate, time))
  bench.time += silence
  bench.play(61s - silence, time => 1000 + rising(rate, 3s + silence + time))
  expect bench.has_only_captured([100])
}
