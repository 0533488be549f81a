// Sensors whose readings stop at or below the bare pan, so that they cut off half of each swing.
import settle { Weight }
import ./bench { Bench }

fn clipped() -> Bench {
  var bench = Bench { ..Bench.with_zero(each(0, 80_000)), lowest: 0 }
  bench.hold(0, 3s)
  bench
}

test "parcels are told apart, though the sensor can't read below zero" {
  gap = each(800ms, 1200ms)
  var bench = clipped()
  for _ in 0..3 {
    bench.swing(0, 12_340)
    bench.swing(12_340, 0, gap)
  }

  expect bench.has_only_captured([1234, 1234, 1234])
}

test "such a sensor reports a quick second parcel that's snatched" {
  var bench = clipped()
  bench.swing(0, 5000)
  bench.swing(5000, 0, 800ms)
  bench.swing(0, 8000, 600ms)
  bench.swing(8000, 0)
  expect bench.events is [:captured(Weight { steps: 500, .. }), :missed(_)]
}

test "such a sensor keeps a parcel that's knocked below what it can read" {
  var bench = clipped()
  bench.swing(0, 200)
  bench.swing(-3000, 200)
  bench.swing(200, 0)
  expect bench.has_only_captured([20])
}
