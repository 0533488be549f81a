// Readings that are far apart, or are stamped in batches, can make a swing look like a load.
import ./bench { Bench }

test "lifting a captured parcel reports nothing, with a reading every 200 ms" {
  var bench = Bench { ..Bench.with_any_zero(), gap: 200ms }
  bench.hold(0, 3s)
  bench.swing(0, 12_340, 6s)
  bench.swing(12_340, 0, 6s)
  expect bench.has_only_captured([1234])
}

test "nor does it if the times are rounded down to 250 ms" {
  var bench = Bench { ..Bench.with_any_zero(), batch: 250ms }
  bench.hold(0, 3s)
  bench.swing(0, 12_340, 5s)
  bench.swing(12_340, 0, 5s)
  expect bench.has_only_captured([1234])
}

test "a load is reported if it's there for three readings, and not for two" {
  count = each(2, 3)
  var bench = Bench { ..Bench.with_any_zero(), gap: 200ms }
  bench.hold(0, 3s)
  for _ in 0..count { bench.feed(8000) }
  bench.hold(0, 3s)
  expect bench.captures() == [] and bench.missed_count() == count - 2
}
