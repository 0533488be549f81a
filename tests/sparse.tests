// Readings that are far apart, or are stamped in batches, can make a swing look like a load.
import settle { Settings }
import ./bench { Bench, usual }
import ./signals { swinging, time_to_shrink }

test "lifting a captured parcel reports nothing, with a reading every 200 ms" {
  var bench = Bench.idle(3s, gap: 200ms)
  bench.swing(0, 12_340, 6s)
  bench.swing(12_340, 0, 6s)
  expect bench.has_only_captured([1234])
}

test "lifting a captured parcel reports nothing, with times that are rounded down to 250 ms" {
  var bench = Bench { ..Bench.with_any_zero(), batch: 250ms }
  bench.hold(0, 3s)
  bench.swing(0, 12_340, 5s)
  bench.swing(12_340, 0, 5s)
  expect bench.has_only_captured([1234])
}

test "a load is reported if it's there for three readings, and not for two" {
  count = each(2, 3)
  var bench = Bench.idle(3s, gap: 200ms)
  for _ in 0..count { bench.feed(8000) }
  bench.hold(0, 3s)
  expect bench.captures() == [] and bench.missed_count() == count - 2
}

type Level = light | clear
type Pause = no_time | short | long
type Stay = List<(Level, Pause)> where it.size <= 8

test "a load is reported just if it outlasts the debounce, and is read at three times" (
  stay: Stay,
) {
  var bench = Bench(Settings { ..usual(), max_slope: 0 })
  var times = Set<Duration>()
  var has_lasted = false
  bench.hold(0, 3s)
  for at, (level, pause) in stay {
    times.add(bench.time)
    if level == :clear and bench.time - 3s >= 200ms { has_lasted = true }
    bench.gap = match pause {
      :no_time => 0s
      :short => 50ms
      :long => 200ms
    }

    // It never comes to rest.
    bench.feed(if level == :clear { 8000 + 100 * at } else { 25 + 2 * at })
  }

  bench.gap = 200ms
  bench.hold(0, 3s)
  expect bench.missed_count() == if has_lasted and times.size >= 3 { 1 } else { 0 }
}

test "a box that stays doesn't count as a third reading of what was snatched from it" {
  (count, is_zeroed) = (each(2, 3), each(false, true))
  var bench = Bench { ..Bench(Settings { ..usual(), zero_at_start: is_zeroed }), gap: 200ms }
  for _ in 0..count { bench.feed(8000) }
  bench.hold(60, 400ms)
  if not is_zeroed { bench.scale.set_container(60) }
  bench.hold(60, 3s)
  expect bench.captures() == [] and bench.missed_count() == count - 2
}

type Mass = Int where 100 <= it <= 100_000
type Millis = Int where 1 <= it <= 1000

// Weighs a parcel on a pan that swings every 250 ms, and lifts it this long before a reading.
fn Bench.weigh_and_lift(edit self, weight: Mass, ahead: Millis) {
  @hold(0, 6s)
  @swing(0, weight, 9s)
  lead = 1ms * (ahead % @gap.ms())
  @play(9s, time => swinging(weight, 0, time + lead))
  expect @events is [:captured(_)]
}

test "with the debounce that README.md gives, no slow sensor reports a lifted parcel" (
  weight: Mass,
  gap: Millis,
  ahead: Millis,
) {
  var debounce = usual().debounce
  if 4 * gap > 3 * 250 {
    debounce = max(debounce, time_to_shrink(weight, usual().min_change))
  }

  var bench = Bench { ..Bench(Settings { ..usual(), debounce }), gap: 1ms * gap }
  bench.weigh_and_lift(weight, ahead)
}

test "with the debounce that README.md gives, no batched sensor reports a lifted parcel" (
  weight: Mass,
  batch: Millis,
  ahead: Millis,
) {
  debounce = if batch < 125 { 1ms * (125 + batch) } else { usual().debounce }
  var bench = Bench { ..Bench(Settings { ..usual(), debounce }), batch: 1ms * batch }
  bench.weigh_and_lift(weight, ahead)
}
