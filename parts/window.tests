import random

fn filled(interval: Duration, values: [Value]) -> Window {
  var window = Window(400ms)
  for at, value in values { window.add(interval * at, value) }
  window
}

test "there's no summary until the readings cover the window's length" {
  expect filled(10ms, List.filled(40, 7)).summary() is none
  expect filled(10ms, List.filled(41, 7)).summary()
    == Summary { low: 7, high: 7, level: 7, slope: 0, middle: 200ms }
}

test "a slow sensor needs five readings" {
  expect filled(1m, [7, 7, 7, 7]).summary() is none
  expect filled(1m, [7, 7, 7, 7, 7]).summary() is not none
}

test "a silence doesn't fill the window" {
  var window = Window(400ms)
  for at in 0..20 { window.add(1ms * at, 7) }
  for at in 0..20 { window.add(1h + 1ms * at, 7) }
  expect window.summary() is none
}

test "old readings are forgotten" {
  expect filled(100ms, [900, 1, 2, 1, 2]).summary()?.high == 900
  expect filled(100ms, [900, 1, 2, 1, 2, 4]).summary()
    == Summary { low: 1, high: 4, level: 2, slope: 0, middle: 300ms }
}

test "a sustained level covers every reading since its time" {
  window = filled(100ms, [1, 5, 3, 7, 9])
  expect [-1ms, 0s, 100ms, 299ms, 300ms].map(time => window.sustained_since(time))
    == [none, 1, 3, 3, 7]
}

test "the slope is the rise or fall across the window" {
  sign = each(1, -1)
  expect filled(10ms, List.filled_by(41, at => sign * at)).summary()?.slope == 40
}

test "a slope of less than one unit between the halves isn't lost" {
  expect filled(100ms, [0, 0, 0, 1, 0]).summary()?.slope == 1
}

test "the level is the nearest unit on both sides of zero" {
  expect filled(100ms, [1, 1, 1, 0, 0]).summary()?.level == 1
  expect filled(100ms, [-1, -1, -1, 0, 0]).summary()?.level == -1
  expect filled(100ms, [-1, -1, 0, 0, 0]).summary()?.level == 0
}

test "readings with the same time take no more memory" {
  expect filled(0s, List.filled(1000, 7)).slices.size == 1
}

// The plain version keeps every reading, in its slice, and works the summary out in floats.
fn plain_summary(slices: [List<(Duration, Value)>]) -> Summary? {
  if slices.size < 5 { return none }
  values = slices.last_items(5).map(slice => slice.map(reading => Int(reading.1)))
  all = values.join([])
  times = slices.last_items(5).flat_map(slice => slice.map(reading => reading.0.micros()))
  slope = 2.0 * (mean(values[2] + values[3]) - mean(values[0] + values[1])).abs()
  Summary {
    low: try all.min(),
    high: try all.max(),
    level: try (mean(all) + 0.5).floor().to_int(),
    slope: try (slope - 1e-9).ceil().to_int(),
    middle: 1us * try mean(times).floor().to_int(),
  }
}

fn mean(values: [Int]) -> F64 { F64(values.sum()) / F64(values.size) }

test "the window agrees with one that keeps every reading" (seed: u64, length_ms: u8) {
  length = 1ms * Int(length_ms)
  var rng = random.new(seed), window = Window(length), time = -1s
  var slices = List<List<(Duration, Value)>>()
  for _ in 0..100 {
    time += if rng.chance(0.05) { 1h } else { 5ms * rng.below(4) }
    value = rng.between(-50, 50)
    window.add(time, value)
    if slices.is_empty() or time - slices[slices.size - 1][0].0 >= length / 4 { slices.push([]) }
    slices[slices.size - 1].push((time, value))
    expect window.summary() == plain_summary(slices)
  }
}
