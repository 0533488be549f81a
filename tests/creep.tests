// Loads that go on creeping after they've landed.
import random
import settle { Event, Settings, Weight }
import ./bench { Bench, usual }
import ./signals { creeping, hum, interval, swinging }

const first_capture = Event.captured(Weight { steps: 188, amount: 1880 })

test "a load that creeps is captured once" {
  var bench = Bench.idle(2s)
  bench.play(100s, time => creeping(0, 2000, 8.0, time))
  expect bench.events == [first_capture]
}

test "a load that creeps up to its weight is captured once" {
  lag = each(0.1, 0.5, 1.0, 3.0)
  var bench = Bench()
  bench.play(40s, time => creeping(0, 2000, lag, time))
  expect bench.captures().size == 1
}

test "a load that creeps for minutes is captured once, if it may drift as fast as it may slope" {
  lag = each(10.0, 20.0)
  var bench =
    Bench(Settings { ..usual(), max_drift: usual().max_slope, drift_interval: usual().window })
  bench.play(200s, time => creeping(0, 2000, lag, time))
  expect bench.captures().size == 1
}

// Reads a slower creep every 100 ms, with a noise of up to 3. Returns the events, and whether the
// readings made a jump after the first.
fn read_noisy_creep(seed: u64) -> (List<Event>, Bool) {
  var bench = Bench(), rng = random.new(seed), values = List<Int>(), has_jumped = false
  for at in -20..1200 {
    value = creeping(0, 2000, 20.0, 100ms * max(at, 0)) + rng.between(-3, 3)
    values.push(value)

    // The window is four pairs of readings, and one or two more.
    window = values.last_items(10 - values.size % 2)
    if bench.events.size > 0 and window.any(other => value - other >= 25) { has_jumped = true }
    bench.feed(value)
    bench.time += 100ms - interval
  }

  (bench.events, has_jumped)
}

test "a load that creeps for two minutes on a slow, noisy sensor is captured once" {
  expect read_noisy_creep(u64(each(0..1000))).0 is [:captured(_)]
}

test "a noisy creep is captured again only in the rare run where its noise makes a jump" (
  seed: u64,
) {
  (events, has_jumped) = read_noisy_creep(seed)
  expect events is [:captured(_)] or (has_jumped and events is [:captured(_), :captured(_)])
}

expect read_noisy_creep(4_877_558_708_027_860_131) is ([:captured(_), :captured(_)], true)

test "a parcel that's put on a creeping load is captured as a new total, once" {
  var bench = Bench.idle(2s)
  bench.play(100s, time => creeping(0, 2000, 8.0, time) + if time >= 25s { 3000 } else { 0 })
  expect bench.events == [first_capture, :captured(Weight { steps: 492, amount: 4920 })]
}

test "all that a load crept counts as captured, when it's knocked, tared and uncovered" {
  var bench = Bench.idle(2s)
  bench.play(100s, time => creeping(0, 2000, 8.0, time))
  bench.swing(5000, 2000)
  bench.scale.tare()
  bench.hold(2000, 2s)
  bench.scale.set_container(0)
  bench.hold(2000, 2s)
  expect bench.events == [first_capture]
}

test "a box that crept isn't captured again when it's tared, filled, emptied and uncovered" {
  var bench = Bench.idle(2s)
  bench.play(100s, time => creeping(0, 2000, 8.0, time))
  bench.scale.tare()
  for value in [2500, 2000] { bench.hold(value) }
  bench.scale.set_container(0)
  bench.hold(2000)
  expect bench.captures() == [1880, 500] and bench.missed_count() == 0
}

test "a pour onto a load that has stood still is captured" {
  var bench = Bench.idle(2s)
  bench.hold(1000, 3s)
  bench.play(5s, time => 1000 + time / 50ms)
  bench.hold(1100, 3s)
  expect bench.captures() == [1000, 1100] and bench.missed_count() == 0
}

// Adds 40 in two halves, each of which is too much to be steady and too little for a jump.
fn Bench.sprinkle_on(edit self, level: Int) {
  @hold(level + 20, 700ms)
  @hold(level + 40, 700ms)
}

test "the start of the readings is a jump, and standing still takes a whole interval" {
  length = each(1520ms, 1530ms)
  var bench = Bench()

  // The window is first full at 520 ms.
  bench.hold(1000, length)
  bench.sprinkle_on(1000)
  expect bench.captures() == if length == 1530ms { [1000, 1040] } else { [1000] }
}

test "readings have stood still if their mean has moved by no more than half of max_drift" {
  (moved, max_drift) = (each(-3, -2, 2, 3), each(3, 4, 5, 6))
  var bench = Bench(Settings { ..usual(), max_drift })
  bench.hold(1000 - moved, 530ms)
  bench.hold(1000)
  bench.sprinkle_on(1000)
  expect bench.captures().size == if 2 * moved.abs() <= max_drift { 2 } else { 1 }
}

test "readings that aren't steady haven't stood still, whatever their mean does" {
  wobble = each(7, 8)
  var bench = Bench()
  bench.hold(1000, 700ms)
  bench.play(3s, time => 1000 + hum(wobble, -wobble, time))
  bench.hold(1010, 100ms)
  bench.sprinkle_on(995)
  bench.sprinkle_on(1035)
  expect bench.captures().size == if wobble == 7 { 3 } else { 1 }
}

test "readings stand still within two seconds of when a creep stops" {
  length = 10ms * each(300..400)
  var bench = Bench.idle(2s)
  bench.play(length, time => 1000 + time / 80ms)
  level = 1000 + length / 80ms
  bench.hold(level, 2s)
  expect bench.captures().size == 1
  bench.sprinkle_on(level)
  expect bench.captures().size == 2
}

test "a spread of min_change is a jump, which allows just one more capture" {
  spike = each(24, 25)
  var bench = Bench.idle(2s)
  bench.hold(1000, 700ms)
  bench.feed(1000 + spike)
  bench.play(30s, time => 1000 + time / 80ms)
  expect bench.captures().size == if spike == 25 { 2 } else { 1 }
}

test "a change is measured from where the load had crept to, before or after it stands still" {
  (direction, change, pause) = (each(1, -1), each(-25, -24, 24, 25), each(700ms, 3s))
  var bench = Bench.idle(2s)
  bench.play(10s, time => 1000 + direction * (time / 100ms))
  bench.hold(1000 + direction * 100, pause)
  bench.hold(1000 + direction * 100 + change)
  expect bench.captures().size == if change.abs() == 25 { 2 } else { 1 }
}

test "the first readings of the lightest parcel aren't taken for creep" {
  var bench = Bench.idle(2s)
  bench.hold(1000, 700ms)
  bench.play(250ms, time => 1000 + time / 10ms)
  bench.hold(1025)
  expect bench.captures() == [1000, 1030]
}

test "a hand that slowly presses or lifts a load just after its capture isn't taken for creep" {
  direction = each(1, -1)
  var bench = Bench.idle(2s)
  bench.hold(1000, 700ms)
  bench.play(3s, time => 1000 + direction * (time / 30ms))
  bench.hold(1000)
  expect bench.captures() == [1000]
}

test "parcels that creep alike are each captured once, with no rest between them" {
  var bench = Bench.idle(2s)
  for _ in 0..3 {
    bench.play(each(1s, 6s), time => 1000 + time / 80ms)
    bench.hold(0, 300ms)
  }

  expect bench.captures() == [1000, 1000, 1000] and bench.missed_count() == 0
}

test "a creep that's tared as it's captured isn't taken for contents, or reported" {
  var bench = Bench.idle(2s)
  while bench.events.is_empty() { bench.feed(creeping(0, 2000, 8.0, bench.time - 2s)) }
  bench.scale.tare()

  // This is too fast to be steady, and too slow for a jump.
  level = creeping(0, 2000, 8.0, bench.time - 2s)
  bench.play(3s, time => level + time / 30ms)
  bench.hold(level + 100, 3s)
  bench.hold(0)
  expect bench.events == [first_capture]
}

test "a slow pour has its first capture on time, though the box was tared as soon as it could be" {
  var bench = Bench.with_any_zero()

  // An earlier load's creep says nothing of the box.
  bench.play(2s, time => 1000 + time / 80ms)
  bench.hold(0, 2s)
  bench.events.clear()

  while bench.events.is_empty() { bench.feed(swinging(0, 300, bench.time - 4s)) }
  bench.scale.tare()
  tared = bench.time
  while bench.scale.weight()?.amount != 30 and bench.time < 1m {
    bench.feed(300 + (bench.time - tared) / 80ms)
  }

  expect bench.captures() == [300, 30]
}

test "a light load that gently takes the place of another is captured" {
  var bench = Bench.idle(2s)
  bench.hold(40, 700ms)
  for level in [20, 0, 20, 40] { bench.hold(level, 700ms) }
  expect bench.captures() == [40, 40]
}

test "each capture of a pour from standing still comes as if nothing could creep" {
  (under, expected): (Int, List<Int>) = each((0, [30, 70, 110]), (1000, [1000, 1050, 1100]))
  var bench = Bench.idle(2s)
  bench.hold(under, 2s)
  bench.play(12s, time => under + time / 80ms)
  expect bench.captures() == expected
}

test "a shorter drift_interval lets a pour begin sooner after a capture" {
  drift_interval = each(400ms, 1s)
  var bench = Bench(Settings { ..usual(), max_drift: 2, drift_interval })
  bench.hold(1000)
  bench.sprinkle_on(1000)
  expect bench.captures().size == if drift_interval == 400ms { 2 } else { 1 }
}

test "a higher min_change or a lower max_slope keeps noise from making a jump" {
  (min_change, max_slope, captures) = each((25, 8, 2), (35, 8, 1), (25, 3, 1))
  var bench = Bench(Settings { ..usual(), min_change, max_slope })

  // There's a burst of noise just after the load would usually be captured.
  bench.play(
    100s,
    time => creeping(0, 2000, 8.0, time) + if 23s <= time < 24s { hum(0, 18, time) } else { 0 },
  )
  expect bench.captures().size == captures
}

test "contents can pass for a container's creep, if that has ebbed away with no rest since" {
  pause = each(0ms, 700ms)
  var bench = Bench.idle(2s)
  bench.play(2s, time => 300 + time / 100ms)
  bench.scale.tare()
  bench.play(10s, time => 320 + time / 100ms)

  // This is too fast to be steady, and too slow for a jump.
  bench.play(3s, time => 420 - time / 30ms)
  bench.hold(320, pause)
  bench.hold(420)
  expect bench.captures().size == if pause == 700ms { 2 } else { 1 }
}
