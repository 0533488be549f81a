// Loads that come and go while the pan is still swinging.
import settle { Settings, Weight }
import ./bench { Bench, usual }
import ./signals { Ring, creeping, time_to_shrink }

test "a second parcel of the same weight is captured, though the pan still swings" {
  var bench = Bench.idle(2s)
  bench.swing(0, 12_340)
  bench.swing(12_340, 0, each(500ms, 800ms, 1200ms))
  bench.swing(0, 12_340)
  bench.swing(12_340, 0)
  expect bench.captures() == [12_340, 12_340] and bench.missed_count() == 0
}

test "a quick second parcel that's snatched is reported" {
  var bench = Bench.idle(2s)
  bench.swing(0, 5000)
  bench.swing(5000, 0, 800ms)
  bench.swing(0, 8000, 600ms)
  bench.swing(8000, 0)
  expect bench.events is [:captured(Weight { steps: 500, .. }), :missed(_)]
}

test "a snatched parcel is reported, though another follows it quickly" {
  var bench = Bench.idle(2s)
  bench.swing(0, 8000, 600ms)
  bench.swing(8000, 0, 800ms)
  bench.swing(0, 5000)
  bench.swing(5000, 0)
  expect bench.events is [:missed(_), :captured(Weight { steps: 500, .. })]
}

test "a parcel that's knocked through zero has stayed on the pan" {
  weight = each(200, 12_340)
  var bench = Bench.idle(2s)
  bench.swing(0, weight)
  bench.swing(-3000, weight)
  bench.swing(weight, 0)
  expect bench.captures() == [weight] and bench.missed_count() == 0
}

test "a parcel that's lowered slowly and then snatched needs no longer a gap" {
  length = each(250ms, 500ms, 1s, 2s)
  var bench = Bench.idle(2s)
  bench.play(length, time => 8000 * time.ms() / length.ms())
  bench.swing(8000, 0, 500ms)
  expect bench.missed_count() == 1
}

test "a pan that swings about empty still has to wait for the debounce" {
  gap = each(800ms, 1300ms)
  var bench = Bench(Settings { ..usual(), debounce: 1s })
  bench.swing(0, 12_340)
  bench.swing(12_340, 0, gap)
  bench.swing(0, 12_340)
  expect bench.captures().size == if gap > 1s { 2 } else { 1 }
}

type Mass = Int where 100 <= it <= 100_000
type Tenths = Int where 1 <= it <= 100
type Stay = Int where 400 <= it <= 600
type Gap = Int where 500 <= it <= 1500

test "half a second is enough after a parcel of up to ten times the weight" (
  second: Mass,
  ratio: Tenths,
  first_stay: Stay?,
  second_stay: Stay?,
  gap: Gap,
) {
  first = max(100, second * ratio / 10)
  var bench = Bench.idle(2s)
  for (weight, stay) in [(first, first_stay), (Int(second), second_stay)] {
    bench.swing(0, weight, 1ms * (stay else 4000))
    bench.swing(weight, 0, 1ms * gap)
    expect bench.events.size == 1 and bench.missed_count() == if stay is none { 0 } else { 1 }
    bench.events.clear()
  }
}

type Percent = Int where 0 <= it <= 30
type Pitch = Int where 12 <= it <= 30

test "a pan that rings tells parcels apart once its swing has shrunk below min_change" (
  weight: Mass,
  share: Percent,
  pitch: Pitch,
  is_clipped: Bool,
) {
  var bench = Bench { ..Bench.idle(2s), lowest: if is_clipped { 0 } else { none } }
  ring = Ring { percent: share, hertz: pitch }
  gap = time_to_shrink(weight, usual().min_change - 1) + usual().debounce + 20ms
  for _ in 0..3 {
    bench.swing(0, weight, 3s, ring)
    bench.swing(weight, 0, gap, ring)
  }

  expect bench.captures().size == 3 and bench.missed_count() == 0
}

test "a swing that comes back to within the tolerance of a load has kept it" {
  (top, captures) = each((485, 1), (484, 2))
  var bench = Bench.idle(2s)
  bench.hold(500)

  // These turning points are about a level far below empty.
  for value in [-4000, top, -1000] { bench.hold(value, 110ms) }
  bench.hold(500)
  expect bench.captures().size == captures
}

test "a sensor that lags needs the debounce after its readings have fallen to empty" {
  gap = each(830ms, 840ms)
  var bench = Bench.idle(2s)
  bench.hold(12_340)

  // The first empty reading is at 630 ms.
  bench.play(gap, time => creeping(12_340, 0, 0.1, time))
  bench.hold(12_340)
  expect bench.captures().size == if gap == 840ms { 2 } else { 1 }
}
