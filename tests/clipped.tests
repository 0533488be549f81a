// Sensors whose readings stop at or below the bare pan, so that they cut off half of each swing.
import settle { Weight }
import ./bench { Bench }
import ./rig { Rig }

test "parcels are told apart, though the sensor can't read below zero" {
  gap = each(800ms, 1200ms)
  var bench = Bench { ..Bench.idle(3s), lowest: 0 }
  for _ in 0..3 {
    bench.swing(0, 12_340)
    bench.swing(12_340, 0, gap)
  }

  expect bench.has_only_captured([1234, 1234, 1234])
}

test "a sensor that can't read below zero reports a quick second parcel that's snatched" {
  // The times may start anywhere.
  var bench = Bench { ..Bench.with_any_zero(), lowest: 0, time: each(0s, -1h, 1_000_000_000s) }
  bench.hold(0, 3s)
  bench.swing(0, 5000)
  bench.swing(5000, 0, 800ms)
  bench.swing(0, 8000, 600ms)
  bench.swing(8000, 0)
  expect bench.events is [:captured(Weight { steps: 500, .. }), :missed(_)]
}

test "a parcel that's knocked below what the sensor can read has stayed on the pan" {
  var bench = Bench { ..Bench.idle(3s), lowest: 0 }
  bench.swing(0, 200)
  bench.swing(-3000, 200)
  bench.swing(200, 0)
  expect bench.has_only_captured([20])
}

// The pan that README.md describes, which loses only nine tenths of its swing in half a second.
fn springiest(seed: u64) -> Rig {
  var rig = Rig { ..Rig.without_drift(seed), damping: 9.22 }
  rig.hertz = 4.07 + 3.0 * rig.rng.float()
  rig.clip()
  rig
}

test "0.8 s between parcels is enough on README.md's pan, wherever the readings stop" (
  seed: u64,
  is_snatched: Bool,
) {
  var rig = springiest(seed)
  weight = rig.any_weight()
  expect rig.bear(0, 1s) == []
  for _ in 0..3 {
    stay = if is_snatched { 1ms * rig.rng.between(400, 600) } else { 3s }
    events = rig.bear(weight, stay) + rig.bear(0, 800ms)
    expect if is_snatched { events is [:missed(_)] } else { rig.has_weighed(events, weight) }
  }
}

test "0.8 s is enough on README.md's slowest pan, though the last peak is hardly more than noise" {
  var rig = Rig { ..springiest(u64(each(0..500))), hertz: 4.07, lowest: 0 }
  weight = rig.rng.between(700, 1100)
  for _ in 0..5 {
    expect rig.bear(weight, 1ms * rig.rng.between(450, 550)) + rig.bear(0, 800ms) is [:missed(_)]
  }
}

test "a load that's pressed with up to 30 times its weight as it lands is only captured" (
  seed: u64,
) {
  var rig = springiest(seed)
  weight = rig.any_weight()
  expect rig.bear(weight * rig.rng.between(2, 30), 1ms * rig.rng.between(200, 500)) == []
  expect rig.has_weighed(rig.bear(weight, 5s), weight)
}

test "a tared box is captured when it's uncovered only if it took another's place" (
  seed: u64,
  is_swapped: Bool,
) {
  var rig = springiest(seed)
  box = rig.any_weight()
  _ = rig.bear(box, 3s)
  rig.tare(box)
  expect rig.bear(box * rig.rng.between(2, 12), 4s) is [:captured(_)]
  expect rig.bear(if is_swapped { 0 } else { box }, 800ms) + rig.bear(box, 4s) == []
  rig.scale.set_container(0)
  events = rig.bear(box, 1s)
  expect if is_swapped { rig.has_weighed(events, box) } else { events == [] }
}
