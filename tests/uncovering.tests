// What's captured when a container is cleared, or set to something lighter.
import settle { Settings }
import ./bench { Bench }
import ./rig { Rig }
import ./signals { hum, interval, swinging }

test "a box that was filled and emptied isn't captured again when the container is cleared" {
  var bench = Bench.with_tared_box(300)
  bench.hold_each([800, 300])
  bench.scale.set_container(0)
  bench.hold_each([300, 0])
  expect bench.captures() == [300, 500] and bench.missed_count() == 0
}

test "a load that the container hid is captured when the container is cleared" {
  var bench = Bench.with_tared_box(300)
  bench.hold_each([0, 200])
  expect bench.captures() == [300]
  bench.scale.set_container(0)
  bench.hold_each([200, 0])
  expect bench.captures() == [300, 200] and bench.missed_count() == 0
}

test "a box isn't captured again after many fillings, or under a lighter container" {
  var bench = Bench.with_tared_box(300)
  for _ in 0..each(0, 1, 5) { bench.hold_each([800, 1200, 300]) }
  bench.scale.set_container(each(-50, 0, 100, 275, 279, 290))
  bench.play(2s, time => 296 + time / 10ms % 9)
  expect bench.captures()[1..].all(amount => amount == 500 or amount == 900)
  expect bench.missed_count() == 0
}

test "a box that the container always hid is captured, even after its contents were" {
  var bench = Bench.with_any_zero()
  bench.scale.set_container(300)
  bench.hold_each([0, 300, 800, 300])
  bench.scale.set_container(0)
  bench.hold(300)
  expect bench.captures() == [500, 300]
}

test "a light box stays known through the swing that heavy contents leave" {
  box = each(25, 100, 300)
  var bench = Bench.with_tared_box(box, :at_start)
  bench.swing(box, box + 30_000)
  bench.swing(box + 30_000, box, 250ms)
  if each(false, true) { bench.scale.set_container(0) }
  bench.swing(box + 8595, box)  // The same swing goes on.
  bench.scale.set_container(0)
  bench.hold(box)
  expect bench.events.size == 2
}

test "a box that quickly takes the place of another is captured when it's uncovered" {
  gross = each(300, 800, 12_640)
  var bench = Bench.with_tared_box(300)
  bench.swing(300, gross)
  bench.swing(gross, 0, 500ms)
  bench.swing(0, 300)
  bench.events.clear()
  bench.scale.set_container(0)
  bench.hold(300)
  expect bench.captures() == [300]
}

test "an uncovered box that's lifted before it comes to rest isn't reported" {
  var bench = Bench.with_tared_box(300)
  bench.hold(800)
  bench.swing(800, 300, 500ms)
  bench.scale.set_container(0)
  bench.hold(300, 300ms)
  bench.hold(0)
  expect bench.captures() == [300, 500] and bench.missed_count() == 0
}

test "contents that are snatched just before the container is cleared are reported" {
  var bench = Bench.with_tared_box(300)
  bench.hold(800, 300ms)
  bench.hold(300, 50ms)
  bench.scale.set_container(0)
  bench.hold(300)
  expect bench.captures() == [300] and bench.missed_count() == 1
}

test "emptying a box after the container is cleared captures what's left, as with any stack" {
  var bench = Bench.with_tared_box(300)
  bench.hold(800)
  bench.scale.set_container(0)
  bench.hold(800, each(0s, 1s))
  bench.hold(300)
  expect bench.captures() == [300, 500, 300]
}

test "under a heavy container, a box's drift isn't a new load, and a parcel isn't drift" {
  (parcel, drift): (Int, Int) = each((0, 60), (0, -60), (100, 0))
  var bench = Bench.with_tared_box(300)
  bench.scale.set_container(1000)
  bench.hold_each([1500, 300])
  bench.play(1m, time => 300 + parcel + drift * (time / 1s) / 60)
  bench.scale.set_container(0)
  bench.hold(300 + parcel + drift)
  expect bench.captures().size == if parcel > 0 { 3 } else { 2 }
}

test "a box isn't forgotten because noise makes it look like an empty sensor" {
  var bench = Bench.with_any_zero()
  bench.play(2s, time => 22 + time / 10ms % 9)
  bench.scale.tare()
  bench.hold_each([526, 26])
  bench.scale.set_container(0)
  bench.hold(26)
  expect bench.captures() == [30, 500]
}

test "a very light box isn't forgotten as the pan swings about it" {
  box = each(22, 24, 26)
  var rig = Rig.without_drift(u64(each(0..10)))

  // A box can drift below the lightest load once it has been captured.
  expect rig.bear(26, 2s) + rig.bear(box, 1s) is [:captured(_)]
  rig.scale.tare()
  expect rig.bear(box + 500, 3s) is [:captured(_)]
  expect rig.bear(box, 3s) == []
  rig.scale.set_container(0)
  expect rig.bear(box, 3s) == []
}

test "the lightest box isn't forgotten because a swing's middle is out by one" {
  var rig = Rig { ..Rig.without_drift(0), hertz: 6.935 }
  rig.use_settings(Settings(5, 0))
  expect rig.bear(10, 3s) is [:captured(_)]
  rig.scale.tare()
  for contents in 180..220 {
    expect rig.bear(10 + contents, 2s) is [:captured(_)]
    expect rig.bear(10, 2s) == []
  }

  rig.scale.set_container(0)
  expect rig.bear(10, 1s) == []
}

test "a light tray isn't forgotten when a heavy jar that was tared with it is lifted" {
  var bench = Bench.with_any_zero()
  bench.hold_each([60, 30_060])
  bench.scale.tare()
  bench.swing(30_060, 60)
  bench.scale.set_container(0)
  bench.hold(60)
  expect bench.captures() == [60, 30_060]
}

test "a box isn't forgotten under a container that's raised a little at a time" {
  var bench = Bench.with_any_zero()
  bench.hold(60)
  for at in 1..=4 {
    bench.scale.set_container(15 * at)
    bench.hold(60 + 100 * at)
  }

  bench.hold(60)
  bench.events.clear()
  bench.scale.set_container(0)
  bench.hold(60)
  expect bench.events == []
}

test "new contents that a heavier container hid aren't taken for those that just left" {
  var bench = Bench.with_tared_box(300)
  bench.hold(800)
  bench.hold(300, 250ms)
  bench.scale.set_container(1000)
  bench.hold(800)
  bench.scale.set_container(0)
  bench.hold(800)
  expect bench.captures() == [300, 500, 800]
}

test "the lightest load that a container hid on a box is captured, and a lighter one isn't" {
  (hidden, was_covered_by_contents) = (each(24, 25), each(false, true))
  var bench = Bench.with_tared_box(300)
  bench.scale.set_container(300 + hidden)
  if was_covered_by_contents { bench.hold(800) }
  bench.hold(300 + hidden, 700ms)
  bench.events.clear()
  bench.scale.set_container(0)
  bench.hold(300 + hidden)
  expect bench.captures() == if hidden == 25 { [330] } else { [] }
}

test "a slow pour under a heavy container isn't swallowed as the box's drift" {
  var bench = Bench.with_tared_box(300)
  bench.scale.set_container(1000)
  bench.play(10s, time => 300 + time / 100ms)
  bench.scale.set_container(0)
  bench.hold(400)
  expect bench.captures() == [300, 400]
}

test "the lightest box isn't forgotten when its readings dip by the tolerance" {
  var bench = Bench.with_tared_box(25, :at_start)
  bench.hold(10, 300ms)
  bench.hold_each([25, 525, 25])
  bench.scale.set_container(0)
  bench.hold(25)
  expect bench.captures() == [30, 500]
}

test "a snatched parcel is reported, though the container was cleared as the last one left" {
  var bench = Bench.with_tared_box(300)
  bench.swing(300, 5300)
  for at in 0..50 {
    if at == 10 { bench.scale.set_container(0) }
    bench.feed(swinging(5300, 0, interval * at))
  }

  bench.swing(0, 5000, 600ms)
  bench.swing(5000, 0)
  expect bench.captures() == [300, 5000] and bench.missed_count() == 1
}

test "a box that's lifted with its contents is let go of by the same swing" {
  var bench = Bench.with_tared_box(300)
  bench.hold(2000)

  // The readings pass the box's level a moment before the bare one. They turn for the second time
  // just as the debounce ends for the contents.
  bench.feed(200)
  bench.hold(-1000, 100ms)
  bench.hold(500, 90ms)
  bench.feed(450)
  bench.swing(400, 0, 260ms)

  bench.hold(300)
  bench.scale.set_container(0)
  bench.hold(300)
  expect bench.captures() == [300, 1700, 300]
}

test "a full box is told from the next box by the least gap, however fast the pan swings" {
  var rig = Rig { ..Rig.without_drift(0), hertz: 3.0 + F64(each(0..=200)) / 50.0 }
  gross = 300 * each(2, 5, 8, 12, 20)
  _ = rig.bear(300, 2s)
  rig.tare(300)
  expect rig.bear(gross, 2500ms) is [:captured(_)]
  expect rig.bear(0, rig.least_gap(gross)) + rig.bear(300, 2s) == []
  rig.scale.set_container(0)
  expect rig.has_weighed(rig.bear(300, 500ms), 300)
}

// Empties a tared box, and knocks it so that the pan turns at these levels. Returns what's captured
// when the container is then cleared.
fn uncovered_after(trough: Int, peak: Int) -> List<Int> {
  var bench = Bench.with_tared_box(300)
  bench.hold(5000)
  for value in [trough, peak] { bench.hold(value, 110ms) }
  bench.hold(300)
  bench.events.clear()
  bench.scale.set_container(0)
  bench.hold(300)
  bench.captures()
}

test "a box that's knocked as it's emptied isn't captured again" {
  expect uncovered_after(-8000, 1000) == []
}

type Trough = Int where -100_000 <= it <= -8000
type Peak = Int where 400 <= it <= 2000

test "no swing about a level far below zero passes for a lifted box" (trough: Trough, peak: Peak) {
  expect uncovered_after(trough, peak) == []
}

test "crumbs in a box aren't captured for their noise, whenever the container is cleared" {
  var bench = Bench.with_tared_box(300)
  bench.hold(800)
  bench.play(each(1s, 1010ms), time => hum(320, 328, time))
  bench.scale.set_container(0)
  bench.hold(324)
  expect bench.captures() == [300, 500]
}
