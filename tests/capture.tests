import settle { Settings, Weight }
import ./bench { Bench, usual }
import ./signals { hum }

test "a parcel is captured once, after its swing has died down" {
  var bench = Bench()
  bench.hold(0)
  bench.swing(0, 1234, 1m)
  expect bench.events == [:captured(Weight { steps: 123, amount: 1230 })]
}

test "an empty sensor captures nothing, and nor does one that's pulled up" {
  var bench = Bench()
  bench.hold(each(0, 24, -500), 5s)
  expect bench.events == []
}

test "the lightest load is the least change" {
  var bench = Bench()
  bench.hold(25)
  expect bench.captures() == [30]
}

test "a knock doesn't capture a load again, even if it swings through zero" {
  var bench = Bench()
  bench.hold(200)
  bench.swing(each(260, 3000, -3000), 200)
  expect bench.events == [:captured(Weight { steps: 20, amount: 200 })]
}

test "a real change is captured, and a smaller one isn't" {
  (next, expected): (Int, List<Int>) =
    each((524, [500]), (525, [500, 530]), (476, [500]), (475, [500, 480]))

  var bench = Bench()
  bench.hold(500)
  bench.hold(next)
  expect bench.captures() == expected
}

test "parcels that are stacked and unstacked are captured as totals" {
  var bench = Bench()
  for (from, to) in [(0, 500), (500, 800), (800, 500), (500, 0)] { bench.swing(from, to) }
  expect bench.captures() == [500, 800, 500]
}

test "two parcels of one weight are both captured, with no rest between them" {
  gap = each(200ms, 210ms)
  var bench = Bench()
  bench.hold(500)
  bench.hold(0, gap)
  bench.hold(500)

  // Twenty readings span only 190 ms.
  expect bench.captures().size == if gap == 210ms { 2 } else { 1 }
}

test "a rest at zero ends a load, however long the debounce is" {
  var bench = Bench(Settings { ..usual(), debounce: 1h })
  for value in [500, 0, 500] { bench.hold(value) }
  expect bench.captures() == [500, 500]
}

test "a load that wavers around the lightest is captured once" {
  var bench = Bench()
  for _ in 0..10 {
    bench.hold(32)
    bench.hold(17)
  }

  expect bench.events == [:captured(Weight { steps: 3, amount: 30 })]
}

test "the first reading of a parcel doesn't capture the dirt that's under it" {
  var bench = Bench()
  bench.hold(15, 2s)
  bench.feed(27)
  bench.hold(215)
  expect bench.captures() == [220]
}

test "a light load isn't reported after a press, though its noise reaches down to empty" {
  var bench = Bench()
  bench.hold(28)

  // These put a low reading at the time when drift is next followed.
  bench.play(1s, time => hum(32, 24, time))
  bench.hold(300, 300ms)
  bench.play(1s, time => hum(32, 24, time))
  expect bench.events is [:captured(_)]
}
