import settle { BadCorrection, BadReading, CantZero, NotSteady, Scale, Settings, Weight, max_value }
import ./bench { Bench, usual }
import ./signals { hum }

test "a scale isn't steady until it has watched for a whole window" {
  var bench = Bench()
  expect bench.scale.weight() is none and not bench.scale.is_steady()
  bench.hold(0, 500ms)
  expect not bench.scale.is_steady()
  bench.hold(0, 30ms)
  expect bench.scale.is_steady()
}

test "a spread of the tolerance is steady, and one more isn't" {
  spread = each(15, 16)
  var bench = Bench()
  bench.play(1s, time => hum(0, spread, time))
  expect bench.scale.is_steady() == (spread == 15)
}

test "a creep that's within the tolerance isn't steady if its slope is too large" {
  sign = each(1, -1)
  var bench = Bench(), lenient = Bench(Settings { ..usual(), max_slope: 15 })
  bench.play(2s, time => sign * (time / 50ms))
  lenient.play(2s, time => sign * (time / 50ms))
  expect not bench.scale.is_steady() and lenient.scale.is_steady()
}

test "one stray reading ends the rest at once, for a whole window" {
  var bench = Bench()
  bench.hold(0)
  bench.feed(16)
  for _ in 0..50 {
    expect not bench.scale.is_steady()
    bench.feed(0)
  }

  bench.hold(0, 200ms)
  expect bench.scale.is_steady()
}

test "the display shows the mean at rest, and the latest reading in motion" {
  var bench = Bench(Settings { ..usual(), zero: -8000 })
  bench.play(1s, time => hum(-7507, -7493, time))
  expect bench.scale.weight() == Weight { steps: 50, amount: 500 }
  bench.feed(-8126)
  expect bench.scale.weight() == Weight { steps: -13, amount: -130 }
}

test "a bad reading is refused, and changes nothing" {
  var scale = Scale(usual())
  _ = scale.feed(-5s, 30)
  expect scale.feed(-6s, 70) fails :out_of_order
  expect scale.feed(9s, each(max_value + 1, -max_value - 1, Int.min_value())) fails :out_of_range
  expect scale.weight()?.amount == 30
  expect scale.feed(-5s, 40) succeeds
}

test "each refusal says why" {
  expect "{BadReading.out_of_range}" == "the reading is more than 100000000000000000 from 0"
  expect "{BadReading.out_of_order}" == "the reading is older than the one before it"
  expect "{NotSteady {}}" == "the readings aren't steady"
  expect "{CantZero.unsteady}" == "the readings aren't steady"
  expect "{BadCorrection.over_limit}" == "the correction is more than zero_limit allows"
  expect "{BadCorrection.out_of_range}"
    == "the corrected zero point is more than 100000000000000000 from 0"
}
