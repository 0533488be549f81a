// A new scale can start from the correction that an earlier one had.
import settle { Missed, Scale, Settings, Weight, max_value }
import ./bench { Bench, usual }

fn restarted(correction: Int, settings: Settings = usual()) -> Bench {
  bench = Bench.with_any_zero(settings)
  Bench { ..bench, scale: Scale.with_correction(bench.scale.settings, correction) }
}

test "a saved correction counts from before the first reading" {
  var saved = restarted(40), forgotten = Bench()
  expect saved.scale.correction() == 40 and saved.scale.zero_state() == :unsteady
  saved.hold_each([40, 1040, 40])
  forgotten.hold_each([40, 1040, 40])
  expect saved.has_only_captured([100]) and saved.scale.zero_state() == :at_zero
  expect forgotten.has_only_captured([4, 104, 4])
}

test "the first reading after a restart is shown from the corrected zero point" {
  var bench = restarted(40)
  expect bench.scale.weight() is none
  bench.feed(1040)
  expect bench.scale.weight()?.steps == 100
}

test "a second scale starts from the first's correction, and captures what's on the pan" {
  var first = Bench()
  first.hold_each([0, 60])
  first.scale.set_zero()

  var second = restarted(first.scale.correction())
  second.hold_each([5060, 60, 2060])
  expect second.has_only_captured([500, 200])
}

test "a saved correction may be negative, and a container goes on top of it" {
  var bench = Bench { scale: Scale.with_correction(Settings { ..usual(), zero: 80_000 }, -70) }
  bench.scale.set_container(300)
  bench.hold_each([80_230, 80_730])
  expect bench.has_only_captured([50]) and bench.scale.correction() == -70
}

test "drift is followed from the saved correction" {
  var bench = restarted(40)
  bench.hold(48)
  expect bench.scale.correction() == 45
  bench.hold(48)
  expect bench.scale.correction() == 48 and bench.events == []
}

test "zeroing at the start still happens once on a scale with a saved correction" {
  var bench = restarted(40, Settings { ..usual(), zero_at_start: true })
  bench.hold_each([70, 1070])
  expect bench.has_only_captured([100]) and bench.scale.correction() == 70
  bench.hold(100, 2s)
  expect bench.has_only_captured([100, 3]) and bench.scale.correction() == 70
}

test "the zero point recovers from a saved correction that's too high" {
  var bench = restarted(60, Settings { ..usual(), recovery_wait: 5s })
  bench.hold(0, 5s)
  expect bench.scale.weight()?.steps == -6 and bench.scale.zero_state() == :low
  bench.hold(0, 1s)
  expect bench.scale.correction() == 0 and bench.events == []
}

test "a load that's snatched at the start has its peak from the corrected zero point" {
  var bench = restarted(-80)
  bench.hold(7920, 400ms)
  bench.hold(-80, 2s)
  expect bench.events
    == [:missed(Missed { arrived: 0s, peak: Weight { steps: 800, amount: 8000 } })]
}

test "a saved correction counts toward the limit, for drift and for the key" {
  var bench = restarted(95)
  bench.hold(103, 5s)
  expect bench.scale.correction() == 100
  expect bench.scale.set_zero() fails :out_of_range
  bench.hold(-100)
  bench.scale.set_zero()
  expect bench.scale.correction() == -100
}

test "a saved correction may be at the limit, and is refused past it" {
  (limit, sign) = (each(0, 100), each(1, -1))
  settings = Settings { ..usual(), zero_limit: limit }
  expect Scale.with_correction(settings, sign * limit).correction() == sign * limit

  too_far = each(sign * (limit + 1), Int.min_value(), Int.max_value())
  expect Scale.with_correction(settings, too_far) fails :over_limit
}

test "a saved correction is refused if it would put the zero point where no reading can be" {
  sign = each(1, -1)
  settings = Settings { ..usual(), zero: sign * (max_value - 40) }
  expect Scale.with_correction(settings, sign * 40).zero == sign * max_value
  expect Scale.with_correction(settings, sign * 41) fails :out_of_range
}
