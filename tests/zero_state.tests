import settle { Settings, ZeroState }
import ./bench { Bench, usual }

fn Bench.states_at(edit self, levels: [Int]) -> List<ZeroState> {
  var states = List<ZeroState>()
  for level in levels {
    @hold(level, 2s)
    states.push(@scale.zero_state())
  }

  states
}

test "with a limit of 0, a low pan is too low" {
  var bench = Bench.with_any_zero(Settings { ..usual(), zero_limit: 0 })
  expect bench.scale.zero_state() == :unsteady
  expect bench.states_at([2, 3, -10, -11]) == [:at_zero, :off_zero, :off_zero, :too_low]
}

test "low is measured from the zero point and the range from my zero, whatever the container" {
  var bench = Bench.with_any_zero(Settings { ..usual(), max_drift: 0 })
  bench.hold(50)
  bench.scale.set_zero()
  bench.scale.set_container(each(0, 300, -11))
  expect bench.states_at([350, 48, 40, 39, -100, -101])
    == [:off_zero, :at_zero, :off_zero, :low, :low, :too_low]
  bench.feed(50)
  expect bench.scale.zero_state() == :unsteady
}

test "a quarter of a step is at zero, even outside the band" {
  var bench = Bench.with_any_zero(Settings { ..Settings(12, 15), zero_band: 0 })
  expect bench.states_at([4, 3, -3, -4]) == [:off_zero, :at_zero, :at_zero, :low]
}
