// A law says nothing about a run that its conditions leave out. These show that they let in the
// ordinary ones.

const usual = Settings(10, 15)

// Each level is read for a second, every 10 ms, with a noise of up to 3.
fn holding(levels: [Value], from: Duration = 0s) -> List<(Duration, Value)> {
  List.filled_by(100 * levels.size, at => (from + 10ms * at, levels[at / 100] + at % 4))
}

fn feeds(readings: [(Duration, Value)]) -> List<Call> {
  readings.map(((time, value)) => :feed(time, value))
}

test "an undisturbed load is captured" {
  var scale = Scale(usual)
  expect count_captures(edit scale, 300, feeds(holding([300, 310])) + [:tare]) == 1
}

test "a noisy load comes to rest, and shows its weight" {
  var scale = Scale(usual)
  expect is_steady_after(edit scale, holding([0, 300]), 198, 199)
  expect is_steady_at_rest(edit scale, 800, 803, 10ms, holding([800], 2s)[..68])
  expect weight_at_rest(usual, 0, holding([0, 302]))?.shown.amount == 300
  expect weight_at_rest(usual, 40, holding([40, 342]))?.shown.amount == 300
}

test "the zero point follows drift" {
  var scale = Scale(usual)
  expect corrections(edit scale, feeds(holding([5, 10, 15]))).times == [520ms, 1520ms, 2520ms]
}

test "a tared box counts as staying while it's filled, knocked, emptied and uncovered" {
  var scale = Scale(usual), may_be_unstacked = false
  expect count_captures(edit scale, 300, feeds(holding([300])) + [:tare]) == 1

  knock: List<(Duration, Value)> = [(2s, 1500), (2s, 100)]
  for (time, value) in holding([800], 1s) + knock + holding([300, 300], 2s) {
    if time == 2200ms { scale.set_container(0) }
    expect read_box(edit scale, time, value, 0, 300, edit may_be_unstacked) == :stays
  }

  expect not may_be_unstacked
}

fn Onlooker.stages_of(edit self, edit scale: Scale, readings: [(Duration, Value)]) -> List<Stage> {
  var stages = List<Stage>()
  for (time, value) in readings {
    expect @is_content_with(edit scale, time, value)
    stages.push(@stage)
  }

  stages.dedup()
  stages
}

test "the onlooker follows a load that's snatched, and then one that's weighed" {
  var scale = Scale(Settings { ..usual, zero_limit: 0 }), onlooker = Onlooker {}
  stages = onlooker.stages_of(edit scale, holding([0, 500])[..140] + holding([0, 500], 2s))
  expect stages == [:unknown, :bare, :loaded, :bare, :loaded, :unknown]
}

// This rises by 10 a second, from 1000 to 1100.
fn creep(from: Duration) -> List<(Duration, Value)> {
  List.filled_by(1000, at => (from + 10ms * at, 1000 + at / 10))
}

test "the recorder holds a creeping load to one capture, until it stands still" {
  var scale = Scale(usual), recorder = Recorder { window: Window(usual.window) }
  for (time, value) in creep(0s) { expect recorder.is_content_with(edit scale, time, value) }
  expect recorder.captured_above == 0 and not recorder.has_stood_still

  for (time, value) in holding([1100, 1100], 10s) {
    expect recorder.is_content_with(edit scale, time, value)
  }

  expect recorder.has_stood_still
}

test "a parcel on a creeping load comes to rest" {
  var scale = Scale(usual)

  // The window is first full at 520 ms.
  readings = creep(0s)
  for (time, value) in readings[..52] { expect scale.feed(time, value) is none }
  expect is_addition_captured(edit scale, 1100, readings[52], readings[53..], holding([1140], 10s))
  expect scale.is_steady() and scale.weight()?.amount == 1140
}

test "the onlooker follows a load that jumps into a container that was tared as it crept" {
  var scale = Scale(usual)
  for (time, value) in creep(0s)[..200] { _ = scale.feed(time, value) }
  scale.tare()
  expect scale.loads.creep.is_hidden_by(scale.zero + scale.container)

  var onlooker = Onlooker { awaits_jump: true }
  readings = holding([1020, 1500], 2s)[..140] + holding([1020, 1500], 4s)
  expect onlooker.stages_of(edit scale, readings) == [:bare, :loaded, :bare, :loaded, :unknown]
}

test "the onlooker follows a load after the scale has zeroed itself" {
  var scale = Scale(Settings { ..usual, max_drift: 0, zero_at_start: true }), onlooker = Onlooker {}
  expect onlooker.stages_of(edit scale, holding([60, 500])) == [:unknown, :bare, :loaded, :unknown]
}

test "the laws tell zeroing from drift" {
  settings = Settings { ..usual, zero_at_start: true, recovery_wait: 0s }
  calls = feeds(holding([60, 20, 25, 90])) + [:set_zero]
  var one = Scale(settings), other = Scale(settings)
  expect count_raises(edit one, calls) == 1
  moves = corrections(edit other, calls)
  expect moves.zeroings.size == 3 and moves.times.size == 1
}

test "a noisy load in a container is compared over a restart" {
  var before = Scale(usual)
  calls = feeds(holding([60])) + [:set_zero, :set_container(300)] + feeds(holding([860], 1s))
  expect corrections(edit before, calls).zeroings == [62]
  expect compare_after_restart(before, holding([860])) == :same
  expect compare_after_restart(before, holding([900])) == :not_comparable
}

test "a load that drifts too steeply to be steady is counted to the end" {
  var scale = Scale(Settings(100, 15))
  readings: List<(Duration, Value)> =
    List.filled_by(200, at => (100ms * at, 10_000 + 2 * (at - 20).clamp(0, 150)))
  expect count_captures_of_drift(edit scale, feeds(readings)) == 1
  expect scale.weight()?.amount == 10_300
}
