// What's captured when a container is cleared, or set to something lighter.
import ./bench { Bench }

fn Bench.hold_each(edit self, values: [Int]) {
  for value in values { @hold(value, 2s) }
}

fn with_tared_box() -> Bench {
  var bench = Bench()
  bench.hold_each([0, 300])
  bench.scale.tare()
  bench
}

test "a box that was filled and emptied isn't captured again when the container is cleared" {
  var bench = with_tared_box()
  bench.hold_each([800, 300])
  bench.scale.set_container(0)
  bench.hold_each([300, 0])
  expect bench.captures() == [300, 500] and bench.missed_count() == 0
}

test "a load that the container hid is captured when the container is cleared" {
  var bench = with_tared_box()
  bench.hold_each([0, 200])
  expect bench.captures() == [300]
  bench.scale.set_container(0)
  bench.hold_each([200, 0])
  expect bench.captures() == [300, 200] and bench.missed_count() == 0
}
