// When a swing shows that a tared box was lifted along with its contents.
import ./bench { Bench }

// Rests at `size` above the middle, and then swings once about it, halving at each turn. The middle
// is then in doubt by three quarters of a hundredth of the size.
fn Bench.swing_about(edit self, middle: Int, size: Int) {
  @hold(middle + size)
  @hold(middle - size / 2, 110ms)
  @hold(middle + size / 4, 110ms)
}

fn Bench.is_captured_when_uncovered(edit self, value: Int, under: Int = 0) -> Bool {
  @hold(value)
  @events.clear()
  @scale.set_container(under)
  @hold(value)
  @events is [:captured(_)]
}

test "a box is kept if it's within three times a swing's doubt" {
  size = each(13_200, 13_400)
  var bench = Bench.with_tared_box(300, :at_start)
  bench.swing_about(0, size)
  expect bench.is_captured_when_uncovered(300) == (size == 13_200)
}

test "what's within twice a swing's doubt is taken to have stayed" {
  left = each(84, 85)
  var bench = Bench.with_tared_box(300, :at_start)
  bench.swing_about(0, 4000)
  expect bench.is_captured_when_uncovered(left) == (left == 85)
}

test "a light box is kept unless the swing's middle is nearer to bare" {
  middle = each(21, 22)
  var bench = Bench.with_tared_box(44, :at_start)
  bench.swing_about(middle, 1000)

  // This is a real change from what the swing may have left, but not from the box.
  expect bench.is_captured_when_uncovered(65) == (middle == 21)
}

test "a swing may be three times its doubt below zero, whatever the box stood on" {
  (middle, under) = (each(-269, -270), each(0, 1000))
  var bench = Bench.with_tared_box(under + 300, :at_start, under)
  bench.swing_about(middle, 12_000)
  expect bench.is_captured_when_uncovered(under + 300, under) == (middle == -269)
}

test "once a swing has shown the box, any later one that comes back up to it keeps it" {
  var bench = Bench.with_tared_box(300, :at_start)
  bench.swing_about(300, 8000)
  for value in [-1150, 575] { bench.hold(value, 110ms) }
  expect not bench.is_captured_when_uncovered(300)
}
