// Loads near the lightest, on the simulated spring with any step, tolerance and window.
import settle { Settings }
import ./rig { Rig }

// Up to about twice the lightest load that neither noise nor drift can hide. Drift counts only with
// a step of 1, where a box that's followed by `max_drift` comes within the tolerance of its
// contents.
fn Rig.light_weight(edit self) -> Int {
  settings = @scale.settings
  least = max(settings.min_change + @noise(), settings.tolerance + settings.max_drift + 1)
  least + @rng.below(settings.min_change)
}

// The tare may be a little off, and the limits that are tested here count from it.
fn Rig.start_from_tare(edit self, has_box: Bool) -> Int {
  _ = @start(has_box)
  @scale.container
}

test "the lightest loads are each captured once" (seed: u64, has_box: Bool) {
  var rig = Rig.with_any_settings(seed)
  box = rig.start_from_tare(has_box)
  for _ in 0..3 {
    weight = rig.light_weight()
    expect rig.has_weighed(rig.bear(box + weight, rig.time_to_settle()), weight)
    expect rig.bear(box, rig.time_to_settle()) == []
  }
}

test "a load that noise makes come and go is captured at most once" (seed: u64, has_box: Bool) {
  var rig = Rig.with_any_settings(seed)
  box = rig.start_from_tare(has_box)
  weight = rig.scale.settings.min_change + rig.rng.between(-rig.noise(), rig.noise())
  events = rig.bear(box + weight, 10s)
  expect events == [] or rig.has_weighed(events, weight)
}

test "a light load is kept when it's knocked or pressed, and the next is told from it" (
  seed: u64,
  has_box: Bool,
  is_pressed: Bool,
) {
  var rig = Rig.with_any_settings(seed)
  box = rig.start_from_tare(has_box)
  weight = rig.light_weight()
  expect rig.bear(box + weight, rig.time_to_settle()) is [:captured(_)]

  force = weight * rig.rng.between(-20, 20)
  if is_pressed {
    expect rig.bear(box + weight + force.abs(), 150ms) == []
  } else {
    rig.knock(force)
  }

  expect rig.bear(box + weight, rig.time_to_settle()) == []
  expect rig.bear(box, rig.least_gap(weight)) == []
  expect rig.bear(box + weight, rig.time_to_settle()) is [:captured(_)]
}

test "a light box is captured once, though it's tared, filled, emptied and uncovered" (seed: u64) {
  var rig = Rig.with_any_settings(seed)
  box = rig.light_weight()
  expect rig.bear(box, rig.time_to_settle()) is [:captured(_)]
  rig.tare(box)
  expect rig.bear(box + rig.any_weight(), rig.time_to_settle()) is [:captured(_)]
  expect rig.bear(box, rig.time_to_settle()) == []
  rig.scale.set_container(0)
  expect rig.bear(box, rig.time_to_settle()) == []
}

test "dirt that's lighter than any load has no event, and hides none" (seed: u64, has_box: Bool) {
  var rig = Rig.with_any_settings(seed)
  settings = Settings { ..rig.scale.settings, zero_limit: 0 }
  rig.use_settings(settings)
  box = rig.start_from_tare(has_box)

  // Noise and the last of a swing may move a window's mean by a third of the tolerance.
  dirt = settings.min_change - 1 - settings.tolerance / 3 - rig.rng.below(settings.step)
  expect rig.bear(box + dirt, rig.time_to_settle()) == []

  weight = settings.min_change * rig.rng.between(4, 20)
  expect rig.has_weighed(rig.bear(box + weight, rig.time_to_settle()), weight)
  expect rig.bear(box + dirt, rig.time_to_settle()) == []
  expect rig.bear(box + weight, 400ms) == []
  expect rig.bear(box + dirt, rig.time_to_settle()) is [:missed(_)]
  rig.scale.set_container(0)
  expect rig.bear(box + dirt, rig.time_to_settle()) == []
}

test "a container of a step or two is taken off just once" (seed: u64) {
  var rig = Rig.with_any_settings(seed)
  step = rig.scale.settings.step
  box = rig.rng.between(step, 2 * step)
  rig.scale.set_container(box)
  expect rig.bear(box, 10s) == []
  expect rig.scale.correction() == 0

  weight = rig.any_weight()
  expect rig.has_weighed(rig.bear(box + weight, rig.time_to_settle()), weight)
}

test "a load whose mean is never empty is kept, though its noise is" (seed: u64, is_pressed: Bool) {
  var rig = Rig.without_drift(seed)
  weight = rig.scale.settings.min_change + rig.rng.between(2, rig.noise())
  expect rig.bear(weight, 5s) is [:captured(_)]
  for _ in 0..5 {
    force = weight * rig.rng.between(-20, 20)
    if is_pressed { expect rig.bear(weight + force.abs(), 300ms) == [] } else { rig.knock(force) }
    expect rig.bear(weight, 3s) == []
  }
}
