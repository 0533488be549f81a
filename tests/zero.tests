// What the bare sensor reads makes no difference, if it's given as `zero`.
import random
import ./bench { Bench, fading, swinging }

type Step = hold | swing | creep | tare | set_container

// Weights are near a few round ones, so that loads and containers often match.
fn Bench.work_through(edit self, steps: [Step], seed: u64) {
  var rng = random.new(seed), level = 0
  for step in steps {
    (from, to) = (level, max(300 * rng.between(-1, 3), 0) + rng.between(-1, 1) * rng.below(50))
    length = 10ms * rng.between(1, if rng.chance(0.5) { 60 } else { 400 })
    match step {
      :hold => @play(length, _ => to + rng.between(-4, 4))
      :swing => @play(length, time => swinging(from, to, time))
      :creep => @play(length, time => to - fading(40, 3.0, time))
      :tare => @scale.tare() catch _ {}
      :set_container => @scale.set_container(to)
    }

    if step is :hold | :swing | :creep { level = to }
  }
}

type Steps = List<Step> where it.size <= 30

test "any calls give the same events and weights at any zero" (seed: u64, steps: Steps) {
  var plain = Bench(), shifted = Bench.with_any_zero()
  plain.work_through(steps, seed)
  shifted.work_through(steps, seed)
  expect shifted.events == plain.events
  expect shifted.scale.weight() == plain.scale.weight()
  expect shifted.scale.correction() == plain.scale.correction()
}
