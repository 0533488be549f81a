// What the bare sensor reads makes no difference, if it's given as `zero`, zeroed or saved.
import random
import settle { Scale, Settings }
import ./bench { Bench, usual }
import ./rig { Rig }
import ./signals { creeping, swinging }

type Step = hold | swing | creep | tare | set_container | set_zero

// Weights are near a few round ones, so that loads and containers often match.
fn Bench.work_through(edit self, steps: [Step], seed: u64) {
  var rng = random.new(seed), level = 0
  for step in steps {
    (from, to) = (level, max(300 * rng.between(-1, 3), 0) + rng.between(-1, 1) * rng.below(50))
    length = 10ms * rng.between(1, if rng.chance(0.5) { 60 } else { 400 })
    match step {
      :hold => @play(length, _ => to + rng.between(-4, 4))
      :swing => @play(length, time => swinging(from, to, time))
      :creep => @play(length, time => creeping(to - 40, to, 3.0, time))
      :tare => @scale.tare() catch _ {}
      :set_container => @scale.set_container(to)
      :set_zero => @scale.set_zero() catch _ {}
    }

    if step is :hold | :swing | :creep { level = to }
  }
}

type Steps = List<Step> where it.size <= 30

test "any calls give the same events and weights at any zero" (seed: u64, steps: Steps) {
  settings = each(usual(), Settings { ..usual(), zero_at_start: true, recovery_wait: 500ms })
  var plain = Bench(settings), shifted = Bench.with_any_zero(settings)
  plain.work_through(steps, seed)
  shifted.work_through(steps, seed)
  expect shifted.events == plain.events
  expect shifted.scale.weight() == plain.scale.weight()
  expect shifted.scale.correction() == plain.scale.correction()
  expect shifted.scale.zero_state() == plain.scale.zero_state()
}

type Way = key | start | recovery

fn zeroing_by(way: Way, settings: Settings) -> Settings {
  match way {
    :key => settings
    :start => Settings { ..settings, zero_at_start: true }
    :recovery => Settings { ..settings, recovery_wait: 0s }
  }
}

// Afterward, neither the window nor the last swing depends on what came before.
fn Bench.shake_to(edit self, level: Int) {
  for swing in [4000, -2000, 1000, -500] { @feed(level + swing) }
  while not @scale.is_steady() { @feed(level) }
}

// Recovery starts from 100, so a level has to be more than the band below that.
type Level = Int where -100 <= it < 90

test "whatever came before, a scale that's been zeroed is like one whose pan was always bare" (
  seed: u64,
  way: Way,
  level: Level,
  before: Steps,
  after: Steps,
) {
  // The two have different ranges, so neither may follow drift or be zeroed again.
  settings = Settings { ..usual(), max_drift: 0 }
  var zeroed = Bench(zeroing_by(way, settings)), bare = Bench.with_zero(level, settings)

  // Readings that are out of range leave the start to be zeroed.
  if way == :start { zeroed.offset = 1500 }
  zeroed.work_through(before.filter(step => way != :start or step != :tare), seed)
  zeroed.offset = 0
  if way == :recovery {
    zeroed.shake_to(100)
    zeroed.scale.set_zero()
  }

  if way == :start { zeroed.scale.set_container(0) }
  bare.hold(0, zeroed.time)
  bare.shake_to(0)
  zeroed.shake_to(level)
  if way == :key { zeroed.scale.set_zero() }
  expect zeroed.scale.zero == level

  // Nothing rests low enough for another recovery.
  lift = if way == :recovery { 80 } else { 0 }
  zeroed = Bench { ..zeroed, offset: level + lift, events: [] }
  bare.offset += lift

  // A tare inside the band depends on what's left of the limit.
  steps = after.filter(step => step != :set_zero and (step != :tare or level >= -90))
  zeroed.work_through(steps, seed)
  bare.work_through(steps, seed)
  expect zeroed.events == bare.events
}

test "on a noisy spring, each parcel after zeroing is weighed true or reported" (
  seed: u64,
  way: Way,
) {
  var rig = Rig.with_any_settings(seed)
  settings = zeroing_by(way, rig.scale.settings)
  rig.use_settings(settings)
  dirt = settings.step * rig.rng.between(-8, if way == :recovery { -3 } else { 8 })
  rig.position = F64(dirt)
  events = rig.bear(dirt, rig.time_to_settle())
  if way == :key {
    while not rig.scale.is_steady() { _ = rig.bear(dirt, rig.interval) }
    rig.scale.set_zero()
  } else {
    expect events == []
  }

  for _ in 0..3 {
    weight = rig.any_weight()
    if rig.rng.chance(0.5) {
      // The zero point is only as true as the mean that it was taken from.
      error = dirt - rig.scale.correction()
      expect error.abs() <= settings.tolerance
      expect rig.has_weighed(rig.bear(dirt + weight, rig.time_to_settle()), weight + error)
      expect rig.bear(dirt, rig.time_to_settle()) == []
    } else {
      expect rig.bear(dirt + weight, 400ms) == []
      expect rig.bear(dirt, rig.time_to_settle()) is [:missed(_)]
    }
  }
}

type Correction = Int where -100 <= it <= 100

test "a scale that starts from a correction is like one that was given the sum as its zero" (
  seed: u64,
  correction: Correction,
  steps: Steps,
) {
  // The two have different ranges, so the limit is one that neither can reach.
  wide = Settings { ..usual(), zero_limit: 10_000 }
  settings = each(wide, Settings { ..wide, zero_at_start: true, recovery_wait: 500ms })
  var plain = Bench.with_any_zero(settings)
  given = Settings { ..settings, zero: plain.offset - correction }
  var restarted = Bench { ..plain, scale: Scale.with_correction(given, correction) }

  plain.work_through(steps, seed)
  restarted.work_through(steps, seed)
  expect restarted.events == plain.events
  expect restarted.scale.weight() == plain.scale.weight()
  expect restarted.scale.correction() == plain.scale.correction() + correction
  expect restarted.scale.zero_state() == plain.scale.zero_state()
}

test "whatever came before, a load that stays on the pan reads the same after a restart" (
  seed: u64,
  steps: Steps,
) {
  settings = each(usual(), Settings { ..usual(), zero_at_start: true, recovery_wait: 500ms })
  var before = Bench.with_any_zero(settings)
  before.work_through(steps, seed)

  // This is out of range, and a load above any container.
  load = 2000 + Random.below(1000)
  before.hold(load)

  scale = Scale.with_correction(before.scale.settings, before.scale.correction())
  var after = Bench { scale, offset: before.offset }
  after.scale.set_container(before.scale.container)
  after.hold(load, 3s)

  shown = before.scale.weight() else panic("it has had a reading")
  expect after.scale.weight() == shown and after.events == [:captured(shown)]
  expect after.scale.correction() == before.scale.correction()
}
