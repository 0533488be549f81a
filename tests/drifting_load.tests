// A captured load may drift by `max_drift` in each `drift_interval`, steady or not.
import random
import settle { Settings }
import ./bench { Bench, usual }
import ./signals { hum, nearest, rising }

test "a load that drifts for minutes is captured once, even if it's then knocked" {
  sign = each(1, -1)
  var bench = Bench()
  bench.hold(5000)
  bench.play(2m, time => 5000 + sign * (time / 250ms))
  bench.swing(7000, 5000 + sign * 480)
  expect bench.captures() == [5000] and bench.scale.correction() == 0
}

test "a slow rise is a load's drift, unless max_drift is 0" {
  (max_drift, steps): (Int, List<Int>) = each((5, [100]), (0, [100, 103, 105]))
  var bench = Bench.idle(3s, Settings { ..usual(), max_drift })
  bench.hold(1000, 3s)
  bench.play(60s, time => 1000 + rising(1.0, time))
  expect bench.has_only_captured(steps)
}

test "drift that's too steep to be steady isn't captured" {
  var bench = Bench.idle(3s, Settings(100, 15))
  bench.hold(10_000, 3s)
  bench.play(15s, time => 10_000 + rising(20.0, time))
  bench.hold(10_300, 3s)
  expect bench.has_only_captured([100])
}

test "drift under a hum isn't captured, and a pour is" {
  (rate, length, steps): (F64, Duration, List<Int>) =
    each((1.0, 30s, [100]), (20.0, 5s, [100, 110]))
  var bench = Bench.idle(3s)
  bench.hold(1000, 3s)

  // The hum spreads by more than the tolerance, and less than a jump.
  bench.play(length, time => 1000 + rising(rate, time) + hum(-9, 9, time))
  bench.hold(1000 + rising(rate, length), 3s)
  expect bench.has_only_captured(steps)
}

test "drift that's read every 300 ms isn't captured" {
  var bench = Bench.idle(3s, gap: 300ms)
  bench.hold(1000, 9s)
  bench.play(120s, time => 1000 + rising(4.5, time))
  expect bench.has_only_captured([100])
}

// A load that wanders up and down as fast as it may, with noise that makes no jump.
data Wanderer { rng: random.Rng, level: F64, noise: Noise }

type Noise = within_tolerance | short_of_a_jump

type Stretch = rest | up | down
type Stretches = List<Stretch> where it.size <= 6
type Gap = Int where 5 <= it <= 1500

fn longest_window(gap: Duration) -> Duration { (usual().window / 4 + gap) * 5 }

// Any step, tolerance and rate. The window is short enough that drift alone makes no jump.
fn draw_bench(edit rng: random.Rng, gap: Duration) -> Bench {
  step = rng.between(1, 5) * 2.pow(rng.below(8))
  settings = Settings(step, rng.between(0, 2 * step))
  drift_interval = max(1ms * rng.between(700, 3000), longest_window(gap))
  var bench = Bench.idle(3s, Settings { ..settings, drift_interval }, gap)
  bench.hold(0, gap * 5)
  bench
}

// Puts down a load that can't drift to empty, and leaves it until it has stood still.
fn Bench.weigh(edit self, take rng: random.Rng, noise: Noise) -> Wanderer {
  settings = @scale.settings
  level = 500 * settings.min_change
  @hold(level, settings.drift_interval * 2 + @gap * 10 + 1s)
  expect @captures().size == 1
  Wanderer { rng, level: F64(level), noise }
}

fn Bench.wander(edit self, edit load: Wanderer, stretch: Stretch) {
  settings = @scale.settings
  share = if load.rng.chance(0.5) { 1.0 } else { load.rng.float() }
  most = F64(settings.max_drift) * @gap.float_seconds() / settings.drift_interval.float_seconds()
  move = most * share * match stretch {
    :rest => 0.0
    :up => 1.0
    :down => -1.0
  }

  // Rounding may add a unit to the window's spread.
  span = longest_window(@gap) / @gap
  room = settings.min_change - 2 - ((most * F64(span)).ceil().to_int() else panic("it's finite"))
  most_noise = if load.noise == :within_tolerance { min(room, settings.tolerance) } else { room }
  noise = if load.rng.chance(0.3) { 0 } else { load.rng.between(0, max(most_noise, 0)) / 2 }
  is_hum = load.rng.chance(0.5)
  for at in 0..settings.drift_interval * load.rng.between(1, 20) / @gap {
    load.level += move
    error = if is_hum {
      hum(noise, -noise, @gap * at, @gap)
    } else {
      load.rng.between(-noise, noise)
    }

    @feed(load.reading() + error)
  }
}

fn Wanderer.reading(self) -> Int { nearest(@level) }

fn Bench.rest_at(edit self, level: Int) { @hold(level, 3s + @gap * 6) }

type Ending = lifted | tared | knocked | uncovered

fn weigh_wanderer(seed: u64, gap: Gap, stretches: Stretches, noise: Noise, ending: Ending) {
  var rng = random.new(seed), bench = draw_bench(edit rng, 1ms * gap)
  var load = bench.weigh(rng, noise)
  if ending == :tared { bench.scale.tare() }
  for stretch in stretches { bench.wander(edit load, stretch) }

  // The knock comes before the load is steady again.
  level = load.reading()
  if ending == :knocked { bench.feed(2 * level) }
  bench.rest_at(level)
  expect bench.events.size == 1

  // All that it drifted counts as captured.
  if ending == :uncovered {
    bench.scale.tare()
    bench.rest_at(2 * level)
    bench.events.truncate(1)
    bench.rest_at(level)
    bench.scale.set_container(0)
    bench.rest_at(level)
  }

  bench.rest_at(0)
  expect bench.events.size == 1
}

test "no drift within max_drift has an event, however the load is read, tared or knocked" (
  seed: u64,
  gap: Gap,
  stretches: Stretches,
  ending: Ending,
) {
  weigh_wanderer(seed, gap, stretches, :within_tolerance, ending)
}

// These seeds are fixed, since in about one run of 150,000 such noise looks just like a pour.
test "drift within max_drift has no event under noise that's wider than the tolerance" {
  seed = u64(each(0..1000))
  var rng = random.stream(seed, 1)
  gap = rng.between(5, if rng.chance(0.5) { 130 } else { 1500 })
  stretches = List.filled_by(rng.between(1, 6), _ => Stretch.all[rng.below(3)])
  weigh_wanderer(seed, gap, stretches, :short_of_a_jump, Ending.all[rng.below(4)])
}

test "a tared box that has drifted well past min_change isn't taken for contents when it's knocked" {
  var bench = Bench.idle(3s)
  bench.hold(1000, 3s)
  bench.scale.tare()
  bench.play(30s, time => 1000 + rising(2.0, time) + hum(-9, 9, time))
  bench.swing(1500, 1060)
  bench.swing(1060, 1560)
  expect bench.has_only_captured([100, 56])
}

type Times = Int where 2 <= it <= 7

test "a pour at several times max_drift is a new total, even in a tared container" (
  times: Times,
  is_tared: Bool,
) {
  (settings, amount) = each((usual(), 60), (Settings(100, 15), 500))
  var bench = Bench.idle(3s, settings)
  bench.hold(10_000, 3s)
  if is_tared { bench.scale.tare() }
  rate = F64(times * settings.max_drift)
  bench.play(30s, time => 10_000 + min(rising(rate, time), amount))
  expect bench.captures().size >= 2 and bench.missed_count() == 0
}

test "a slow pour into a tared container is captured once it has outrun drift" {
  var bench = Bench.idle(3s)
  bench.hold(1000, 3s)
  bench.scale.tare()
  bench.play(6s, time => 1000 + rising(10.0, time))
  bench.hold(1060, 3s)
  expect bench.has_only_captured([100, 3]) and bench.scale.weight()?.steps == 6
}

test "none of a pour is taken for drift, if it's too steep to be steady" {
  (settings, rate, amount) = each((usual(), 20.0, 30), (Settings(100, 15), 60.0, 300))
  var bench = Bench.idle(3s, settings)
  bench.hold(10_000, 3s)
  bench.play(30s, time => 10_000 + min(rising(rate, time), amount))
  expect bench.captures() == [10_000, 10_000 + amount]
}

test "a load that drifts away to nothing has left, so the next has its own capture" {
  var bench = Bench.idle(3s, Settings(100, 15))
  bench.hold(1000, 3s)
  bench.play(53s, time => max(1000 - rising(20.0, time), 0))
  bench.play(53s, time => min(rising(20.0, time), 1000))
  expect bench.has_only_captured([10, 10])
}

test "a jump doesn't take a load back to where it was before a touch" {
  var bench = Bench.idle(3s)
  bench.hold(1000, 3s)

  // The touch is too light to capture, and the drift after it leaves no time to make up for it.
  bench.play(20s, time => 1017 + rising(5.0, time))
  bench.swing(1500, 1117)
  expect bench.has_only_captured([100])
}

test "a jump doesn't bring back a light load that has just left" {
  var bench = Bench.idle(3s)
  bench.hold(30, 3s)
  bench.hold(8, 300ms)
  bench.hold(50)
  expect bench.has_only_captured([3, 5])
}

test "crumbs in a tared box count toward its contents, whatever jump comes between" {
  var bench = Bench.idle(3s)
  bench.hold(1000, 3s)
  bench.scale.tare()
  bench.hold(1020, 3s)
  bench.swing(1100, 1030)
  expect bench.has_only_captured([100, 3])
}
